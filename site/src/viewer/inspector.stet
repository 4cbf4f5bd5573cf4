// Shows the open card, at the foot of the panel, where it hides none of the land that it marks.
import icons { Icon }
import page
import extra/data_table
import ../rules/clock
import ../rules/rumor { Examination }
import ./card { Card, Row, Share }
import ./play

// The button that opened the complaint, which gets the focus back.
var opener: Text = ""

pub view Link(complaint: Frozen<Examination>, children: view(), ...button) {
  var id = page.uuid()

  fn open() {
    @opener = "link-{@id}"
    play.open(:complaint(complaint))
  }

  <button ... id="link-{@id}" class="link" on.click={open()}>children()</button>
}

pub view Inspector(card: Card) {
  fn close() {
    Window.focus(if card.is_complaint { @opener } else { "land" })
    play.close_card()
  }

  <section
    class="inspector"
    tabindex="-1"
    aria-labelledby="card-title"
    key={@opener}
    autofocus={card.is_complaint}
    on.keydown.escape={close()}
  >
    <header>
      <h2 id="card-title">"Patch {card.patch + 1}"</h2>
      <span>
        "{if card.is_complaint { "Complaint of" } else { "Now," }} {clock.time_of(card.time)}"
      </span>
      <button class="ghost icon small" aria-label="Close the card" on.click={close()}>
        <Icon name={icons.x}/>
      </button>
    </header>
    <Blame blame={card.blame} is_past={card.is_complaint}/>
    if card.finding() is some(finding) { <p>{finding}</p> }
    if card.rows.is_empty() {
      <p class="muted">"This patch is empty."</p>
    } else {
      <Rows rows={card.rows} is_secret={card.is_secret}/>
    }
  </section>
}

view Blame(blame: List<Share>?, is_past: Bool) {
  failing = if is_past { "Was failing." } else { "Failing." }

  <p class="blame">
    match blame {
      none => "Not failing."
      some([]) => <b>{failing}</b> " Nothing is recent, so no color is blamed."
      some(shares) => {
        <b>{failing}</b> " Blame:"
        for index, share in shares {
          if index == 0 { " " } else { ", " }
          <span class="leaf {share.species.name}">"{share.species.name} {share.percent}%"</span>
        }
      }
    }
  </p>
}

view Rows(rows: List<Row>, is_secret: Bool) {
  live columns = [
    data_table.column("name", if is_secret { "Color" } else { "Bush" }, sortable: false),
    data_table.column("fragments", "Fragments", sortable: false),
    data_table.column("recent", "Last 5 h", sortable: false),
    data_table.column("harmful", "Harmful", numeric: true, has_data: false),
  ].filter(column => not is_secret or column.field != "harmful")
  live one_page = data_table.Query { page_size: rows.size }
  live table = data_table.table(rows, row => row.name, @columns, @one_page)

  <data_table.Table table={@table} label="The patch's fragments" cards={false} class="rows">
    view cell(row, field) {
      match field {
        "name" => {
          <span class="leaf {row.species.name}">{row.name}</span>
          if row.truth?.is_pulled_up == true { <small>" pulled up"</small> }
        }
        "harmful" => if row.truth is some(truth) { "{truth.harmful}" }
        else => "{@table.cell_text(row, field)}"
      }
    }
  </data_table.Table>
}
