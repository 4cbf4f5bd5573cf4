// Shows the open card, at the foot of the panel, where it hides none of the land that it marks.
import browser
import icons { Icon }
import page
import extra/data_table
import ../rules/clock
import ../rules/harvest { patch_number }
import ../rules/rumor { Complaint }
import ./bush_card { BushCard, Condition }
import ./card { Card }
import ./counting { Heading, Row }
import ./finding
import ./more { Fold, More }
import ./patch_card { PatchCard, Share }
import ./play
import ./prose { Prose }

// The button that opened the complaint, which gets the focus back.
var opener: Text = ""

// After a click, the keys stay with the land.
var is_opened_by_keys = false

pub view Link(complaint: Frozen<Complaint>, children: view(), ...button) {
  var id = page.uuid()

  fn open(event: PointerEvent) {
    (@opener, @is_opened_by_keys) = ("link-{@id}", event.click_count == 0)
    play.open(:complaint(complaint))
  }

  <button ... id="link-{@id}" class="link" on.click={open(event)}>children()</button>
}

pub view Inspector(card: Card) {
  match card {
    :patch(patch) => <AboutPatch card={patch}/>
    :bush(bush) => <AboutBush card={bush} key={bush.name}/>
  }
}

view Frame(title: Str, time: Size, is_complaint: Bool, children: view(), ...section) {
  var box: HTMLElement? = none

  fn close() {
    Window.focus(if is_complaint { @opener } else { "land" })
    play.close_card()
  }

  <section
    ...
    class="inspector"
    tabindex="-1"
    aria-labelledby="card-title"
    key={@opener}
    autofocus={is_complaint and @is_opened_by_keys}
    on.mount={@box = element}
    on.keydown.escape={close()}
  >
    <header>
      <h2 id="card-title">{title}</h2>
      <span>"{if is_complaint { "Complaint of" } else { "Now," }} {clock.time_of(time)}"</span>
      <button class="ghost icon small" aria-label="Close the card" on.click={close()}>
        <Icon name={icons.x}/>
      </button>
    </header>
    children()
    <Fold card={@box}/>
  </section>
}

// ## A patch's card

view AboutPatch(card: PatchCard) {
  <Frame title="Patch {patch_number(card.patch)}" time={card.time} is_complaint={card.is_complaint}>
    <Shares shares={card.shares} is_past={card.is_complaint}/>
    if finding.of(card) is some(text) { <p><Prose text={text}/></p> }
    if card.rows.is_empty() {
      <p class="muted">"This patch is empty."</p>
    } else {
      <Rows
        rows={card.rows}
        title={if card.is_secret { "Color" } else { "Bush" }}
        label="The patch's fragments"
      />
    }
  </Frame>
}

view Shares(shares: List<Share>?, is_past: Bool) {
  failing = if is_past { "Was failing." } else { "Failing." }

  <p class="blame">
    match shares {
      none => "Not failing."
      some([]) => <b>{failing}</b> " Nothing is recent, so no color is blamed."
      some(blamed) => {
        <b>{failing}</b> " Blame:"
        for index, share in blamed {
          if index == 0 { " " } else { ", " }
          <span class="leaf {share.species.name}">"{share.species.name} {share.percent}%"</span>
        }
      }
    }
  </p>
}

// ## A bush's card

view AboutBush(card: BushCard) {
  <Frame title={card.name} time={card.time} is_complaint={false} class="bush {card.species.name}">
    <p class.harmful={card.condition == :harmful}>{describe(card.condition)}</p>
    if not card.rows.is_empty() {
      <ScrollingRows rows={card.rows}/>
    } else if card.condition != :secret {
      <p class="muted">"None of its leaves are in the garden."</p>
    }
  </Frame>
}

table describe(condition: Condition) -> Str {
  :harmful   => "Harmful."
  :wholesome => "Wholesome."
  :pulled_up => "Pulled up."
  :secret    => "Its harm, and the patches that it feeds, are hidden until the mystery is over."
}

// There may be a row for every patch, so the rows scroll, under the card's heading and their own.
view ScrollingRows(rows: List<Row>) {
  var box: HTMLElement? = none

  <Rows rows={rows} title="Patch" label="The bush's fragments" on.mount={@box = element}/>
  <More box={@box} step={:rows}>"More patches"</More>
}

// ## Either card's rows

// `title` is the first column's.
view Rows(rows: List<Row>, title: Str, label: Str, ...div) {
  live shows_harm = rows.any(row => row.harmful is not none)
  live is_numbered = rows.any(row => row.heading is :patch(_, _))
  live columns = [
    data_table.column("heading", title, numeric: @is_numbered, has_data: false),
    data_table.column("fragments", "Fragments", sortable: false),
    data_table.column("recent", "Last 5 h", sortable: false),
    data_table.column("harmful", "Harmful", numeric: true, has_data: false),
  ].filter(column => @shows_harm or column.field != "harmful")
  live one_page = data_table.Query { page_size: rows.size }
  live table = data_table.table(rows, row => row.heading.text(), @columns, @one_page)

  <data_table.Table ... table={@table} label={label} cards={false} class="rows">
    view cell(row, field) {
      match field {
        "heading" => <RowHeading heading={row.heading}/>
        "harmful" => if row.harmful is some(harmful) { "{harmful.fragments}" }
        else => "{@table.cell_text(row, field)}"
      }
    }
  </data_table.Table>
}

view RowHeading(heading: Heading) {
  match heading {
    :bush(_, name, is_pulled_up) => {
      <span class="leaf {name.species.name}">{heading.text()}</span>
      if is_pulled_up { <small>" pulled up"</small> }
    }
    :color(species) => <span class="leaf {species.name}">{heading.text()}</span>
    :patch(_, is_failing) => {
      {heading.text()}
      if is_failing { <small class="failing">" failing"</small> }
    }
  }
}
