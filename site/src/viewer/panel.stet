// The panel beside the world, which says what the colony believes and where its harvest has gone.
import browser
import icons { Icon }
import extra/data_table
import ../rules/harvest { Accounts, patch_count, patch_number }
import ../rules/species { Species }
import ./chronicle { Entry }
import ./inspector { Link }
import ./more { More }
import ./prose { Prose }
import ./report { Report, Standing, square_centimeters }
import ./rivers { Band, chart_height, chart_width }
import ./tracing { Cause }

pub view Panel(report: Report) {
  var chosen: Species? = none

  <section>
    <header>
      <h2>"What the ants believe"</h2>
      <span class="time">{report.time}</span>
    </header>
    <Standings standings={report.standings} chosen={edit @chosen}/>
    if @chosen is some(species) {
      <Causes species={species} causes={report.causes[Int(species)]}/>
    }
    <p class="health" class.failing={report.failing_patches > 0}>
      if report.failing_patches == 0 {
        "The whole garden is healthy."
      } else {
        "Failing patches: {report.failing_patches} of {patch_count}"
      }
    </p>
  </section>
  <Story entries={report.entries}/>
  <section>
    <header><h2>"Rivers"</h2><span>"fragments being carried home"</span></header>
    <div class="chart">
      <RiverChart bands={report.rivers}/>
      <div class="scale" style.height="{10_000.0 / F64(report.rivers_room)}%">"100 fragments"</div>
      <p><span>{report.rivers_since}</span><span>"now"</span></p>
    </div>
  </section>
  <section>
    <header>
      <h2>"Every fragment"</h2>
      <span class="cut">"{square_centimeters(report.accounts.cut)} cm² cut"</span>
    </header>
    <Ledger accounts={report.accounts}/>
  </section>
}

view Standings(standings: List<Standing>, edit chosen: Species?) {
  live columns = [
    data_table.column("color", "Color", sortable: false),
    data_table.column("shunning", "Shunned by", sortable: false),
    data_table.column("verdict", "Verdict", sortable: false),
  ]
  live table = data_table.table(standings, standing => standing.color, @columns)

  <data_table.Table table={@table} label="What the ants believe" cards={false} class="standings">
    view cell(standing, field) {
      species = Species.all.first_where(it => it.label == standing.color) else return
      match field {
        "color" => <button
          class="plain swatch {species.name}"
          aria-expanded={@chosen == species}
          on.click={@chosen = if @chosen == species { none } else { species }}
        >
          {standing.color}
          <Icon name={icons.chevron_right}/>
        </button>
        "shunning" => <span class="share {species.name}">
          <span class="bar"><span style.width="{standing.shunning}%"></span></span>
          "{standing.shunning}%"
        </span>
        else => <span class="verdict">{standing.verdict}</span>
      }
    }
  </data_table.Table>
}

view Causes(species: Species, causes: List<Cause>) {
  <div class="causes {species.name}">
    if causes.is_empty() {
      <p>"No forager shuns {species.name}."</p>
    } else {
      foragers = causes.sum(cause => cause.foragers)
      <p>"{foragers.with_noun("forager shuns", "foragers shun")} {species.name}:"</p>
      <ul>
        for cause in causes {
          <li>
            <Link complaint={cause.complaint}>
              "{cause.foragers} because of patch {patch_number(cause.patch)}"
            </Link>
          </li>
        }
      </ul>
    }
  </div>
}

// The box is as tall as the latest three entries, however they wrap, and scrolls to the rest.
view Story(entries: List<Entry>) {
  var box: HTMLElement? = none

  latest = min(entries.size, 3)

  <section class="story">
    <header><h2>"The story so far"</h2><More box={@box}>"Earlier"</More></header>
    <div
      class="entries"
      role="group"
      tabindex="0"
      aria-label="The story so far"
      on.mount={@box = element}
    >
      <ol role="log">
        for entry in entries[..latest] { <Told entry={entry}/> }
      </ol>
      <ol class="earlier">
        for entry in entries[latest..] { <Told entry={entry}/> }
      </ol>
    </div>
  </section>
}

view Told(entry: Entry) {
  <li class={entry.species?.name}>
    <time>{entry.time}</time>
    if entry.complaint is some(complaint) and entry.species is some(species) {
      <Link complaint={complaint} aria-label="See the complaint about {species.name}, {entry.time}">
        "See the complaint"
      </Link>
    }
    <p><Prose text={entry.text}/>" " <em>{entry.aside}</em></p>
  </li>
}

view RiverChart(bands: List<Band>) {
  <svg
    class="rivers"
    viewBox="0 0 {chart_width} {chart_height}"
    preserveAspectRatio="none"
    role="img"
    aria-label="How many fragments of each color were being carried home, over the last day"
  >
    for band in bands {
      <polygon class={band.species.name} points={band.outline}/>
    }
  </svg>
}

view Ledger(accounts: Accounts) {
  <dl class="ledger">
    <div><dt>"Carried"</dt><dd>{square_centimeters(accounts.carried)}</dd></div>
    <div><dt>"Dropped"</dt><dd>{square_centimeters(accounts.dropped)}</dd></div>
    <div><dt>"In the garden"</dt><dd>{square_centimeters(accounts.in_garden)}</dd></div>
    <div><dt>"Discarded"</dt><dd>{square_centimeters(accounts.discarded)}</dd></div>
  </dl>
}
