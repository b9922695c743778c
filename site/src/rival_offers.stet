// What the house sees of a run: every company's latest offer, side by side.
import fields
import locale
import extra/data_table
import ../../share/comparison { Stretch }
import ../../share/deal { Audience }
import ../../share/listing { Room, Usd }
import ../../share/stage { Stage }
import ../../share/turnout { Turnout }
import ../../src/negotiations { Summary }
import ./chart { Band, Chart, Line }
import ./links
import ./marker { audience_marker }
import ./parts { NameCell, StageBadge }
import ./tones
import ./words { dollars }

pub view RivalOffers(room: Room, summaries: List<Summary>, past: Turnout) {
  live marker = audience_marker(past, room)
  live in_order = summaries.sorted_by(summary => summary.id)
  live charted = @in_order.filter(summary => summary.stage.is_on_the_table() or summary.is_agreed)

  // While there are enough colors, a company keeps its own when another leaves the chart.
  live colored = if @in_order.size <= tones.company_count { @in_order } else { @charted }

  <section class="stack">
    <h2>"Offers"</h2>
    <OfferTable summaries={@in_order} colored={@colored} room={room} audience={@marker.audience}/>
  </section>
  if not @charted.is_empty() {
    <div class="card stack">
      <h2>"What the house earns per show"</h2>
      <Contest charted={@charted} colored={@colored} room={room} marker={@marker}/>
    </div>
  }
}

view Contest(charted: List<Summary>, colored: List<Summary>, room: Room, marker: audience_marker) {
  live shared = shared_names(charted)
  live lines = charted.map(summary => Line {
    id: summary.id,
    label: label_for(summary, @shared),
    tone: tone_of(summary, colored),
    amounts: summary.position.deal.shares(room, :house),
  })

  live bands = if charted.size < 2 {
    []
  } else {
    comparison.leaders(charted.map(summary => summary.position.deal), room)
      .map(stretch => band_for(stretch, @lines))
  }

  <Chart
    label="What the house would earn from each offer"
    lines={@lines}
    bands={@bands}
    marker={marker}
  />
  <ul class="findings">
    for band in @bands {
      <li class="tone-{band.tone}">
        <b>"{words.ticket_range(band.first, band.last)}: "</b>
        if band.tone == tones.neutral {
          "{band.label} tie for the most."
        } else {
          "{band.label} pays the most."
        }
      </li>
    }
  </ul>
}

// A browser shows a run of spaces as one, and none at either end.
fn shown_name(summary: Summary) -> Text { summary.company.words().list().join(" ") }

fn shared_names(charted: [Summary]) -> Set<Text> {
  var seen = Set<Text>(), shared = Set<Text>()
  for name in charted.map(shown_name) {
    if not seen.add(name) { _ = shared.add(name) }
  }

  shared
}

fn label_for(summary: Summary, shared: Set<Text>) -> Text {
  email = if shared.has(shown_name(summary)) { summary.company_email } else { none }
  who = words.with_email(summary.company, email)
  if summary.stage is :their_turn { "{who} (your counter)" } else { who }
}

fn band_for(stretch: Stretch<List<Int>>, lines: [Line]) -> Band {
  best = stretch.answer.map(i => lines[i])
  Band {
    first: stretch.first,
    last: stretch.last,
    tone: if best is [only] { only.tone } else { tones.neutral },
    label: locale.list(best.map(line => line.label)),
  }
}

fn tone_of(summary: Summary, colored: [Summary]) -> Int {
  place = colored.find_where(other => other.id == summary.id) else return tones.neutral
  tones.of_company(place)
}

data OfferRow {
  run_id: Text,
  company_id: Text,
  company: Text,
  email: Text?,
  tone: Int,
  stage: Stage,
  is_waiting: Bool,
  terms: Text,
  empty: Usd,
  chosen: Usd,
  full: Usd,
}

OfferRow is fields.Fields

view OfferTable(summaries: List<Summary>, colored: List<Summary>, room: Room, audience: Audience) {
  live rows = summaries.map(summary => row_for(summary, colored, room, audience))
  live columns = [
    data_table.column("company", "Company", cell_class: "wrap"),
    data_table.column("stage", "Status"),
    data_table.column("terms", "House gets", sortable: false, cell_class: "wrap"),
    data_table.column("empty", "Empty room"),
    data_table.column("chosen", "At {words.tickets(audience)}"),
    data_table.column("full", "Full room"),
  ]
  live table = data_table.table(@rows, row => row.company_id, @columns, default_sort: "stage")

  <data_table.Table table={@table} label="Each company's latest offer">
    view cell(row, field) {
      match field {
        "company" => <NameCell email={row.email}>
          <a
            class="row-link name swatch tone-{row.tone}"
            href={links.negotiation(row.run_id, row.company_id, is_house: true)}
          >
            {row.company}
          </a>
        </NameCell>
        "stage" => <StageBadge stage={row.stage} is_waiting={row.is_waiting}/>
        "terms" => "{row.terms}"
        "empty" => "{dollars(row.empty)}"
        "chosen" => "{dollars(row.chosen)}"
        else => "{dollars(row.full)}"
      }
    }
  </data_table.Table>
  if @table.page_count > 1 { <data_table.Footer table={@table}/> }
}

fn row_for(summary: Summary, colored: [Summary], room: Room, audience: Audience) -> OfferRow {
  deal = summary.position.deal
  OfferRow {
    run_id: summary.position.run_id,
    company_id: summary.position.company_id,
    company: summary.company,
    email: summary.company_email,
    tone: tone_of(summary, colored),
    stage: summary.stage,
    is_waiting: summary.is_waiting,
    terms: words.terms(deal),
    empty: deal.split(room, 0).house,
    chosen: deal.split(room, audience).house,
    full: deal.split(room, room.seats).house,
  }
}
