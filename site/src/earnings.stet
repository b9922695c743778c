// What each side would earn from a deal, and how that compares with the deal before it.
import locale
import ../../share/comparison { Stretch }
import ../../share/deal { Audience, Deal, Side, Split }
import ../../share/listing { Performances, Room }
import ../../share/settlement { Show }
import ./chart { Band, Chart, Line, Mark }
import ./marker { audience_marker }
import ./seat_table { SeatTable }
import ./tones
import ./words { dollars }

// A deal and what to call it in a sentence, such as "offer 2" or "your draft".
pub data Named { name: Text, deal: Deal }

// `shows` are the settlement's, if there is one. They were played on the accepted deal, so they
// aren't marked on the chart of an offer that `is_replaced`.
pub view Earnings(
  room: Room,
  performances: Performances,
  newest: Named,
  previous: Named?,
  shows: List<Show> = [],
  is_replaced: Bool = false,
  marker: audience_marker,
) {
  var shows_table = false
  live gains = if previous is some(before) {
    comparison.gains(newest.deal, before.deal, room)
  } else {
    []
  }

  live lines = lines_for(newest, room, is_faint: false)
    + (previous.map(before => lines_for(before, room, is_faint: true)) else [])

  <Chart
    label="What the house and the company would each earn from one performance"
    lines={@lines}
    bands={@gains.map(band_for)}
    marks={if is_replaced { [] } else { marks_for(shows) }}
    marker={marker}
  />
  <Readout
    audience={marker.audience}
    room={room}
    performances={performances}
    has_estimates={has_estimates(performances, shows)}
    split={newest.deal.split(room, marker.audience)}
    previous={previous}
  />
  <ul class="findings">
    for stretch in @gains key stretch.first {
      <li class="tone-{tones.of_side(stretch.answer)}">
        <b>"{words.ticket_range(stretch.first, stretch.last)}: "</b>
        {verdict(stretch.answer, newest.name, previous?.name else "")}
      </li>
    }
    <li class="break-even">{break_even_sentence(newest.deal, room)}</li>
  </ul>
  <div>
    <button class="link" aria-expanded={@shows_table} on.click={@shows_table = not @shows_table}>
      if @shows_table { "Hide the figures" } else { "Show the figures for every audience size" }
    </button>
  </div>
  if @shows_table {
    <SeatTable room={room} newest={newest.deal} previous={previous?.deal}/>
  }
}

// An estimate is for a whole run whose shows all sell alike. It would only repeat a single show's
// amount, and could be mistaken for the real total once a show is counted or cancelled.
fn has_estimates(performances: Performances, shows: [Show]) -> Bool {
  performances > 1 and shows.all(show => show.outcome is :uncounted)
}

// The two sides' amounts at one audience size, laid out as the sum that they are.
view Readout(
  audience: Audience,
  room: Room,
  performances: Performances,
  has_estimates: Bool,
  split: Split,
  previous: Named?,
) {
  total = split.times(performances)

  <div class="readout">
    <h3>"With {audience} of {room.seats} seats sold"</h3>
    <dl>
      for side in Side.all {
        <div class="tone-{tones.of_side(side)}">
          <dt>{words.side_title(side)}</dt>
          <dd class="amount" class.danger={split.share(side) < 0}>{dollars(split.share(side))}</dd>
          if previous is some(before) {
            change = split.share(side) - before.deal.split(room, audience).share(side)
            <dd class="change">{words.change_from(change, before.name)}</dd>
          }
          if has_estimates {
            <dd class="total">"{dollars(total.share(side))} over {performances} shows"</dd>
          }
        </div>
      }
      <div class="tone-{tones.neutral}">
        <dt>"Ticket income"</dt>
        <dd class="amount">{dollars(split.income)}</dd>
        if previous is not none {
          <dd class="change">"{audience} × {dollars(room.ticket_price)}"</dd>
        }
        if has_estimates {
          <dd class="total">"{dollars(total.income)} over {performances} shows"</dd>
        }
      </div>
    </dl>
  </div>
}

fn lines_for(named: Named, room: Room, is_faint: Bool = false) -> List<Line> {
  Side.all.map(side => Line {
    id: "{side.name} {is_faint}",
    label: "{words.side_title(side)}, {named.name}",
    tone: tones.of_side(side),
    is_faint,
    amounts: named.deal.shares(room, side),
  })
}

// Shows that sold alike share a mark.
fn marks_for(shows: [Show]) -> List<Mark> {
  var numbers = Map<Int, List<Text>>()
  for show in shows {
    if show.sales() is some(sales) {
      numbers.get_or_insert(sales.audience(), []).push("{show.number}")
    }
  }

  numbers.map((audience, alike) => {
    noun = if alike.size == 1 { "show" } else { "shows" }
    Mark { audience, label: "{words.tickets(audience)}: {noun} {locale.list(alike)}" }
  })
}

fn band_for(stretch: Stretch<Side?>) -> Band {
  label = if stretch.answer is some(side) { "{side.name} gains" } else { "no change" }
  Band { first: stretch.first, last: stretch.last, tone: tones.of_side(stretch.answer), label }
}

fn verdict(gainer: Side?, newest: Str, previous: Str) -> Text {
  side = gainer else return "{newest} pays the same as {previous}."
  "{newest} beats {previous} for the {side.name}."
}

fn break_even_sentence(deal: Deal, room: Room) -> Text {
  match deal.break_even(room) {
    none => "The company loses money even in a full room."
    some(0) => "The company never owes more than the tickets bring in."
    some(needed) => "The company needs {words.tickets(needed)} to cover what it owes the house."
  }
}
