// The form for an offer, which tells its parent the terms as they're typed so that it can chart
// them.
import editing { Draft }
import widgets/dialog
import ../../share/deal { Audience, Deal, Fee, Side }
import ../../share/listing { Room, Usd }
import ../../src/offers { Proposal }
import ./parts { AmountField }
import ./tones
import ./words { dollars }

// `audience` is where the chart's marker stands, and `children` are the form's buttons.
pub view OfferForm(
  start: Deal,
  room: Room,
  audience: Audience,
  on.preview: Deal,
  on.send: Proposal,
  children: view(),
) {
  var draft = Draft<Proposal>.blank().preset((edit new) => new.deal.set(start))
  live typed = @draft.deal.value()

  task preview {
    restart on @typed

    if @typed is some(deal) { on.preview(deal) }
  }

  fn send(proposal: Proposal) {
    if proposal.deal.pays_nothing(room) and not await confirm_nothing() { return }
    await on.send(proposal)
  }

  <form edits={edit @draft} key={1} on.submit={await send(form)}>
    <div class="shapes" role="group" aria-label="Start from a common deal">
      for shape in Shape.all {
        <button type="button" class="small" on.click={@draft.deal.set(shape.deal(room))}>
          {shape.label}
        </button>
      }
    </div>
    <TypedAmounts deal={@typed} room={room} audience={audience}/>
    <div class="term-fields">
      <AmountField label="Flat rent" unit="$" value={edit @draft.deal.rent}/>
      <AmountField label="House share" unit="%" value={edit @draft.deal.percent}/>
      <AmountField label="Minimum" unit="$" value={edit @draft.deal.minimum}/>
    </div>
    if @typed is none {
      <p class="warning hint" role="status">
        "The chart will catch up when all three amounts are valid. Enter 0 to leave one out."
      </p>
    }
    <p class="muted hint">
      "For each show, the house gets the rent plus its share of ticket income, or the minimum if that's more."
    </p>
    <div>
      <label>
        "Note" <textarea rows="2" placeholder="Optional" value={edit @draft.note}></textarea>
      </label>
    </div>
    <footer>children()</footer>
  </form>
}

// On a phone the chart is out of sight. These go above the fields, where no keyboard covers them.
view TypedAmounts(deal: Deal?, room: Room, audience: Audience) {
  <dl class="facts typed-amounts">
    <div><dt>"Per show, with"</dt><dd>{words.tickets(audience)}</dd></div>
    for side in Side.all {
      amount = deal.map(it => it.split(room, audience).share(side))
      <div class="tone-{tones.of_side(side)}">
        <dt>{words.side_title(side)}</dt>
        <dd class.danger={(amount else 0) < 0}>{amount.map(dollars) else "–"}</dd>
      </div>
    }
  </dl>
}

fn confirm_nothing() -> Bool {
  await dialog.confirm(
    "Do you mean to offer nothing?",
    detail: "On these terms the house gets nothing, even from a full room.",
    accept: "Yes, send it",
    decline: "No, go back",
  )
}

table Shape | label: Str {
  flat      | "Flat fee"
  split     | "Door split"
  both      | "Some of each"
}

// A starting point that's in proportion to the room.
fn Shape.deal(self, room: Room) -> Deal {
  match self {
    :flat => Deal { rent: part_of_full_room(room, 20), percent: 0, minimum: 0 }
    :split => Deal { rent: 0, percent: 35, minimum: 0 }
    :both => Deal {
      rent: part_of_full_room(room, 5),
      percent: 25,
      minimum: part_of_full_room(room, 15),
    }
  }
}

// This is rounded down to whole dollars. A fifth of the largest room's income is the largest fee.
fn part_of_full_room(room: Room, percent: Int) -> Fee {
  Usd.units(room.ticket_price.units * room.seats * percent / 10_000 * 100)
}
