// One negotiation. The house has a screen for each, and a company sees its own on the run's.
import icons { Icon }
import ../../share/deal { Deal }
import ../../share/turnout { Turnout }
import ../../src/audiences
import ../../src/negotiations { Negotiation, Offer }
import ./earnings { Earnings, Named }
import ./history { History }
import ./latest_offer { LatestOffer, may_offer }
import ./layout { Shell }
import ./marker { audience_marker }
import ./run_parts { RunFacts }
import ./settlement_panel { SettlementPanel }
import ./words

view NegotiationScreen(
  run_id: Text,
  company_id: Text,
) at "/runs/{run_id}/with/{company_id}" in Shell {
  live negotiation = await Server.negotiations.one(run_id, company_id)
  live past = await Server.audiences.past()
  live summary = @negotiation.summary
  live listing = @summary.run.listing
  live run_title = words.isolated(@listing.title)

  <title>"{words.isolated(@summary.company)}: {@run_title}"</title>
  <div class="run-heading">
    <div>
      <a class="back" href="/runs/{run_id}">
        <Icon name={icons.arrow_left}/>"{@run_title}, {words.dates(@listing)}"
      </a>
      <h1>{@summary.company}</h1>
      if @summary.company_email is some(email) { <p class="muted">{email}</p> }
    </div>
    <RunFacts listing={@listing}/>
  </div>
  <Bargaining key={@summary.id} negotiation={@negotiation} past={@past}/>
}

pub view Bargaining(negotiation: Negotiation, past: Turnout) {
  var drafted: Deal? = none
  var picked_offer: Int? = none
  live run = negotiation.summary.run
  live marker = audience_marker(past, @run.listing.room)
  live draft = if may_offer(negotiation) { @drafted } else { none }

  // A new offer or a new draft brings the chart back to the present.
  task follow_latest {
    restart on negotiation.offers.size, @draft

    @picked_offer = none
  }

  latest = negotiation.offers.last() else return
  (newest, previous) = charted(negotiation.offers, @picked_offer, @draft)
  is_replaced = @picked_offer is some(number) and number != latest.number

  if negotiation.settlement is some(recorded) {
    <SettlementPanel summary={negotiation.summary} recorded={recorded}/>
  }
  <div class="bargain">
    <LatestOffer
      negotiation={negotiation}
      latest={latest}
      audience={@marker.audience}
      drafted={edit @drafted}
    />
    <div class="card stack earnings-panel">
      <h2>"What each side earns per show"</h2>
      if is_replaced {
        <p class="alert warning">
          <span>"This is {newest.name}, which has been replaced. "</span>
          <button class="link" on.click={@picked_offer = none}>"Back to the latest"</button>
        </p>
      }
      <Earnings
        room={@run.listing.room}
        performances={@run.listing.performances}
        newest={newest}
        previous={previous}
        shows={negotiation.settlement?.shows else []}
        is_replaced={is_replaced}
        marker={@marker}
      />
    </div>
    <History
      offers={negotiation.offers}
      charted={if @draft is none { @picked_offer else latest.number } else { @picked_offer }}
      on.pick={@picked_offer = value}
    />
  </div>
}

// An offer is compared with the one before it, and a draft with the one that it would replace.
fn charted(offers: [Offer], picked: Int?, draft: Deal?) -> (Named, Named?) {
  // The chart is of the latest offer, unless there's a draft or an older one is picked.
  spec count = offers.size
  claim if picked is none and draft is none {
    result.0.deal == offers[count - 1].deal and result.1?.deal == offers.get(count - 2)?.deal
  }

  claim if picked is none and draft is some(typed) {
    result.0.deal == typed and result.1?.deal == offers.last()?.deal
  }

  claim if picked is some(place) and place <= count {
    result.0.deal == offers[place - 1].deal and result.1?.deal == offers.get(place - 2)?.deal
  }

  var deals = offers.map(offer => Named { name: "offer {offer.number}", deal: offer.deal })
  if draft is some(deal) { deals.push(Named { name: "your draft", deal }) }
  if picked is some(number) { deals.truncate(number) }
  newest = deals.pop() else panic("a negotiation has an offer")
  (newest, deals.pop())
}
