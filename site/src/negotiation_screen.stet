// One negotiation. The house has a screen for each, and a company sees its own on the run's.
import icons { Icon }
import ../../share/deal { Deal }
import ../../src/negotiations { Negotiation, Offer }
import ./earnings { Earnings, Named }
import ./latest_offer { LatestOffer }
import ./layout { Shell }
import ./run_parts { RunFacts }
import ./words

view NegotiationScreen(
  run_id: Text,
  company_id: Text,
) at "/runs/{run_id}/with/{company_id}" in Shell {
  live negotiation = await Server.negotiations.one(run_id, company_id)
  live summary = @negotiation.summary
  live listing = @summary.run.listing

  <title>"{@summary.company}: {@listing.title}"</title>
  <div class="run-heading">
    <div>
      <a class="back" href="/runs/{run_id}">
        <Icon name={icons.arrow_left}/>"{@listing.title}, {words.dates(@listing)}"
      </a>
      <h1>{@summary.company}</h1>
    </div>
    <RunFacts listing={@listing}/>
  </div>
  <Bargaining negotiation={@negotiation}/>
}

pub view Bargaining(negotiation: Negotiation) {
  var drafted: Deal? = none
  live run = negotiation.summary.run
  live draft = if @run.status is :open { @drafted } else { none }

  latest = negotiation.offers.last() else return
  (newest, previous) = charted(negotiation.offers, latest, @draft)

  <div class="bargain">
    <LatestOffer negotiation={negotiation} latest={latest} drafted={edit @drafted}/>
    <div class="card stack earnings-panel">
      <h2>"What each side earns per show"</h2>
      <Earnings
        room={@run.listing.room}
        performances={@run.listing.performances}
        newest={newest}
        previous={previous}
      />
    </div>
  </div>
}

// A draft is compared with the offer that it would replace, and an offer with the one before it.
fn charted(offers: [Offer], shown: Offer, draft: Deal?) -> (Named, Named?) {
  if draft is some(deal) { return (Named { name: "your draft", deal }, named(shown)) }
  (
    named(shown),
    offers.first_where(offer => offer.number == shown.number - 1).map(offer => named(offer)),
  )
}

fn named(offer: Offer) -> Named { Named { name: "offer {offer.number}", deal: offer.deal } }
