// What a company sees of a run that it hasn't made an offer for.
import calls
import ../../share/deal { Deal }
import ../../share/turnout { Turnout }
import ../../src/offers
import ../../src/runs { Run }
import ./earnings { Earnings, Named }
import ./marker { audience_marker }
import ./offer_form { OfferForm }

const blank_deal = Deal { rent: 0, percent: 0, minimum: 0 }

pub view FirstOffer(run: Run, past: Turnout) {
  live decision = calls.deciding_on(run)
  var drafted = blank_deal
  live marker = audience_marker(past, run.listing.room)

  <div class="bargain">
    <div class="card stack offer-panel">
      <hgroup>
        <h2>"Make an offer"</h2>
        <p>"Only you and the house will see it. If the house accepts, the run is yours."</p>
      </hgroup>
      <OfferForm
        start={blank_deal}
        room={run.listing.room}
        audience={@marker.audience}
        on.preview={@drafted = value}
        on.send={await Server.offers.propose(@decision.seen, value)}
      >
        <button class="primary">"Send offer"</button>
      </OfferForm>
    </div>
    <div class="card stack earnings-panel">
      <h2>"What each side earns per show"</h2>
      <Earnings
        room={run.listing.room}
        performances={run.listing.performances}
        newest={Named { name: "your draft", deal: @drafted }}
        previous={none}
        marker={@marker}
      />
    </div>
  </div>
}
