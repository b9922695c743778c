// One run. A company makes its offers here, and the house compares them.
import calls
import icons { Icon }
import widgets/dialog
import ../../src/account
import ../../src/audiences
import ../../src/negotiations
import ../../src/runs { Run }
import ./first_offer { FirstOffer }
import ./layout { Shell }
import ./links
import ./negotiation_screen { Bargaining }
import ./rival_offers { RivalOffers }
import ./run_parts { RunHeading }
import ./words

view RunScreen(id: Text) at "/runs/{id}" in Shell {
  live run = await Server.runs.one(id)
  live is_house = await Server.account.is_staff()
  live mine = await Server.negotiations.mine(id)
  live summaries = await Server.negotiations.for_run(id)
  live past = await Server.audiences.past()

  // A first offer brings up a new chart here, which mustn't go by a count that has come in since.
  var past_on_opening = @past

  <title>{@run.listing.title}</title>
  <RunHeading run={@run}/>
  if @is_house {
    <HouseTools
      run={@run}
      has_offers={not @summaries.is_empty()}
      booked_for={@summaries.first_where(it => it.is_agreed)?.position.company_id}
    />
    if @summaries.is_empty() {
      <p class="empty">"No company has made an offer for this run."</p>
    } else {
      <RivalOffers room={@run.listing.room} summaries={@summaries} past={@past_on_opening}/>
    }
  } else if @mine is some(negotiation) {
    <Bargaining key={negotiation.summary.id} negotiation={negotiation} past={@past_on_opening}/>
  } else if @run.status is :open {
    <FirstOffer key={@run.id} run={@run} past={@past_on_opening}/>
  } else {
    <p class="empty">"This run is no longer taking offers."</p>
  }
}

view HouseTools(run: Run, has_offers: Bool, booked_for: Text?) {
  live decision = calls.deciding_on(run)

  action take_down() {
    skip if running

    is_sure = await dialog.confirm(
      "Take down “{words.isolated(run.listing.title)}”?",
      detail: "Its offers can no longer be accepted. This can't be undone, but you can post a copy.",
      accept: "Take it down",
      is_destructive: true,
    )

    if is_sure { await Server.runs.take_down(@decision.seen) }
  }

  <div class="row">
    if booked_for is some(company_id) {
      <a class="button small primary" href={links.negotiation(run.id, company_id, is_house: true)}>
        <Icon name={icons.receipt}/>"Settlement"
      </a>
    }
    if run.status is :open and not has_offers {
      <a class="button small" href="/runs/{run.id}/edit"><Icon name={icons.pencil}/>"Edit"</a>
    }
    <a class="button small" href="/runs/{run.id}/copy">
      <Icon name={icons.copy_plus}/>"Post a copy"
    </a>
    if run.status is :open {
      <button class="small" on.click={take_down()}><Icon name={icons.archive}/>"Take down"</button>
    }
  </div>
}
