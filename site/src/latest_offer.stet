// The latest offer in a negotiation, and the moves that this side can make about it.
import calls
import widgets/dialog
import ../../share/deal { Audience, Deal }
import ../../share/stage { offers_per_side, Stage }
import ../../src/negotiations { Negotiation, Offer, Summary }
import ../../src/offers { Proposal }
import ../../src/talks { Answer }
import ./offer_form { OfferForm }
import ./parts { StageBadge }
import ./words { dollars }

// `drafted` has the terms that are being typed, and is none unless the form is open.
pub view LatestOffer(
  negotiation: Negotiation,
  latest: Offer,
  audience: Audience,
  edit drafted: Deal?,
) {
  live summary = negotiation.summary
  live decision = calls.deciding_on(@summary.position)
  live is_open = @summary.run.status is :open

  fn answer(given: Answer) {
    if await confirm(given, negotiation) { await Server.offers.answer(@decision.seen, given) }
  }

  <div class="card stack offer-panel" class.agreed={@summary.is_agreed} tabindex="-1">
    <div class="row">
      <h2>
        if @summary.is_agreed { "The deal" } else { "Offer {latest.number}" }
      </h2>
      <span class="end"><StageBadge stage={@summary.stage} is_waiting={@summary.is_waiting}/></span>
    </div>
    <p class="situation" role="status">{situation(negotiation, latest)}</p>
    <Terms deal={latest.deal}/>
    if not latest.note.is_blank() { <blockquote class="prose">{latest.note}</blockquote> }
    if @is_open and negotiation.next_offer is :only_them | :neither {
      <p class="muted hint">
        "You have no offers left, since each side may send {offers_per_side}."
      </p>
    }
    if may_offer(negotiation) and @drafted is not none {
      <CounterForm
        summary={@summary}
        audience={audience}
        on.preview={@drafted = value}
        on.send={await Server.offers.counter(@decision.seen, value)}
        on.close={@drafted = none}
      />
    } else if @is_open {
      <div class="row">
        // Removing the button would close its dialog, before the server could say why it refuses.
        may_accept = negotiation.may_answer.has(:accepted)
        if may_accept or @summary.stage is :account_disabled {
          <button class="primary" hidden={not may_accept} on.click={await answer(:accepted)}>
            "Accept"
          </button>
        }
        if may_offer(negotiation) {
          <button on.click={@drafted = latest.deal}>{counter_label(@summary.stage)}</button>
        }
        for given in negotiation.may_answer if given is not :accepted {
          <button class="ghost end" on.click={await answer(given)}>
            if given is :declined { "Decline" } else { "Withdraw" }
          </button>
        }
      </div>
    }
  </div>
}

// This is a view of its own, so that a slow save can't close a form that has been opened since.
view CounterForm(
  summary: Summary,
  audience: Audience,
  on.preview: Deal,
  on.send: Proposal,
  on.close,
) {
  <h3>"Your new offer"</h3>
  <OfferForm
    start={summary.position.deal}
    room={summary.run.listing.room}
    audience={audience}
    on.preview={on.preview(value)}
    on.send={
      await on.send(value)
      on.close()
    }
  >
    <button class="primary">"Send offer"</button>
    <button type="button" on.click={on.close()}>"Cancel"</button>
  </OfferForm>
}

view Terms(deal: Deal) {
  <dl class="facts terms">
    <div><dt>"Rent per show"</dt><dd>{dollars(deal.rent)}</dd></div>
    <div><dt>"House share"</dt><dd>{words.percent(deal.percent)}</dd></div>
    <div><dt>"Minimum"</dt><dd>{dollars(deal.minimum)}</dd></div>
  </dl>
}

table counter_label(stage: Stage) -> Str {
  :your_turn  => "Counter"
  :their_turn => "Revise"
  else        => "Make a new offer"
}

pub fn may_offer(negotiation: Negotiation) -> Bool {
  negotiation.summary.run.status is :open and negotiation.next_offer is :either | :only_you
}

fn situation(negotiation: Negotiation, latest: Offer) -> Text {
  summary = negotiation.summary
  company = words.isolated(summary.company)
  them = if summary.my_side is :house { company } else { "The house" }
  maker = if latest.side == summary.my_side { "You" } else { them }
  receiver = if latest.side == summary.my_side { them } else { "You" }
  next: Text = match negotiation.next_offer {
    :either => "Either side can send new ones."
    :only_you => "You can send new ones."
    :only_them => "{them} can send new ones."
    :neither => "That ended the negotiation."
    :not_while_disabled => "No offer can be sent while their account is disabled."
  }

  match summary.stage {
    :your_turn => "{them} sent you these terms."
    :their_turn => "You sent these terms. {them} can accept them at any time."
    :declined => "{receiver} declined these terms. {next}"
    :withdrawn => "{maker} withdrew these terms. {next}"
    :account_disabled if not summary.is_agreed =>
      "These terms can't be accepted or changed while their account is disabled."
    :booked_elsewhere => "Another company has booked this run."
    :run_closed => "This run is no longer taking offers."

    // What has happened since an agreement is for the settlement to say.
    :agreed | :statement_sent | :account_disabled | :disputed | :payment_due | :settled =>
      "{receiver} accepted offer {latest.number}. The run is booked for {company}."
  }
}

fn confirm(given: Answer, negotiation: Negotiation) -> Bool {
  summary = negotiation.summary
  number = summary.position.number
  if given is :accepted {
    title = words.isolated(summary.run.listing.title)
    company = words.with_email(summary.company, summary.company_email)
    terms = words.terms(summary.position.deal)
    return await dialog.confirm(
      "Accept offer {number}?",
      detail: "This books “{title}” for {company}, and can't be undone. For each show, the house gets {terms}.",
      accept: "Accept and book",
    )
  }

  verb = if given is :declined { "Decline" } else { "Withdraw" }
  them = if summary.my_side is :house { words.isolated(summary.company) } else { "the house" }
  await dialog.confirm(
    "{verb} offer {number}?",
    detail: match negotiation.next_offer {
      :either => "It can't be accepted after that, but either side can send a new one."
      :only_you => "It can't be accepted after that, and only you can send a new offer."
      :only_them => "It can't be accepted after that, and only {them} can send a new offer."
      :neither => "This ends the negotiation for good, since neither side has any offers left."
      :not_while_disabled =>
        "It can't be accepted after that, and no offer can be sent while their account is disabled."
    },
    accept: "{verb} it",
  )
}
