// How the statement stands, and what this side can do about it.
import calls { Seen }
import widgets/dialog
import ../../share/deal { Side }
import ../../share/settlement
import ../../share/wording { statement_not_waiting }
import ../../src/ledger { Complaint, Phase, Statement }
import ../../src/negotiations
import ../../src/settlements { Settlement }
import ./words

pub view StatementMoves(run_id: Text, recorded: Settlement, side: Side) {
  <p class="muted statement">{situation(recorded.phase, side)}</p>
  if recorded.phase is :disputed and latest_complaint(recorded) is some(note) {
    <blockquote class="prose">{note}</blockquote>
  }
  if side is :company {
    <AnswerButtons
      run_id={run_id}
      unanswered={if recorded.phase is :sent { recorded.statement } else { none }}
    />
  } else if recorded.phase is :counting | :disputed {
    <div class="row">
      if recorded.statement is some(statement) {
        <SendButton run_id={run_id} statement={statement}/>
      } else {
        <button disabled>"Send statement"</button>
      }
    </div>
  }
}

table situation(phase: Phase, side: Side) -> Str {
  :counting  | :house   => "When every show is counted or cancelled, you can send a statement."
  :counting  | :company => "The house can send you a statement when it has counted every show."
  :sent      | :house   => "The company hasn't answered your statement of these counts."
  :sent      | :company => "The house has sent you these counts as a statement. Are they right?"
  :disputed  | :house   => "The company disputed your statement, and is waiting for another."
  :disputed  | :company => "You disputed the statement. The house can send another."
  :confirmed | :house   => "The company confirmed these counts, so they're final."
  :confirmed | :company => "You confirmed these counts, so they're final."
}

fn latest_complaint(recorded: Settlement) -> Text? {
  for entry in reverse recorded.history {
    if entry.act is :answer(_, :disputed(note)) { return note }
  }

  none
}

view SendButton(run_id: Text, statement: Statement) {
  live decision = calls.deciding_on(statement)

  <button
    class="primary"
    on.click={await Server.settlements.send_statement(run_id, @decision.seen)}
  >
    "Send statement"
  </button>
}

// An answer is for the statement that its dialog was opened on, whatever has been sent since.
view AnswerButtons(run_id: Text, unanswered: Statement?) {
  var disputing: Statement? = none

  fn confirm(statement: Statement) {
    // The screen may not have heard of a payment yet, so the question's figures are read afresh.
    negotiation = await Server.negotiations.mine(run_id) else panic("the company has made an offer")
    current = negotiation.settlement else panic("the run is booked")
    if current.phase is not :sent or current.statement != statement {
      fail calls.invalid(statement_not_waiting)
    }

    counts = words.who_sold(settlement.tickets_sold(current.shows))
    totals = words.totals(statement.totals)
    debt = words.who_owes(current.debt, :company, negotiation.summary.company)
    is_sure = await dialog.confirm(
      "Confirm statement {statement.number}?",
      detail: "{counts} {totals} {debt} Confirming fixes these counts for good.",
      accept: "Confirm the counts",
    )

    // allow(unchecked-edit): No refresh changes `statement`, which is what the dialog described.
    if is_sure {
      await Server.settlements.answer(run_id, Seen.of(statement), :confirmed)
    }
  }

  // Removing a button would close its dialog, before the server could say why it refuses.
  <div class="row" hidden={unanswered is none}>
    <button
      class="primary"
      on.click={if unanswered is some(statement) { await confirm(statement) }}
    >
      "Confirm"
    </button>
    <button on.click={@disputing = unanswered}>"Dispute"</button>
  </div>
  if @disputing is some(statement) {
    <DisputeDialog run_id={run_id} statement={statement} on.close={@disputing = none}/>
  }
}

view DisputeDialog(run_id: Text, statement: Statement, on.close) {
  fn dispute(note: Complaint) {
    // allow(unchecked-edit): No refresh changes `statement`, which is kept as it was opened.
    await Server.settlements.answer(run_id, Seen.of(statement), :disputed(note))
    await on.close()
  }

  <dialog.Dialog aria-label="Dispute statement {statement.number}" on.close={on.close()}>
    <form on.submit={await dispute(form)}>
      <h2>"Dispute statement {statement.number}"</h2>
      <p>{words.totals(statement.totals)}</p>
      <div><label>"What's wrong with it?" <textarea name="note" rows="4"></textarea></label></div>
      <footer>
        <button class="primary">"Send dispute"</button>
        <button type="button" on.click={on.close()}>"Close"</button>
      </footer>
    </form>
  </dialog.Dialog>
}
