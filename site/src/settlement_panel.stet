// A booked run's settlement, which the house keeps and the company reads.
import ../../share/listing { Usd }
import ../../src/negotiations { Summary }
import ../../src/settlements { Settlement }
import ./parts { StageBadge }
import ./payment_table { PaymentTable }
import ./settlement_history { SettlementHistory }
import ./show_table { ShowTable }
import ./statement_moves { StatementMoves }
import ./tones
import ./words { dollars }

pub view SettlementPanel(summary: Summary, recorded: Settlement) {
  <div class="settlement">
    <div class="card stack settlement-summary">
      <div class="row">
        <h2>"Settlement"</h2>
        <span class="end"><StageBadge stage={summary.stage} is_waiting={summary.is_waiting}/></span>
      </div>
      <p class="muted">"For each show, the house gets {words.terms(summary.position.deal)}."</p>
      <TotalsReadout recorded={recorded}/>
      <p class="debt" role="status">
        {words.who_owes(recorded.debt, summary.my_side, summary.company)}
      </p>
      <StatementMoves run_id={summary.run.id} recorded={recorded} side={summary.my_side}/>
    </div>
    <ShowTable key={summary.id} summary={summary} recorded={recorded}/>
    <PaymentTable
      run_id={summary.run.id}
      payments={recorded.payments}
      is_house={summary.my_side is :house}
    />
    if not recorded.history.is_empty() { <SettlementHistory history={recorded.history}/> }
  </div>
}

view TotalsReadout(recorded: Settlement) {
  totals = recorded.totals
  uncounted = recorded.shows.count(show => show.outcome is :uncounted)

  <div class="readout totals">
    <h3>
      if uncounted > 0 {
        "Totals so far, with {uncounted.with_noun("show", "shows")} to count"
      } else {
        "Totals for the run"
      }
    </h3>
    <dl>
      <Total label="House" tone={tones.of_side(:house)} amount={totals.house}/>
      <Total label="Company" tone={tones.of_side(:company)} amount={totals.company}/>
      <Total label="Ticket income" tone={tones.neutral} amount={totals.income}/>
    </dl>
  </div>
}

view Total(label: Str, tone: Int, amount: Usd) {
  <div class="tone-{tone}">
    <dt>{label}</dt>
    <dd class="amount" class.danger={amount < 0}>{dollars(amount)}</dd>
  </div>
}
