// All that has been recorded in a settlement, newest first, with who and when.
import fields
import locale
import extra/data_table { Query }
import ../../share/settlement { Outcome }
import ../../src/ledger { Act }
import ../../src/settlements { ShownEntry }
import ./parts { NameCell }
import ./words { dollars }

data EntryRow { number: Int, author: Text, email: Text?, what: Text, note: Text?, at: Moment }

EntryRow is fields.Fields

pub view SettlementHistory(history: List<ShownEntry>) {
  var query = Query { page_size: 10 }
  live rows = rows_for(history)
  live columns = [
    data_table.column("what", "What", sortable: false, cell_class: "wrap"),
    data_table.column("author", "Who", sortable: false, cell_class: "wrap"),
    data_table.column("at", "When", sortable: false),
  ]
  live table =
    data_table.table(@rows, row => "{row.number}", @columns, @query, on.query: @query = value)

  <section class="stack entries">
    <h2>"History"</h2>
    <data_table.Table table={@table} label="The settlement's history">
      view cell(row, field) {
        match field {
          "what" => <div>
            {row.what}
            if row.note is some(note) { <blockquote class="prose">{note}</blockquote> }
          </div>
          "author" => <NameCell email={row.email}><span class="name">{row.author}</span></NameCell>
          else => "{locale.date_time(row.at)}"
        }
      }
    </data_table.Table>
    if history.size > 10 {
      <data_table.Footer table={@table} label="Pages of history"/>
    }
  </section>
}

fn rows_for(history: [ShownEntry]) -> List<EntryRow> {
  var rows = List<EntryRow>()
  var unanswered: Int? = none
  for entry in history {
    var what = describe(entry.act)
    match entry.act {
      :show(_, _) => if unanswered.take() is some(number) {
        what.add(" That took back statement {number}.")
      }
      :statement(sent) => unanswered = sent.number
      :answer(_, _) => unanswered = none
      :payment(_) | :void(_) => {}
    }

    note: Text? = if entry.act is :answer(_, :disputed(text)) { text } else { none }
    ShownEntry { number, author, author_email, at, .. } = entry
    rows.push(EntryRow { number, author, email: author_email, what, note, at })
  }

  rows.reversed()
}

fn describe(act: Act) -> Text {
  match act {
    :show(was, now) => match (was.outcome, now) {
      (:uncounted, :cancelled) => "Cancelled show {was.number}."
      (:uncounted, _) => "Counted show {was.number}: {outcome_text(now)}."
      (_, :uncounted) => "Cleared show {was.number}, which was {outcome_text(was.outcome)}."
      else =>
        "Corrected show {was.number} from {outcome_text(was.outcome)}, to {outcome_text(now)}."
    }
    :payment(paid) =>
      "Recorded payment {paid.number}: {dollars(paid.amount)} {words.direction(paid.payer)}."
    :void(paid) =>
      "Voided payment {paid.number}: {dollars(paid.amount)} {words.direction(paid.payer)}."
    :statement(sent) => "Sent statement {sent.number}. {words.totals(sent.totals)}"
    :answer(sent, :confirmed) => "Confirmed statement {sent.number}."
    :answer(sent, :disputed(_)) => "Disputed statement {sent.number}."
  }
}

fn outcome_text(outcome: Outcome) -> Text {
  match outcome {
    :uncounted => "not counted"
    :cancelled => "cancelled"
    :counted(sales) => "{sales.by_house} sold by the house and {sales.by_company} by the company"
  }
}
