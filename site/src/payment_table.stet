// The payments between the two sides, and the form in which the house records one.
import fields
import extra/data_table
import widgets/dialog
import ../../share/deal { Side }
import ../../share/listing { Usd }
import ../../share/settlement { Payment }
import ../../src/settlements
import ./parts { AmountField }
import ./words { dollars }

data PaymentRow { number: Int, payer: Side, amount: Usd, is_void: Bool }

PaymentRow is fields.Fields

pub view PaymentTable(run_id: Text, payments: List<Payment>, is_house: Bool) {
  live rows = payments.map(paid => {
    PaymentRow {
      number: paid.number,
      payer: paid.payer,
      amount: paid.amount,
      is_void: paid.is_void,
    }
  })

  live columns = [
    data_table.column("number", "Payment"),
    data_table.column("payer", "Paid", cell_class: "wrap"),
    data_table.column("amount", "Amount"),
    data_table.actions_column("Void", width: 96),
  ].filter(column => is_house or not column.is_actions)
  live table = data_table.table(@rows, row => "{row.number}", @columns, default_sort: "number")

  fn void(row: PaymentRow) {
    is_sure = await dialog.confirm(
      "Void payment {row.number}?",
      detail: "The {dollars(row.amount)} paid {words.direction(row.payer)} will no longer count. It stays in view, as void.",
      accept: "Void it",
      is_destructive: true,
    )

    if is_sure { await Server.settlements.void_payment(run_id, row.number) }
  }

  <section class="stack payments">
    <h2>"Payments"</h2>
    <p class="muted hint">
      "Each side holds the money for the tickets that it sold. Payments change who owes what, and never the split."
    </p>
    if payments.is_empty() {
      <p class="muted">"No payment has been recorded."</p>
    } else {
      <data_table.Table table={@table} label="Payments">
        view cell(row, field) {
          match field {
            "number" => <span>
              "Payment {row.number} "
              if row.is_void { <span class="badge">"Void"</span> }
            </span>
            "payer" => "{words.direction(row.payer)}"
            "amount" => <span class.void={row.is_void}>{dollars(row.amount)}</span>
            // Removing the button would close its dialog, before the server could say why it
            // refuses.
            else => <button
              class="small"
              hidden={row.is_void}
              aria-label="Void payment {row.number}"
              on.click={await void(row)}
            >
              "Void"
            </button>
          }
        }
      </data_table.Table>
      if payments.size > 10 {
        <data_table.Footer table={@table} label="Pages of payments"/>
      }
    }
    if is_house { <PaymentForm run_id={run_id}/> }
  </section>
}

view PaymentForm(run_id: Text) {
  <form
    class="payment-form"
    on.submit={
      await Server.settlements.record_payment(run_id, form)
      form.reset()
    }
  >
    <AmountField label="Amount paid" unit="$" name="amount"/>
    <div>
      <label>
        "Who paid"
        <select name="payer" required>
          <option value="">"Choose…"</option>
          <option value="company">"The company paid the house"</option>
          <option value="house">"The house paid the company"</option>
        </select>
      </label>
    </div>
    <button>"Record payment"</button>
  </form>
}
