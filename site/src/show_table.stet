// Each show's counts and split, and the dialog in which the house records them.
import calls { Seen }
import fields
import locale
import extra/data_table
import widgets/dialog
import ../../share/deal { Deal }
import ../../share/listing { Room, Usd }
import ../../share/settlement { Outcome, Sales, Show }
import ../../src/negotiations { Summary }
import ../../src/settlements { Settlement }
import ./parts { Field }
import ./words { dollars }

// The figures are none unless the show is counted.
data ShowRow {
  number: Int,
  is_cancelled: Bool,
  by_house: Int?,
  by_company: Int?,
  income: Usd?,
  house: Usd?,
  company: Usd?,
}

ShowRow is fields.Fields

pub view ShowTable(summary: Summary, recorded: Settlement) {
  // This is the show as it was when it was opened, so that a colleague's later change is noticed.
  var opened: Show? = none
  live listing = summary.run.listing
  live rows = recorded.shows.map(show => row_for(show, summary.position.deal, @listing.room))
  live columns = [
    data_table.column("number", "Show"),
    data_table.column("by_house", "House sold"),
    data_table.column("by_company", "Company sold"),
    data_table.column("income", "Income"),
    data_table.column("house", "House gets"),
    data_table.column("company", "Company gets"),
    data_table.actions_column("Record", width: 96),
  ].filter(column => recorded.may_count or not column.is_actions)
  live table = data_table.table(@rows, row => "{row.number}", @columns, default_sort: "number")

  <section class="stack shows">
    <h2>"Shows"</h2>
    if summary.my_side is :house and not recorded.may_count and recorded.phase is :counting {
      <p class="muted hint">"Shows can be counted from {locale.date(@listing.opens)}."</p>
    }
    <data_table.Table table={@table} label="Each show's tickets and split">
      view cell(row, field) {
        match field {
          "number" => <ShowName row={row}/>
          "by_house" => <Count count={row.by_house}/>
          "by_company" => <Count count={row.by_company}/>
          "income" => <Amount amount={row.income}/>
          "house" => <Amount amount={row.house}/>
          "company" => <Amount amount={row.company}/>
          else => <RecordButton row={row} on.press={@opened = recorded.shows[row.number - 1]}/>
        }
      }
    </data_table.Table>
    if @rows.size > 10 { <data_table.Footer table={@table} label="Pages of shows"/> }
    if @opened is some(show) {
      <ShowDialog
        key={show.number}
        run_id={summary.run.id}
        show={show}
        takes_back={recorded.phase is :sent}
        on.close={@opened = none}
      />
    }
  </section>
}

fn row_for(show: Show, deal: Deal, room: Room) -> ShowRow {
  split = show.split(deal, room)
  ShowRow {
    number: show.number,
    is_cancelled: show.outcome is :cancelled,
    by_house: show.sales()?.by_house,
    by_company: show.sales()?.by_company,
    income: split?.income,
    house: split?.house,
    company: split?.company,
  }
}

fn ShowRow.is_uncounted(self) -> Bool { @income is none and not @is_cancelled }

view ShowName(row: ShowRow) {
  <span>
    "Show {row.number} "
    if row.is_cancelled { <span class="badge">"Cancelled"</span> }
    if row.is_uncounted() { <span class="muted">"Not counted"</span> }
  </span>
}

view Count(count: Int?) {
  if count is some(sold) { "{sold}" } else { <NoFigure/> }
}

view Amount(amount: Usd?) {
  if amount is some(known) {
    <span class.danger={known < 0}>{dollars(known)}</span>
  } else {
    <NoFigure/>
  }
}

view NoFigure() { <span class="no-figure">"–"</span> }

view RecordButton(row: ShowRow, on.press) {
  verb = if row.is_uncounted() { "Count" } else { "Correct" }

  <button class="small" aria-label="{verb} show {row.number}" on.click={on.press()}>{verb}</button>
}

view ShowDialog(run_id: Text, show: Show, takes_back: Bool, on.close) {
  fn save(outcome: Outcome) {
    // allow(unchecked-edit): No refresh changes `show`, which is kept as it was opened.
    await Server.settlements.record_show(run_id, Seen.of(show), outcome)
    await on.close()
  }

  fn save_sales(sales: Sales) { await save(:counted(sales)) }

  <dialog.Dialog aria-label="Show {show.number}" on.close={on.close()}>
    // allow(unchecked-edit): The server refuses this unless `show` is still what's saved.
    <form on.submit={await save_sales(form)}>
      <h2>"Show {show.number}"</h2>
      if takes_back {
        <p class="alert warning">"Changing a show takes back the unanswered statement."</p>
      }
      <div class="field-row">
        <Field
          label="Sold by the house"
          name="by_house"
          inputmode="numeric"
          autocomplete="off"
          value={show.sales()?.by_house}
        />
        <Field
          label="Sold by the company"
          name="by_company"
          inputmode="numeric"
          autocomplete="off"
          value={show.sales()?.by_company else 0}
        />
      </div>
      <div class="row">
        if show.outcome is not :cancelled {
          <button type="button" class="small" on.click={await save(:cancelled)}>
            "Mark as cancelled"
          </button>
        }
        if show.outcome is not :uncounted {
          <button type="button" class="small" on.click={await save(:uncounted)}>
            "Clear this show"
          </button>
        }
      </div>
      <footer>
        <button class="primary">"Save"</button>
        <button type="button" on.click={on.close()}>"Close"</button>
      </footer>
    </form>
  </dialog.Dialog>
}
