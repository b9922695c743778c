// Every negotiation that the user has a part in.
import fields
import locale
import time
import extra/data_table { DataTable, FilterOption }
import widgets/relative_time { RelativeTime }
import ../../share/stage { Stage }
import ../../src/account
import ../../src/negotiations { Summary }
import ./layout { Shell }
import ./links
import ./parts { NameCell, StageBadge }
import ./words

data Row {
  key id: Text,
  run: Text,
  opens: time.Date,
  company: Text,
  email: Text?,
  stage: Stage,
  is_waiting: Bool,
  terms: Text,
  updated_at: Moment,
  run_id: Text,
  company_id: Text,
}

Row is fields.Fields

view NegotiationsScreen() at "/negotiations" in Shell {
  live summaries = await Server.negotiations.list()
  live is_house = await Server.account.is_staff()
  live stages = Stage.all
    .filter(stage => @is_house or stage is not :account_disabled)
    .map(stage => FilterOption { value: stage.name, label: stage.label })
  live columns = [
    data_table.column("run", "Run", cell_class: "wrap"),
    data_table.column("opens", "Opens"),
    data_table.column("company", "Company", hidden: not @is_house, cell_class: "wrap", also_shows: [
      "email",
    ]),
    data_table.column("stage", "Status", options: @stages),
    data_table.column("terms", "House gets", sortable: false, cell_class: "wrap"),
    data_table.column("updated_at", "Last move"),
  ]
  live table =
    data_table.table(@summaries.map(row_for), row => row.id, @columns, default_sort: "-updated_at")

  <title>"Negotiations"</title>
  <h1>"Negotiations"</h1>
  if @summaries.is_empty() {
    <p class="empty">
      if @is_house {
        "No company has made an offer yet."
      } else {
        "Pick a run on the board to make your first offer."
      }
    </p>
  } else {
    <DataTable table={@table} label="Negotiations">
      view cell(row, field) {
        match field {
          "run" => <a
            class="row-link name"
            href={links.negotiation(row.run_id, row.company_id, is_house: @is_house)}
          >
            {row.run}
          </a>
          "opens" => "{locale.date(row.opens)}"
          "company" => <NameCell email={row.email}>
            <span class="name">{row.company}</span>
          </NameCell>
          "stage" => <StageBadge stage={row.stage} is_waiting={row.is_waiting}/>
          "updated_at" => <RelativeTime at={row.updated_at} is_past={true}/>
          else => "{@table.cell_text(row, field)}"
        }
      }
    </DataTable>
  }
}

fn row_for(summary: Summary) -> Row {
  Row {
    id: summary.id,
    run: summary.run.listing.title,
    opens: summary.run.listing.opens,
    company: summary.company,
    email: summary.company_email,
    stage: summary.stage,
    is_waiting: summary.is_waiting,
    terms: words.terms(summary.position.deal),
    updated_at: summary.updated_at,
    run_id: summary.position.run_id,
    company_id: summary.position.company_id,
  }
}
