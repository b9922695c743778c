// The chart's figures as a table, with a row for each audience size.
import fields
import extra/data_table
import ../../share/comparison
import ../../share/deal { Audience, Deal }
import ../../share/listing { Room, Usd }
import ./words { dollars }

data SeatRow { tickets: Int, house: Usd, company: Usd, income: Usd, gainer: Text }

SeatRow is fields.Fields

pub view SeatTable(room: Room, newest: Deal, previous: Deal?) {
  live rows = List.filled_by(room.seats + 1, audience => row_at(audience, room, newest, previous))
  live columns = [
    data_table.column("tickets", "Tickets"),
    data_table.column("house", "House"),
    data_table.column("company", "Company"),
    data_table.column("income", "Ticket income"),
    data_table.column("gainer", "Who gains"),
  ].filter(column => previous is not none or column.field != "gainer")
  live table = data_table.table(@rows, row => "{row.tickets}", @columns, default_sort: "tickets")

  <data_table.Table table={@table} label="Earnings at each audience size">
    view cell(row, field) {
      match field {
        "tickets" => "{row.tickets}"
        "house" => "{dollars(row.house)}"
        "company" => <span class.danger={row.company < 0}>{dollars(row.company)}</span>
        "income" => "{dollars(row.income)}"
        else => "{row.gainer}"
      }
    }
  </data_table.Table>
  <data_table.Footer table={@table}/>
}

fn row_at(audience: Audience, room: Room, newest: Deal, previous: Deal?) -> SeatRow {
  split = newest.split(room, audience)
  gainer = if previous is some(before) {
    comparison.who_gains(newest, before, room, audience)
  } else {
    none
  }

  SeatRow {
    tickets: audience,
    house: split.house,
    company: split.company,
    income: split.income,
    gainer: if gainer is some(side) { words.side_title(side) } else { "Neither" },
  }
}
