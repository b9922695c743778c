// Reads every figure that a side decides on back from the screen, with odd cents and with losses,
// which round numbers would hide. The expected ones are worked out here from README.md and
// NOTES.md, so don't call share/ or words.stet for them.
import test_tabs { BrowserTab, css }
import server/scenarios
import ../share/deal { Deal, Hundredths }
import ../share/listing { Listing, Room, Usd }
import ./helpers/accounts { joined, signed_in }
import ./helpers/examples { spring }
import ./helpers/negotiating { Parties, bid }
import ./helpers/screens { company_tab, house_tab }
import ./main { play }
import ./runs

with scenarios, test_tabs

// Ann makes the first offer for eight shows in this room, and the house counters.
fn countered(room: Room, first: Deal, second: Deal) -> Parties {
  house = signed_in("admin")
  ann = bid(house, house.send(Server.runs.post(Listing { ..spring(), room })), "ann", first)
  house.send(ann.countering(second))
  ann
}

const odd_room = Room { seats: 45, ticket_price: 12.99 }
const odd_split = Deal { rent: 10.05, percent: 33.33, minimum: 0 }
const only_minimum = Deal { rent: 0, percent: 0, minimum: 250.25 }

test "a loss is shown as a loss, to the cent, for one show and for the run" {
  play(() => {
    ann = countered(odd_room, odd_split, only_minimum)
    tab = if each(true, false) { company_tab(ann) } else { house_tab(ann) }
    tab.type("Tickets sold", "3")
    expect tab.texts(css(".readout dl > div > *")) == [
      "House", "$250.25", "$227.22 more than offer 1", "$2,002 over 8 shows",
      "Company", "-$211.28", "$227.22 less than offer 1", "-$1,690.24 over 8 shows",
      "Ticket income", "$38.97", "3 × $12.99", "$311.76 over 8 shows",
    ]
    expect tab.texts(css(".readout .danger")) == ["-$211.28"]
  })
}

test "the panel, the history and the dialog that books the run all give the exact terms" {
  play(() => {
    (deal, panel, sentence) = each(
      (only_minimum, "$0 0% $250.25", "a $250.25 minimum"),
      (odd_split, "$10.05 33.33% $0", "$10.05 rent + 33.33% of the door"),
    )
    tab = company_tab(countered(odd_room, Deal { rent: 0, percent: 0, minimum: 0 }, deal))
    expect tab.texts(css(".terms dt")) == ["Rent per show", "House share", "Minimum"]
    expect tab.texts(css(".terms dd")).join(" ") == panel
    expect tab.texts(css(".history .offered")) == ["House gets {sentence}", "House gets nothing"]
    tab.click("Accept")
    expect tab.has_text(css("dialog"), "Accept offer 2?")
    expect tab.has_text(
      css("dialog"),
      "This books “Spring slot” for ann, and can't be undone. For each show, the house gets {sentence}.",
    )
  })
}

test "the totals are for this run's number of shows, and are left out for a single one" {
  play(() => {
    (house, ann, performances) = (signed_in("admin"), joined("ann"), each(1, 3))
    tab = ann.open_tab("/runs/{house.send(Server.runs.post(Listing { ..spring(), performances }))}")
    totals = if performances == 1 {
      ""
    } else {
      "$720 over 3 shows; -$720 over 3 shows; $0 over 3 shows"
    }

    tab.click("Flat fee")
    tab.type("Tickets sold", "0")
    expect tab.texts(css(".readout .total")).join("; ") == totals

    tab.click("Send offer")
    tab.type("Tickets sold", "0")
    expect tab.is_visible("You sent these terms. The house can accept them at any time.")
    expect tab.texts(css(".readout .total")).join("; ") == totals
  })
}

test "a counteroffer starts from the latest terms, and is saved as it was typed" {
  play(() => {
    ann = countered(odd_room, only_minimum, Deal { rent: 10.05, percent: 33.33, minimum: 99.99 })
    tab = company_tab(ann)
    tab.click("Counter")
    expect ["Flat rent", "House share", "Minimum"].map(field => tab.value(field))
      == ["10.05", "33.33", "99.99"]
    expect tab.texts(css(".term-fields [aria-hidden]")) == ["$", "%", "$"]

    tab.type("House share", "33.32")
    tab.type("Note", "A hair less.")
    tab.click("Send offer")
    sent = ann.for_house().offers[2]
    expect sent.deal == Deal { rent: 10.05, percent: 33.32, minimum: 99.99 }
    expect sent.note == "A hair less."
  })
}

// ## Any deal in any room

fn house_cents(deal: Deal, room: Room, tickets: Int) -> Int {
  door = room.ticket_price.units * tickets * deal.percent.units / 10_000
  max(deal.rent.units + door, deal.minimum.units)
}

// The amount that a text begins with, in cents.
fn cents_in(text: Str) -> Int {
  digits = text.cut(' ').0.replace("$", "").replace(",", "")
  (Usd.read(digits) else panic("that isn't an amount")).units
}

fn read_cents(tab: BrowserTab, selector: Str) -> List<Int> {
  tab.texts(css(selector)).map(text => cents_in(text))
}

test "every amount on a company's screen is its deal's, and they add up" (
  room: Room,
  first: Deal,
  second: Deal,
) {
  set_time_limit(2m)
  if first == second { return }  // The server refuses that counteroffer.
  play(() => {
    tab = company_tab(countered(room, first, second))
    terms = tab.texts(css(".terms dd"))
    expect (cents_in(terms[0]), cents_in(terms[2])) == (second.rent.units, second.minimum.units)
    expect Hundredths.read(terms[1].replace("%", "")) == second.percent

    tab.click("Show the figures for every audience size")
    for tickets in [0, 1, room.seats / 2, room.seats] {
      tab.type("Tickets sold", "{tickets}")
      (income, house) = (room.ticket_price.units * tickets, house_cents(second, room, tickets))
      amounts = [house, income - house, income]
      expect read_cents(tab, ".readout .amount") == amounts
      expect read_cents(tab, ".readout .total") == amounts.map(cents => cents * 8)
      if tickets > 1 { continue }  // The table's later rows may be on another page.

      row = tab.texts(css("tbody tr:nth-child({tickets + 1}) td"))
      gain = house - house_cents(first, room, tickets)
      expect row[1..4].map(text => cents_in(text)) == amounts
      expect row[4] == if gain == 0 { "Neither" } else if gain > 0 { "House" } else { "Company" }
    }
  })
}

test "every amount in the house's comparison is that company's deal's" (
  room: Room,
  anns: Deal,
  bos: Deal,
) {
  set_time_limit(2m)
  play(() => {
    house = signed_in("admin")
    run_id = house.send(Server.runs.post(Listing { ..spring(), room }))
    _ = (bid(house, run_id, "ann", anns), bid(house, run_id, "bo", bos))
    tab = house.open_tab("/runs/{run_id}")
    tab.click("Company")
    tab.type("Tickets sold", "{room.seats / 3}")
    sizes = [0, room.seats / 3, room.seats]
    expect read_cents(tab, "tbody td:nth-child(n+4)")
      == [anns, bos].flat_map(deal => sizes.map(tickets => house_cents(deal, room, tickets)))
  })
}
