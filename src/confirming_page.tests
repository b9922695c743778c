// What a company is asked before it confirms a statement.
import test_tabs { css, open_tab }
import server/scenarios { wait }
import ../share/listing { Listing, Room }
import ./helpers/examples { door_split, flat_rent, sold, spring }
import ./helpers/negotiating { Parties, proposing }
import ./helpers/refusals { not_waiting }
import ./helpers/screens { company_tab, debt, question }
import ./helpers/settling {
  booked, count_all, paying, played, recording, sending, signed_in_again, stated, wait_for_april_19,
}
import ./main { play }
import ./runs
import ./settlements

with scenarios, test_tabs

// The question for the spring run, whose totals are the same whoever sold the tickets.
fn asking(counts: Str, owed: Str) -> Text {
  totals = "Of $5,200 in ticket income, the house gets $2,450 and the company gets $2,750."
  "{counts} {totals} {owed} Confirming fixes these counts for good."
}

test "the question tells apart two statements with the same totals, and counts a payment" {
  play(() => {
    ann = stated().0
    tab = company_tab(ann)
    expect question(tab)
      == asking("The house sold 260 tickets and you sold 0.", "The house owes you $2,750.")
    tab.click("Cancel")

    for i, tickets in [5, 10, 15, 20, 40, 50, 60, 60] {
      ann.house.send(recording(ann, i + 1, sold(0, by_company: tickets)))
    }

    ann.house.send(sending(ann))
    wait(5s)
    counts = "The house sold 0 tickets and you sold 260."
    expect question(tab) == asking(counts, "You owe the house $2,450.")
    tab.click("Cancel")

    // Her screen has no time to hear of this.
    ann.house.send(paying(ann, :company, 500))
    expect question(tab) == asking(counts, "You owe the house $1,950.")
  })
}

test "the question says when nothing is owed, and a void while it's open doesn't stop a yes" {
  play(() => {
    ann = played().0
    count_all(ann)
    for show in [7, 8] {
      ann.house.send(recording(ann, show, sold(0, by_company: 60)))
    }

    ann.house.send(sending(ann))
    tab = company_tab(ann)
    counts = "The house sold 140 tickets and you sold 120."
    expect question(tab) == asking(counts, "The house owes you $350.")
    tab.click("Cancel")

    ann.house.send(paying(ann, :house, 350))
    wait(5s)
    expect question(tab) == asking(counts, "Neither side owes the other anything.")
    ann.house.send(Server.settlements.void_payment(ann.run_id, 1))
    wait(5s)
    tab.click("Confirm the counts")
    expect tab.texts(css(".settlement-summary .badge")) == ["Payment due"]
    expect debt(tab) == "The house owes you $350."
  })
}

test "a screen that's behind isn't asked about a statement that has been taken back or replaced" {
  play(() => {
    (ann, is_replaced) = (stated().0, each(false, true))
    tab = company_tab(ann)
    ann.house.send(recording(ann, 8, sold(0, by_company: 60)))
    if is_replaced { ann.house.send(sending(ann)) }
    tab.click("Confirm")
    expect tab.has_text(css("body"), not_waiting) and tab.count(css("dialog")) == 0
    if not is_replaced { ann.house.send(sending(ann)) }
    wait(5s)
    expect question(tab)
      == asking("The house sold 200 tickets and you sold 60.", "The house owes you $1,550.")
  })
}

// ## A full house and an empty one

// Ann has a statement for each of two runs: six full shows in 500 seats at half the door, and one
// show that sold a single ticket, at $300 of rent.
fn large_and_small() -> (Parties, Parties) {
  listing = Listing { ..spring(), performances: 6, room: Room { seats: 500, ticket_price: 20 } }
  early = booked(listing: listing, deal: door_split).0
  run_id = early.house.send(Server.runs.post(Listing { ..spring(), performances: 1 }))
  early.company.send(proposing(early.company, run_id, flat_rent))
  early.house.send(Parties { ..early, run_id }.answering_offer(:accepted))
  wait_for_april_19()

  large = signed_in_again(early, "ann")
  small = Parties { ..large, run_id }
  for show in 1..=6 {
    large.house.send(recording(large, show, sold(300, by_company: 200)))
  }

  small.house.send(recording(small, 1, sold(1)))
  for talks in [copy large, copy small] { talks.house.send(sending(talks)) }
  (large, small)
}

test "the question writes thousands of tickets, a single ticket and a loss" {
  play(() => {
    (large, small) = large_and_small()
    expect question(company_tab(large))
      == "The house sold 1,800 tickets and you sold 1,200. Of $60,000 in ticket income, the house gets $30,000 and the company gets $30,000. The house owes you $6,000. Confirming fixes these counts for good."
    expect question(company_tab(small))
      == "The house sold 1 ticket and you sold 0. Of $20 in ticket income, the house gets $300 and the company gets -$280. You owe the house $280. Confirming fixes these counts for good."
  })
}

test "a company that opens the house's address for its negotiation is still shown its own side" {
  play(() => {
    ann = large_and_small().0
    tab = ann.company.open_tab("/runs/{ann.run_id}/with/{ann.company_id()}")
    expect debt(tab) == "The house owes you $6,000."
    expect tab.texts(css(".settlement-summary button")) == ["Confirm", "Dispute"]
    expect tab.count(css(".shows tbody button, .payments form")) == 0
    expect not tab.received_text().contains("@example.com")
    expect tab.value("Tickets sold") == "490"
    expect tab.is_visible("7 past shows sold 98% of their seats.")
  })
}

test "a visitor's example owes nothing to past shows" {
  play(() => {
    _ = large_and_small()
    tab = open_tab("/")
    expect tab.value("Tickets sold") == "40" and tab.count(css(".past-shows")) == 0
    expect tab.texts(css(".readout .tone-1 dd"))
      == ["$320", "$80 more than the flat fee", "$2,560 over 8 shows"]
  })
}
