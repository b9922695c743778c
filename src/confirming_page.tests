// What a company is asked before it confirms a statement.
import test_tabs { css }
import server/scenarios { wait }
import ./helpers/examples { sold }
import ./helpers/refusals { not_waiting }
import ./helpers/screens { company_tab, debt, question }
import ./helpers/settling { count_all, paying, played, recording, sending, stated }
import ./main { play }
import ./settlements

with scenarios, test_tabs

// The question for the spring run, whose totals are the same whoever sold the tickets.
fn asking(counts: Str, owed: Str) -> Text {
  totals = "Of $5,200 in ticket income, the house gets $2,450 and the company gets $2,750."
  "{counts} {totals} {owed} Confirming fixes these counts for good."
}

test "the question tells apart two statements with the same totals, and counts a payment" {
  play(() => {
    ann = stated().0
    tab = company_tab(ann)
    expect question(tab)
      == asking("The house sold 260 tickets and you sold 0.", "The house owes you $2,750.")
    tab.click("Cancel")

    for i, tickets in [5, 10, 15, 20, 40, 50, 60, 60] {
      ann.house.send(recording(ann, i + 1, sold(0, by_company: tickets)))
    }

    ann.house.send(sending(ann))
    wait(5s)
    counts = "The house sold 0 tickets and you sold 260."
    expect question(tab) == asking(counts, "You owe the house $2,450.")
    tab.click("Cancel")

    // Her screen has no time to hear of this.
    ann.house.send(paying(ann, :company, 500))
    expect question(tab) == asking(counts, "You owe the house $1,950.")
  })
}

test "the question says when nothing is owed, and a void while it's open doesn't stop a yes" {
  play(() => {
    ann = played().0
    count_all(ann)
    for show in [7, 8] {
      ann.house.send(recording(ann, show, sold(0, by_company: 60)))
    }

    ann.house.send(sending(ann))
    tab = company_tab(ann)
    counts = "The house sold 140 tickets and you sold 120."
    expect question(tab) == asking(counts, "The house owes you $350.")
    tab.click("Cancel")

    ann.house.send(paying(ann, :house, 350))
    wait(5s)
    expect question(tab) == asking(counts, "Neither side owes the other anything.")
    ann.house.send(Server.settlements.void_payment(ann.run_id, 1))
    wait(5s)
    tab.click("Confirm the counts")
    expect tab.texts(css(".settlement-summary .badge")) == ["Payment due"]
    expect debt(tab) == "The house owes you $350."
  })
}

test "a screen that's behind isn't asked about a statement that has been taken back or replaced" {
  play(() => {
    (ann, is_replaced) = (stated().0, each(false, true))
    tab = company_tab(ann)
    ann.house.send(recording(ann, 8, sold(0, by_company: 60)))
    if is_replaced { ann.house.send(sending(ann)) }
    tab.click("Confirm")
    expect tab.has_text(css("body"), not_waiting) and tab.count(css("dialog")) == 0
    if not is_replaced { ann.house.send(sending(ann)) }
    wait(5s)
    expect question(tab)
      == asking("The house sold 200 tickets and you sold 60.", "The house owes you $1,550.")
  })
}
