// Sending a statement and answering it, through the page.
import test_tabs { BrowserTab, css }
import server/scenarios { wait }
import ./helpers/accounts { invited }
import ./helpers/examples { sold }
import ./helpers/refusals { no_recipient, not_waiting }
import ./helpers/screens { column, company_tab, count_show, debt, house_tab, pay, totals }
import ./helpers/settling {
  answering_statement, count_all, paying, played, recording, sending, stated,
}
import ./main { play }
import ./people
import ./settlements

with scenarios, test_tabs

// This gives the tab time to catch up.
fn status(tab: BrowserTab) -> Text {
  wait(5s)
  tab.texts(css(".settlement-summary .badge")).join("")
}

fn buttons(tab: BrowserTab) -> List<Text> { tab.texts(css(".settlement-summary button")) }

test "the house sends a statement, the company confirms its totals, and it's paid" {
  play(() => {
    (ann, bo) = played()
    (house, company, rival) = (house_tab(ann), company_tab(ann), company_tab(bo))
    (rival_saw, rival_got) = (rival.screen(), bo.now())
    expect house.is_disabled("Send statement") and buttons(company).is_empty()
    for i, tickets in [5, 10, 15, 20, 40, 50, 60, 60] { count_show(house, i + 1, tickets) }
    house.click("Send statement")
    expect status(company) == "Statement sent" and buttons(house).is_empty()

    company.click("Confirm")
    expect company.has_text(
      css("dialog"),
      "Of $5,200 in ticket income, the house gets $2,450 and the company gets $2,750.",
    )
    company.click("Cancel")
    expect status(house) == "Statement sent"
    company.click("Confirm")
    company.click("Confirm the counts")
    expect status(house) == "Payment due" and house.count(css(".shows tbody button")) == 0
    expect buttons(house).is_empty() and buttons(company).is_empty()

    pay(house, "house", "3000")
    expect status(company) == "Payment due" and debt(company) == "You owe the house $250."
    house.click("Void payment 1")
    house.click("Void it")
    pay(house, "house", "2750")
    expect status(company) == "Settled" and debt(company) == "Neither side owes the other anything."
    expect rival.screen() == rival_saw and bo.now() == rival_got
  })
}

test "a dialog that was opened on one statement can't answer the next, but outlasts a payment" {
  play(() => {
    (ann, is_dispute) = (stated().0, each(true, false))
    (house, company) = (house_tab(ann), company_tab(ann))
    company.click(if is_dispute { "Dispute" } else { "Confirm" })
    if is_dispute { company.type("What's wrong with it?", "Show 4") }
    house.click("Correct show 8")
    expect house.is_visible("Changing a show takes back the unanswered statement.")
    house.click("Close")
    count_show(house, 8, 59)
    expect status(house) == "Agreed" and company.count(css("nav .badge")) == 0
    count_show(house, 8, 60)
    house.click("Send statement")
    wait(each(0s, 5s))
    company.click(if is_dispute { "Send dispute" } else { "Confirm the counts" })
    expect company.has_text(css("body"), not_waiting) and status(house) == "Statement sent"

    if is_dispute { company.click("Close") }
    company.click("Confirm")
    expect company.is_visible("Confirm statement 2?")
    pay(house, "house", "1000")
    wait(5s)
    company.click("Confirm the counts")
    expect status(house) == "Payment due" and debt(house) == "The house owes ann $1,750."
  })
}

test "a dispute needs a note, which the house reads before it sends another statement" {
  play(() => {
    ann = stated().0
    (house, company) = (house_tab(ann), company_tab(ann))
    company.click("Dispute")
    company.type("What's wrong with it?", " ")
    company.click("Send dispute")
    expect company.is_visible("Say what's wrong, in up to 1,000 characters.")
    company.type("What's wrong with it?", "Show 4 sold 35")
    company.click("Send dispute")
    expect status(house) == "Disputed" and buttons(company).is_empty()
    expect house.texts(css(".settlement-summary blockquote")) == ["Show 4 sold 35"]

    count_show(house, 4, 35)
    expect status(house) == "Disputed"
    house.click("Send statement")
    expect status(company) == "Statement sent" and totals(company) == ["$2,475", "$3,025", "$5,500"]
    company.click("Confirm")
    company.click("Confirm the counts")
    expect status(house) == "Payment due"
  })
}

test "the house can't send counts that a colleague has just changed, until it has looked" {
  play(() => {
    ann = played().0
    count_all(ann)
    tab = house_tab(ann)
    ann.house.send(recording(ann, 8, sold(59)))
    wait(each(0s, 5s))
    tab.click("Send statement")
    expect status(tab) == "Agreed" and tab.has_text(css("body"), "changed")
    tab.click("Send statement")
    expect status(tab) == "Statement sent"
  })
}

test "the house is told why a disabled company can't be sent a statement" {
  play(() => {
    ann = stated().0
    (tab, id) = (house_tab(ann), ann.company_id())
    ann.disable_company()
    expect status(tab) == "Account disabled" and tab.count(css("polyline[data-line]")) == 2
    pay(tab, "house", "100")
    count_show(tab, 8, 59)
    expect totals(tab) == ["$2,445", "$2,735", "$5,180"]
    tab.click("Send statement")
    expect tab.has_text(css("body"), no_recipient)

    ann.house.send(Server.people.set_disabled(id, false))
    expect status(tab) == "Agreed"
    tab.click("Send statement")
    expect status(tab) == "Statement sent"
  })
}

test "pressing things at random breaks neither side's settlement" {
  set_time_limit(2m)
  play(() => {
    ann = stated().0
    ann.house.send(paying(ann, :company, 500))
    (if each(true, false) { company_tab(ann) } else { house_tab(ann) }).run_random_steps(60)
  })
}

// ## History

test "both sides still see the old count, the new one, both statements and the note" {
  play(() => {
    ann = stated().0
    ann.company.send(answering_statement(ann, :disputed("Show 4 sold 35")))
    ann.house.send(recording(ann, 4, sold(35)))
    ann.house.send(sending(ann))
    ann.company.send(answering_statement(ann, :confirmed))
    for (tab, admin, company) in [
      (house_tab(ann), "Admin admin@example.com", "ann ann@example.com"),
      (company_tab(ann), "Admin", "ann"),
    ] {
      expect column(tab, 1, within: ".entries")[..6] == [
        "Confirmed statement 2.",
        "Sent statement 2. Of $5,500 in ticket income, the house gets $2,475 and the company gets $3,025.",
        "Corrected show 4 from 20 sold by the house and 0 by the company, to 35 sold by the house and 0 by the company.",
        "Disputed statement 1. Show 4 sold 35",
        "Sent statement 1. Of $5,200 in ticket income, the house gets $2,450 and the company gets $2,750.",
        "Counted show 8: 60 sold by the house and 0 by the company.",
      ]
      expect column(tab, 2, within: ".entries")[..5] == [company, admin, admin, company, admin]
      tab.click(css(".entries button[aria-label='Next page']"))
      expect column(tab, 1, within: ".entries").last()
        == "Counted show 1: 5 sold by the house and 0 by the company."
    }
  })
}

test "each entry says who made it and when, and which change took a statement back" {
  play(() => {
    (ann, (sam, _)) = (stated().0, invited("sam", :staff))
    sam.send(paying(ann, :company, 12.5))
    wait(3h)
    ann.house.send(Server.settlements.void_payment(ann.run_id, 1))
    sam.send(recording(ann, 2, :uncounted))
    ann.house.send(recording(ann, 2, :cancelled))
    tab = company_tab(ann)
    expect column(tab, 1, within: ".entries")[..4] == [
      "Cancelled show 2.",
      "Cleared show 2, which was 10 sold by the house and 0 by the company. That took back statement 1.",
      "Voided payment 1: $12.50 by the company to the house.",
      "Recorded payment 1: $12.50 by the company to the house.",
    ]
    expect column(tab, 2, within: ".entries")[..4] == ["Admin", "sam", "Admin", "sam"]
    expect column(tab, 3, within: ".entries")[2..4]
      == ["Apr 19, 2027, 12:00 PM", "Apr 19, 2027, 9:00 AM"]
  })
}

test "the history words each change between counted, cancelled and clear" {
  play(() => {
    ann = played().0
    for outcome in [sold(5, by_company: 20), :cancelled, sold(40), :cancelled, :uncounted] {
      ann.house.send(recording(ann, 1, outcome))
    }

    expect column(company_tab(ann), 1, within: ".entries").reversed() == [
      "Counted show 1: 5 sold by the house and 20 by the company.",
      "Corrected show 1 from 5 sold by the house and 20 by the company, to cancelled.",
      "Corrected show 1 from cancelled, to 40 sold by the house and 0 by the company.",
      "Corrected show 1 from 40 sold by the house and 0 by the company, to cancelled.",
      "Cleared show 1, which was cancelled.",
    ]
  })
}
