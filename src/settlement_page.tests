// A settlement's figures, and how the house records them, through the page.
import test_tabs { BrowserTab, css }
import server/scenarios { wait }
import ../share/deal { Deal }
import ../share/listing { Listing, Room }
import ./helpers/accounts { invited, signed_in }
import ./helpers/examples { day, flat_rent, mixed, slot, sold, spring, tonight }
import ./helpers/negotiating { Parties, bid }
import ./helpers/refusals { changed_show }
import ./helpers/screens {
  column, company_tab, count_show, debt, house_tab, offers_tab, pay, totals,
}
import ./helpers/settling { booked, paying, played, recording, settlement_of }
import ./main { play }
import ./runs
import ./settlements

with scenarios, test_tabs

fn cells(tab: BrowserTab, show: Int) -> List<Text> {
  tab.texts(css(".shows tbody tr:nth-child({show}) td"))
}

test "both sides see each show's split, the totals and who owes whom" {
  play(() => {
    ann = played().0
    (house, company) = (offers_tab(ann), company_tab(ann))
    house.click(css("a", text: "Settlement"))
    expect totals(house) == ["$0", "$0", "$0"]
    expect debt(house) == "Neither side owes the other anything."
    for i, tickets in reverse [5, 10, 15, 20, 40, 50, 60, 60] { count_show(house, i + 1, tickets) }

    wait(5s)
    for tab in [house, company] {
      expect column(tab, 5, within: ".shows")
        == ["$250", "$250", "$250", "$250", "$300", "$350", "$400", "$400"]
      expect tab.texts(css(".shows tbody tr:first-child td"))[..6]
        == ["Show 1", "5", "0", "$100", "$250", "-$150"]
      expect tab.texts(css(".shows th"))[..6]
        == ["Show", "House sold", "Company sold", "Income", "House gets", "Company gets"]
      expect tab.texts(css(".totals :is(h3, dt)"))
        == ["Totals for the run", "House", "Company", "Ticket income"]
      expect totals(tab) == ["$2,450", "$2,750", "$5,200"]
    }

    expect debt(house) == "The house owes ann $2,750."
      and debt(company) == "The house owes you $2,750."
    expect company.count(css(".shows tbody button")) == 0
  })
}

test "an empty show owes its minimum, a cancelled one nothing, and the totals say what's left out" {
  play(() => {
    ann = played().0
    tab = house_tab(ann)
    count_show(tab, 1, 5, by_company: 20)
    count_show(tab, 2, 0, by_company: 60)
    count_show(tab, 3, 0)
    tab.click("Count show 4")
    tab.click("Mark as cancelled")
    expect column(tab, 1, within: ".shows")[2..5]
      == ["Show 3", "Show 4 Cancelled", "Show 5 Not counted"]
    expect column(tab, 3, within: ".shows")[..5] == ["20", "60", "0", "–", "–"]
    expect column(tab, 5, within: ".shows")[..5] == ["$250", "$400", "$250", "–", "–"]
    expect tab.is_visible("Totals so far, with 4 shows to count")
    expect totals(tab) == ["$900", "$800", "$1,700"]
    expect debt(tab) == "ann owes the house $800."
      and debt(company_tab(ann)) == "You owe the house $800."

    tab.click("Correct show 2")
    expect tab.value("Sold by the house") == "0" and tab.value("Sold by the company") == "60"
    tab.click("Clear this show")
    expect tab.is_visible("Totals so far, with 5 shows to count")
    expect totals(tab) == ["$500", "$0", "$500"]
  })
}

test "on a phone, an uncounted or cancelled show has no dashes, and can still be counted" {
  play(() => {
    ann = played().0
    ann.house.send(recording(ann, 1, sold(0)))
    ann.house.send(recording(ann, 3, :cancelled))
    (house, company, width) = (house_tab(ann), company_tab(ann), each(390, 768))
    for tab in [house, company] {
      tab.resize(769, 800)
      expect cells(tab, 2)[..6] == ["Show 2 Not counted", "–", "–", "–", "–", "–"]
      tab.resize(width, 800)
      expect cells(tab, 1)[..6] == ["Show 1", "0", "0", "$0", "$250", "-$250"]
    }

    expect cells(company, 2) == ["Show 2 Not counted"] and cells(company, 3) == ["Show 3 Cancelled"]
    expect cells(house, 2) == ["Show 2 Not counted", "Count"]
    expect cells(house, 3) == ["Show 3 Cancelled", "Correct"]
    count_show(house, 2, 40)
    expect cells(house, 2) == ["Show 2", "40", "0", "$800", "$300", "$500", "Correct"]
  })
}

test "the totals add up each show's own cents" {
  play(() => {
    listing = Listing { ..spring(), performances: 3, room: Room { seats: 60, ticket_price: 12.35 } }
    tab = house_tab(played(listing: listing, deal: Deal { rent: 0, percent: 33.33, minimum: 0 }).0)
    for i, tickets in [1, 1, 7] { count_show(tab, i + 1, tickets) }
    expect column(tab, 5, within: ".shows") == ["$4.11", "$4.11", "$28.81"]
    expect totals(tab) == ["$37.03", "$74.12", "$111.15"]
  })
}

test "the house is told when it can count, and a screen that's open then lets it" {
  play(() => {
    tab = house_tab(booked(listing: Listing { ..spring(), opens: day("2027-03-02") }).0)
    expect tab.is_visible("Shows can be counted from Mar 2, 2027.")
    expect not tab.is_visible("Count show 1")
    tab.hide()
    wait(15h)
    tab.show()
    wait(5s)
    count_show(tab, 1, 40)
    expect totals(tab) == ["$300", "$500", "$800"]
  })
}

test "a count that can't be right is refused with the reason, and isn't carried to another show" {
  play(() => {
    ann = played().0
    tab = house_tab(ann)
    tab.click("Count show 1")
    for (by_house, by_company, reason) in [
      ("40", "21", "more than the 60 seats"),
      ("400", "400", "more than the seats"),
      ("-1", "0", "from 0 to the number of seats"),
      ("2.5", "0", "whole number"),
    ] {
      tab.type("Sold by the house", by_house)
      tab.type("Sold by the company", by_company)
      tab.click("Save")
      expect tab.has_text(css("dialog"), reason)
    }

    tab.click("Close")
    tab.click("Count show 2")
    expect tab.value("Sold by the house") == "" and settlement_of(ann).history.is_empty()
  })
}

test "of two people who have a show open, the second to save is refused until they look again" {
  play(() => {
    (ann, (sam, _)) = (played().0, invited("sam", :staff))
    ann.house.send(recording(ann, 1, sold(40, by_company: 20)))
    (first, second) = (house_tab(ann), house_tab(Parties { ..ann, house: sam }))
    for (tab, tickets) in [(first, "39"), (second, "38")] {
      tab.click("Correct show 1")
      tab.type("Sold by the house", tickets)
    }

    first.click("Save")
    wait(each(0s, 5s))
    for button in ["Save", "Mark as cancelled", "Clear this show"] {
      second.click(button)
      expect second.has_text(css("dialog"), changed_show)
    }

    expect settlement_of(ann).shows[0].outcome == sold(39, by_company: 20)
    second.click("Close")
    second.click("Correct show 1")
    expect second.value("Sold by the house") == "39"
    second.type("Sold by the house", "38")
    second.click("Save")
    expect settlement_of(ann).shows[0].outcome == sold(38, by_company: 20)
  })
}

test "the deal's chart marks each counted show's audience, on both sides' lines" {
  play(() => {
    ann = played().0
    outcomes = [sold(5, by_company: 20), sold(0, by_company: 60), sold(0), :cancelled, sold(60)]
    for i, outcome in outcomes { ann.house.send(recording(ann, i + 1, outcome)) }
    tab = if each(true, false) { house_tab(ann) } else { company_tab(ann) }
    expect tab.count(css(".mark")) == 3 and tab.is_visible("Counted shows")

    // From the top, $800 is at 0 and -$400 at 100.
    for (title, left, house, company) in [
      ("0 tickets: show 3", "0", "45.83", "87.5"),
      ("25 tickets: show 1", "41.67", "45.83", "45.83"),
      ("60 tickets: shows 2 and 5", "100", "33.33", "0"),
    ] {
      mark = ".mark[title='{title}']"
      expect tab.attribute(css(mark), "style") == some("left: {left}%;")
      expect tab.attribute(css("{mark} .tone-1"), "style") == some("top: {house}%;")
      expect tab.attribute(css("{mark} .tone-2"), "style") == some("top: {company}%;")
    }
  })
}

test "an offer that was replaced has no marks" {
  play(() => {
    house = signed_in("admin")
    ann = bid(house, house.send(Server.runs.post(tonight())), "ann", flat_rent)
    house.send(ann.countering(mixed))
    ann.company.send(ann.answering_offer(:accepted))
    house.send(recording(ann, 1, sold(25)))
    tab = company_tab(ann)
    expect tab.count(css(".mark i")) == 2
    tab.click("Chart offer 1")
    expect tab.count(css(".mark")) == 0
  })
}

fn estimates(tab: BrowserTab) -> List<Text> { tab.texts(css(".readout .total")) }

test "a run's estimates are left out while a show is counted or cancelled, but not for a rival" {
  play(() => {
    (ann, bo) = played()
    open_id = ann.house.send(Server.runs.post(slot("Autumn slot", "2027-10-07", "2027-10-17")))
    (house, company) = (house_tab(ann), company_tab(ann))
    at_40: List<Text> = ["$2,400 over 8 shows", "$4,000 over 8 shows", "$6,400 over 8 shows"]
    expect estimates(house) == at_40 and estimates(company) == at_40

    rival_saw = company_tab(bo).screen()
    number = each(1, 8)
    ann.house.send(recording(ann, number, each(sold(0), :cancelled)))
    wait(5s)
    for tab in [house, company] {
      expect not tab.screen().contains("over 8 shows") and tab.value("Tickets sold") == "40"
    }

    expect estimates(ann.company.open_tab("/runs/{open_id}")).size == 3
    rival = company_tab(bo)
    expect estimates(rival) == at_40 and rival.screen() == rival_saw

    ann.house.send(recording(ann, number, :uncounted))
    wait(5s)
    expect estimates(house) == at_40 and estimates(company) == at_40
  })
}

test "an offer that was replaced has no estimates below the real totals either" {
  play(() => {
    house = signed_in("admin")
    listing = Listing { ..tonight(), performances: 8 }
    ann = bid(house, house.send(Server.runs.post(listing)), "ann", flat_rent)
    house.send(ann.countering(mixed))
    ann.company.send(ann.answering_offer(:accepted))
    tab = company_tab(ann)
    tab.click("Chart offer 1")
    expect estimates(tab).size == 3
    house.send(recording(ann, 1, sold(25)))
    wait(5s)
    expect tab.is_visible("Back to the latest") and estimates(tab).is_empty()
  })
}

// ## Payments

test "a deposit is recorded once, whatever the network does" {
  play(() => {
    ann = booked().0
    tab = house_tab(ann)
    tab.set_network(each(:lost_request(1), :lost_reply(1), :repeat(5s)))
    pay(tab, "company", "500")
    wait(45s)
    expect settlement_of(ann).payments.map(it => (it.payer, it.amount)) == [(:company, 500)]
    expect debt(tab) == "The house owes ann $500." and tab.value("Amount paid") == ""
  })
}

test "a payment is voided after a yes, and both sides still see it" {
  play(() => {
    ann = booked().0
    tab = house_tab(ann)
    pay(tab, "company", "500")
    pay(tab, "house", "12.34")
    tab.click("Void payment 1")
    expect tab.has_text(css("dialog"), "The $500 paid by the company to the house will no longer")
    tab.click("Cancel")
    expect debt(tab) == "The house owes ann $487.66."

    tab.click("Void payment 1")
    tab.click("Void it")
    expect debt(tab) == "ann owes the house $12.34." and not tab.is_visible("Void payment 1")
    company = company_tab(ann)
    expect company.texts(css(".payments td")) == [
      "Payment 1 Void", "by the company to the house", "$500",
      "Payment 2", "by the house to the company", "$12.34",
    ]
    expect company.count(css(".payments :is(form, tbody button)")) == 0
  })
}

test "a payment needs a payer, and an amount within the limits" {
  play(() => {
    ann = booked().0
    tab = house_tab(ann)
    for amount in ["0", "1000000.01"] {
      pay(tab, "house", amount)
      expect tab.is_visible("Enter an amount from $0.01 to $1,000,000.")
    }

    tab.reload()
    pay(tab, "", "5")
    expect settlement_of(ann).payments.is_empty()
  })
}

test "if a colleague voids a payment while the house is confirming, it's told so" {
  play(() => {
    (ann, (sam, _)) = (booked().0, invited("sam", :staff))
    sam.send(paying(ann, :company, 500))
    tab = house_tab(ann)
    tab.click("Void payment 1")
    sam.send(Server.settlements.void_payment(ann.run_id, 1))
    wait(each(0s, 5s))
    tab.click("Void it")
    expect tab.has_text(css("body"), "That payment is already void.")
  })
}
