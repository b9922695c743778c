// Both sides of a negotiation, through the page.
import test_tabs { BrowserTab, css }
import server/scenarios { becomes_true, wait }
import ../share/listing { Listing, Room }
import ./helpers/accounts { joined, signed_in }
import ./helpers/examples { door_split, flat_rent, mixed, spring }
import ./helpers/negotiating { bid, first_offer }
import ./helpers/screens { company_tab, house_tab }
import ./main { play }
import ./runs

with scenarios, test_tabs

fn type_terms(tab: BrowserTab, rent: Str, percent: Str, minimum: Str) {
  tab.type("Flat rent", rent)
  tab.type("House share", percent)
  tab.type("Minimum", minimum)
}

fn amounts_at(tab: BrowserTab, audience: Int) -> List<Text> {
  tab.type("Tickets sold", "{audience}")
  tab.texts(css(".readout .amount"))
}

test "a company sees its draft charted as it types, is told of a mistake, and sends it" {
  play(() => {
    tab = joined("ann").open_tab("/runs/{signed_in("admin").send(Server.runs.post(spring()))}")
    tab.click("Some of each")
    expect amounts_at(tab, 60) == ["$360", "$840", "$1,200"]

    type_terms(tab, "100", "125", "250")
    tab.click("Send offer")
    expect tab.is_visible("Enter a percentage from 0 to 100.")
    tab.type("House share", "12.5")
    expect amounts_at(tab, 0) == ["$250", "-$250", "$0"]
    expect tab.is_visible("The company needs 13 tickets to cover what it owes the house.")

    tab.type("Note", "It's a two-hander.")
    tab.click("Send offer")
    expect tab.texts(css(".terms dd")) == ["$100", "12.5%", "$250"]
    expect tab.is_visible("Awaiting their reply") and tab.is_visible("It's a two-hander.")
    expect not tab.is_visible("Accept")
  })
}

test "the house counters, and the company sees where that beats its own offer and accepts" {
  play(() => {
    ann = first_offer()
    (house, company) = (house_tab(ann), company_tab(ann))
    house.click("Counter")
    expect house.value("Flat rent") == "300.00"
    type_terms(house, "100", "25", "250")
    expect house.is_visible("41–60 tickets: your draft beats offer 1 for the house.")
    house.click("Send offer")
    expect house.is_visible("Revise") and not house.is_visible("Accept")

    expect becomes_true(5s, () => company.is_visible("Your turn"))
    expect company.texts(css(".findings li")) == [
      "0–39 tickets: offer 2 beats offer 1 for the company.",
      "40 tickets: offer 2 pays the same as offer 1.",
      "41–60 tickets: offer 2 beats offer 1 for the house.",
      "The company needs 13 tickets to cover what it owes the house.",
    ]
    expect amounts_at(company, 50) == ["$350", "$650", "$1,000"]

    wait(1s)
    company.click("Accept")
    expect company.has_text(css("dialog"), "gets $100 rent + 25% of the door, at least $250.")
    company.click("Accept and book")
    expect company.is_visible("You accepted offer 2. The run is booked for ann.")
    expect becomes_true(
      5s,
      () => house.is_visible("ann accepted offer 2. The run is booked for ann."),
    )
    expect house.count(css(".offer-panel button")) == 0
  })
}

test "an offer that changes while the house is confirming isn't accepted" {
  play(() => {
    ann = first_offer()
    house = house_tab(ann)
    house.click("Accept")
    ann.company.send(ann.countering(door_split))
    wait(5s)
    house.click("Accept and book")
    expect house.has_text(css("body"), "changed") and ann.now().summary.stage is :their_turn
  })
}

test "an offer is declined or withdrawn, and then a new one is made" {
  play(() => {
    ann = first_offer()
    tab = house_tab(ann)
    tab.click("Decline")
    tab.click("Decline it")
    expect tab.is_visible("You declined these terms. Either side can send new ones.")

    tab.click("Make a new offer")
    tab.click("Door split")
    tab.click("Send offer")
    tab.click("Withdraw")
    tab.click("Withdraw it")
    expect company_tab(ann)
      .is_visible("The house withdrew these terms. Either side can send new ones.")
  })
}

test "a counteroffer is sent once, whatever the network does" {
  play(() => {
    ann = first_offer()
    tab = company_tab(ann)
    tab.click("Revise")
    type_terms(tab, "0", "50", "0")
    tab.set_network(each(:lost_request(1), :lost_reply(1), :repeat(5s)))
    tab.click("Send offer")
    wait(45s)
    expect ann.now().offers.map(it => it.deal) == [flat_rent, door_split]
    expect tab.is_visible("Offer 2") and not tab.is_visible("Send offer")
  })
}

test "a company that loses the run while drafting is told so, and not who won or how" {
  play(() => {
    ann = first_offer()
    winner = bid(ann.house, ann.run_id, "winner", mixed, note: "A secret note")
    tab = company_tab(ann)
    tab.click("Revise")
    ann.house.send(winner.answering_offer(:accepted))
    expect becomes_true(5s, () => tab.is_visible("Another company has booked this run."))
    expect tab.count(css(".offer-panel button")) == 0 and not tab.screen().contains("your draft")
    expect not tab.received_text().contains("winner")
      and not tab.received_text().contains("secret note")

    tab.visit("/runs/{ann.run_id}/with/{winner.now().summary.position.company_id}")
    expect tab.is_visible("There's no such negotiation.")
  })
}

test "the history has every offer, and charts any of them against the one before" {
  play(() => {
    ann = first_offer()
    ann.house.send(ann.countering(door_split, note: "Share the risk?"))
    ann.company.send(ann.answering_offer(:declined))
    ann.company.send(ann.countering(mixed))
    tab = company_tab(ann)
    expect tab.texts(css(".history button"))
      == ["Offer 3, from the company", "Offer 2, from the house", "Offer 1, from the company"]
    expect tab.texts(css(".history .offered")) == [
      "House gets $100 rent + 25% of the door, at least $250",
      "House gets 50% of the door",
      "House gets $300 rent",
    ]
    expect tab.texts(css(".history small")) == ["ann, now", "Admin, now", "ann, now"]
    expect tab.texts(css(".history li:nth-child(2) .badge")) == ["declined"]
    expect tab.is_visible("0–24 tickets: offer 3 beats offer 2 for the house.")

    tab.click("Chart offer 2")
    expect tab.is_visible("0–29 tickets: offer 2 beats offer 1 for the company.")
    expect tab.has_text(css(".alert"), "This is offer 2, which has been replaced.")
    tab.click("Chart offer 1")
    expect tab.count(css(".band")) == 0 and amounts_at(tab, 5) == ["$300", "-$200", "$100"]

    // Someone who is about to decide on a new offer mustn't be looking at an old one's chart.
    ann.house.send(ann.countering(flat_rent))
    expect becomes_true(5s, () => {
      tab.is_visible("0–39 tickets: offer 4 beats offer 3 for the house.")
    })
  })
}

test "each offer in the history has its own note and age" {
  play(() => {
    ann = first_offer()
    wait(2h)
    ann.house.send(ann.countering(door_split, note: "Share the risk?"))
    wait(1h)
    ann.company.send(ann.countering(mixed, note: "Some of it."))
    tab = house_tab(ann)
    expect tab.texts(css(".history .prose")) == ["“Some of it.”", "“Share the risk?”"]
    expect tab.texts(css(".history small")) == [
      "ann (ann@example.com), now",
      "Admin (admin@example.com), 1 hour ago",
      "ann (ann@example.com), 3 hours ago",
    ]
    expect tab.texts(css("blockquote")) == ["Some of it."]
  })
}

test "saying no to the question leaves an offer on the table" {
  play(() => {
    (ann, verb) = (first_offer(), each("Accept", "Decline", "Withdraw"))
    ann.company.send(ann.countering(mixed))
    tab = if verb == "Withdraw" { company_tab(ann) } else { house_tab(ann) }
    tab.click(verb)
    expect tab.has_text(css("dialog"), "{verb} offer 2?")
    tab.click("Cancel")
    expect ann.now().summary.stage is :their_turn
  })
}

test "the table has the figures for each audience size" {
  play(() => {
    ann = first_offer()
    ann.house.send(ann.countering(mixed))
    tab = company_tab(ann)
    tab.click("Show the figures for every audience size")
    expect tab.texts(css("thead th"))
      == ["Tickets", "House", "Company", "Ticket income", "Who gains"]
    expect tab.texts(css("tbody tr:nth-child(4) td")) == ["3", "$250", "-$190", "$60", "Company"]
    tab.click("Tickets")
    expect tab.texts(css("tbody tr:nth-child(1) td")) == ["60", "$400", "$800", "$1,200", "House"]
    expect tab.texts(css("tbody tr:nth-child(21) td")) == ["40", "$300", "$500", "$800", "Neither"]
  })
}

test "a company can change its name, and the house sees its address too" {
  play(() => {
    ann = first_offer()
    tab = ann.company.open_tab("/account")
    tab.type("Name on your offers", "Ann's Players")
    tab.click("Change name")
    house = house_tab(ann)
    expect house.texts(css("h1")) == ["Ann's Players"] and house.is_visible("ann@example.com")
  })
}

test "the largest room and the largest fees are charted exactly, and so is a single seat" {
  play(() => {
    (house, is_large) = (signed_in("admin"), each(true, false))
    room = if is_large {
      Room { seats: 500, ticket_price: 1_000 }
    } else {
      Room { seats: 1, ticket_price: 0.01 }
    }

    run_id = house.send(Server.runs.post(Listing { ..spring(), room }))
    tab = joined("ann").open_tab("/runs/{run_id}")
    tab.click("Flat fee")
    expect amounts_at(tab, room.seats)
      == if is_large { ["$100,000", "$400,000", "$500,000"] } else { ["$0", "$0.01", "$0.01"] }
  })
}

test "pressing things at random breaks neither side's screen" {
  set_time_limit(2m)
  play(() => {
    ann = first_offer()
    ann.house.send(ann.countering(mixed))
    (if each(true, false) { company_tab(ann) } else { house_tab(ann) }).run_random_steps(60)
  })
}

test "a company is warned if its draft can't be charted, or would always lose it money" {
  play(() => {
    tab = company_tab(first_offer())
    tab.click("Revise")
    type_terms(tab, "1300", "0", "")
    expect tab.has_text(css("form"), "The chart will catch up when all three amounts are valid.")
    tab.type("Minimum", "0")
    expect not tab.has_text(css("form"), "The chart will catch up")
    expect tab.is_visible("The company loses money even in a full room.")
  })
}
