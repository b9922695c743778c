// What the house is shown of a company that it has disabled.
import calls { Seen }
import test_tabs { css }
import server/scenarios { wait }
import ./helpers/accounts { from_now, inbox, invited, signed_in }
import ./helpers/examples { flat_rent, mixed, slot }
import ./helpers/negotiating { bid, first_offer }
import ./helpers/refusals { cannot_be_booked }
import ./helpers/screens { column, company_tab, house_tab, offer_buttons, offers_tab }
import ./helpers/settling { wait_for_april_19 }
import ./main { play }
import ./negotiations
import ./people
import ./runs

with scenarios, test_tabs

test "a disabled company's offer is out of play until it's enabled, and a rival sees no change" {
  play(() => {
    ann = first_offer()
    (bo, id) = (bid(ann.house, ann.run_id, "bo", mixed), ann.company_id())
    (tab, rival) = (offers_tab(ann), company_tab(bo))
    ranges: List<Text> = [
      "0–39 tickets: ann pays the most.",
      "40 tickets: ann and bo tie for the most.",
      "41–60 tickets: bo pays the most.",
    ]
    expect tab.texts(css(".findings li")) == ranges and tab.texts(css("nav .badge")) == ["2"]

    rival_saw = rival.texts(css("body"))
    ann.disable_company()
    wait(5s)
    expect tab.texts(css("tbody tr:nth-child(2) td"))
      == ["ann ann@example.com", "Account disabled", "$300 rent", "$300", "$300", "$300"]
    expect tab.texts(css(".legend li")) == ["bo"] and tab.count(css("polyline[data-line]")) == 1
    expect tab.count(css(".findings li")) == 0 and tab.texts(css("nav .badge")) == ["1"]
    expect rival.texts(css("body")) == rival_saw
    tab.click("ann")
    expect offer_buttons(tab) == ["Decline"] and tab.is_visible("Account disabled")

    tab.back()
    ann.house.send(Server.people.set_disabled(id, false))
    wait(5s)
    expect tab.texts(css(".findings li")) == ranges
    expect tab.texts(css("tbody .badge")) == ["Your turn", "Your turn"]
    tab.click("ann")
    tab.click("Accept")
    tab.click("Accept and book")
    expect tab.is_visible("You accepted offer 1. The run is booked for ann.")
  })
}

test "the board doesn't count a disabled company's offer, and the list says why" {
  play(() => {
    ann = first_offer()
    if each(true, false) { ann.house.send(ann.countering(mixed)) }
    _ = bid(ann.house, ann.run_id, "bo", mixed)
    ann.disable_company()
    wait(5s)
    tab = ann.house.open_tab("/")
    expect tab.texts(css(".waiting a")) == ["bo, for Spring slot"]
    expect tab.texts(css(".standing > *")) == ["Open for offers", "1 offer on the table"]
    tab.click("Negotiations 1")
    expect tab.texts(css("tbody .badge")) == ["Your turn", "Account disabled"]
  })
}

test "if a colleague disables the company while the house is confirming, it's told why not" {
  play(() => {
    (ann, (sam, _)) = (first_offer(), invited("sam", :staff))
    (id, tab, since) = (ann.company_id(), house_tab(ann), from_now())
    tab.click("Accept")
    sam.send(Server.people.set_disabled(id, true))
    wait(each(0s, 5s))
    tab.click("Accept and book")
    expect tab.has_text(css("body"), cannot_be_booked)

    summary = sam.send(Server.negotiations.one(ann.run_id, id)).summary
    expect summary.run.status is :open and summary.position.answer is none
    for name in ["admin", "sam", "ann"] { expect inbox(name, since).is_empty() }
  })
}

test "declining or withdrawing promises no new offer while the company is disabled, and no end" {
  play(() => {
    (ann, verb) = (first_offer(), each<Text>("Decline", "Withdraw"))
    if verb == "Withdraw" { ann.house.send(ann.countering(mixed)) }
    tab = house_tab(ann)
    tab.click(if verb == "Withdraw" { "Revise" } else { "Counter" })
    ann.disable_company()
    wait(5s)
    expect offer_buttons(tab) == [verb] and tab.is_visible("Account disabled")
    tab.click(verb)
    expect tab.is_visible(
      "It can't be accepted after that, and no offer can be sent while their account is disabled."
    )
    tab.click("{verb} it")
    done = if verb == "Withdraw" { "withdrew" } else { "declined" }
    expect tab.texts(css(".situation"))
      == ["You {done} these terms. No offer can be sent while their account is disabled."]
    expect offer_buttons(tab).is_empty() and not tab.is_visible("Account disabled")
  })
}

test "the house is still warned before it declines the last offer of all" {
  play(() => {
    ann = first_offer()
    ann.send_offers(:house, 50)
    ann.send_offers(:company, 49)
    tab = house_tab(ann)
    ann.disable_company()
    wait(5s)
    tab.click("Decline")
    expect tab.has_text(css("dialog"), "This ends the negotiation for good")
  })
}

test "a run stays booked for a company that's disabled afterwards" {
  play(() => {
    ann = first_offer()
    ann.house.send(ann.answering_offer(:accepted))
    ann.disable_company()
    wait(5s)
    tab = offers_tab(ann)
    expect tab.is_visible("Booked") and tab.texts(css("tbody .badge")) == ["Agreed"]
    expect tab.texts(css(".legend li")) == ["ann"]
  })
}

test "only the house's list can be filtered for disabled accounts" {
  play(() => {
    (ann, is_house) = (first_offer(), each(true, false))
    tab = (if is_house { ann.house } else { ann.company }).open_tab("/negotiations")
    tab.click(css("button:not(th *)", text: "Status"))
    expect tab.has_text(css("body"), "Offer withdrawn")
    expect tab.has_text(css("body"), "Account disabled") == is_house
  })
}

test "a disabled company's status gives way when the run is booked by another, or taken down" {
  play(() => {
    wait_for_april_19()
    house = signed_in("admin")
    autumn_id = house.send(Server.runs.post(slot("Autumn", "2027-10-07", "2027-10-17")))
    (ann, bo) = (bid(house, autumn_id, "ann", mixed), bid(house, autumn_id, "bo", mixed))
    bo.disable_company()
    tab = offers_tab(bo)
    expect column(tab, 2) == ["Your turn", "Account disabled"]

    house.send(ann.countering(flat_rent))
    ann.company.send(ann.answering_offer(:accepted))
    wait(5s)
    expect column(tab, 2) == ["Agreed", "Went to another company"]
    tab.click("bo")
    expect tab.texts(css(".situation")) == ["Another company has booked this run."]
    expect tab.is_visible("bo@example.com") and offer_buttons(tab).is_empty()

    winter_id = house.send(Server.runs.post(slot("Winter", "2027-12-02", "2027-12-12")))
    bid(house, winter_id, "cy", mixed).disable_company()
    house.send(Server.runs.take_down(Seen.of(house.send(Server.runs.one(winter_id)))))
    tab.visit("/runs/{winter_id}")
    expect column(tab, 2) == ["Run closed"] and tab.count(css(".chart")) == 0
  })
}
