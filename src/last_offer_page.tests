// What each side is told at the limit on offers, compared with what the server then allows.
import test_tabs { BrowserTab, css }
import server/scenarios { wait }
import ../share/deal { Side }
import ./helpers/accounts { from_now, inbox }
import ./helpers/examples { flat_rent, higher_rent }
import ./helpers/negotiating { first_offer }
import ./helpers/refusals { none_left }
import ./helpers/screens { company_tab, house_tab, offer_buttons }
import ./main { play }

with scenarios, test_tabs

fn invites_an_offer(tab: BrowserTab) -> Bool {
  ["Counter", "Revise", "Make a new offer"].any(label => tab.is_visible(label))
}

// The sides that a text says can send an offer.
fn promised(text: Str, reader: Side) -> List<Side> {
  Side.all.filter(side => {
    name = if side == reader { "you" } else if side is :house { "the house" } else { "ann" }
    ["either side", name].any(who => text.lower_ascii().contains("{who} can send"))
  })
}

fn says_it_ends(text: Str) -> Bool {
  text.contains("ends the negotiation") or text.contains("ended the negotiation")
}

test "a button, a question, a sentence or a mail promises another offer just when one is taken" {
  set_time_limit(5m)
  play(() => {
    (ann, maker, verb) =
      (first_offer(), each(Side.house, Side.company), each("Decline", "Withdraw"))
    (by_house, by_company) = (each(49, 50), each(49, 50))
    able = Side.all.filter(side => (if side is :house { by_house } else { by_company }) < 50)
    for side in [maker.other(), maker] {
      ann.send_offers(side, if side is :house { by_house } else { by_company - 1 })
    }

    tabs = [(Side.house, house_tab(ann)), (Side.company, company_tab(ann))]
    for (side, tab) in tabs { expect invites_an_offer(tab) == able.has(side) }

    (answerer, since) = (if verb == "Decline" { maker.other() } else { maker }, from_now())
    asked = tabs[if answerer is :house { 0 } else { 1 }].1
    asked.click(verb)
    question = asked.texts(css("dialog")).join("")
    expect promised(question, answerer) == able and says_it_ends(question) == able.is_empty()
    expect question.contains("This ends the negotiation for good") == able.is_empty()
    asked.click("{verb} it")
    wait(10s)
    for (side, tab) in tabs {
      expect invites_an_offer(tab) == able.has(side) and tab.is_visible(none_left) != able.has(side)
      panel = tab.texts(css(".offer-panel")).join("")
      expect promised(panel, side) == able and says_it_ends(panel) == able.is_empty()
    }

    if verb == "Decline" {
      [mail] =
        inbox(if maker is :house { "admin" } else { "ann" }, since) else panic("not one mail")
      expect promised(mail, maker) == able.filter(side => side == maker)
      expect says_it_ends(mail) == able.is_empty()
    }

    for side in Side.all {
      offering = ann.countering(if side is :house { higher_rent } else { flat_rent })
      expect (ann.client(side).post_call(offering).status() == 200) == able.has(side)
    }
  })
}

test "a company that has used its 50 offers can still be sent one, and accept it" {
  play(() => {
    ann = first_offer()
    ann.send_offers(:company, 49)
    expect ann.company.send(ann.countering(flat_rent)) fails e and e.message == none_left
    tab = company_tab(ann)
    expect offer_buttons(tab) == ["Withdraw"]

    ann.house.send(ann.countering(higher_rent))
    wait(5s)
    expect tab.is_visible("Offer 51") and offer_buttons(tab) == ["Accept", "Decline"]
    tab.click("Decline")
    expect tab.is_visible(
      "It can't be accepted after that, and only the house can send a new offer."
    )
    tab.click("Cancel")
    tab.click("Accept")
    tab.click("Accept and book")
    expect tab.is_visible("You accepted offer 51. The run is booked for ann.")
    expect tab.texts(css(".terms dd")) == ["$400", "0%", "$0"]
  })
}

test "declining a company's last offer ends nothing, until the house has used its own 50" {
  play(() => {
    ann = first_offer()
    ann.send_offers(:company, 49)
    since = from_now()
    ann.house.send(ann.answering_offer(:declined))
    expect inbox("ann", since) == [
      "The house has declined your offer for “Spring slot”. You have none left, so the next move is theirs.",
    ]

    ann.send_offers(:house, 50)
    expect ann.house.send(ann.countering(flat_rent)) fails e and e.message == none_left
    tab = company_tab(ann)
    tab.click("Decline")
    expect tab.is_visible("Decline offer 100?")
    expect tab.has_text(css("dialog"), "This ends the negotiation for good")
  })
}

test "a draft is put away if a colleague sends the house's last offer meanwhile" {
  play(() => {
    ann = first_offer()
    ann.send_offers(:house, 49)
    tab = house_tab(ann)
    tab.click("Revise")
    ann.send_offers(:house, 1)
    wait(5s)
    expect offer_buttons(tab) == ["Withdraw"] and not tab.screen().contains("your draft")
  })
}

test "the form closes once it has sent a side's last offer" {
  play(() => {
    ann = first_offer()
    ann.send_offers(:company, 48)
    tab = company_tab(ann)
    tab.click("Revise")
    tab.click("Flat fee")
    tab.click("Send offer")
    expect tab.is_visible("Offer 50")
      and tab.is_visible(none_left)
      and offer_buttons(tab) == ["Withdraw"]
    expect not tab.has_text(css("main"), "your draft")
  })
}
