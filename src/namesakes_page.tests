// Anyone may take any name, so the house goes by email addresses.
import test_tabs { BrowserTab, css }
import server/scenarios { wait }
import ./helpers/accounts { signed_in }
import ./helpers/examples { flat_rent, mixed, slot, spring }
import ./helpers/negotiating { Parties, bid }
import ./helpers/screens { column, company_tab, house_tab, offers_tab }
import ./main { play }
import ./people
import ./runs

with scenarios, test_tabs

// Posts the autumn run, for which Bo offers a flat rent.
fn bo_bids() -> Parties {
  house = signed_in("admin")
  run_id = house.send(Server.runs.post(slot("Autumn", "2027-10-07", "2027-10-17")))
  bo = bid(house, run_id, "bo", flat_rent)
  bo.rename_company("Bo")
  bo
}

fn accepting(tab: BrowserTab) -> Text {
  tab.click("Accept")
  question = tab.texts(css("dialog p")).join(" ")
  tab.click("Cancel")
  Text(question.cut_text(", and can't be undone.").0)
}

test "the house can tell Bo from a stranger who takes that name, and Bo sees no change" {
  play(() => {
    bo = bo_bids()
    bo_tab = company_tab(bo)
    (bo_saw, bo_got) = (bo_tab.screen(), bo.now())
    cy = bid(bo.house, bo.run_id, "cy", mixed)
    cy.rename_company("Bo")
    offers = offers_tab(bo)
    (list, talks) = (bo.house.open_tab("/negotiations"), house_tab(cy))
    for cells in [column(offers, 1).sorted(), column(list, 3).sorted()] {
      expect cells == ["Bo bo@example.com", "Bo cy@example.com"]
    }

    expect offers.texts(css(".legend li")) == ["Bo (bo@example.com)", "Bo (cy@example.com)"]
    expect offers.texts(css(".findings li")) == [
      "0–39 tickets: Bo (bo@example.com) pays the most.",
      "40 tickets: Bo (bo@example.com) and Bo (cy@example.com) tie for the most.",
      "41–60 tickets: Bo (cy@example.com) pays the most.",
    ]
    expect accepting(talks) == "This books “Autumn” for Bo (cy@example.com)"
    wait(5s)
    expect bo_tab.screen() == bo_saw and bo.now() == bo_got

    cy.rename_company("Cy")
    wait(5s)
    for cells in [column(offers, 1).sorted(), column(list, 3).sorted()] {
      expect cells == ["Bo bo@example.com", "Cy cy@example.com"]
    }

    expect offers.texts(css(".legend li")) == ["Bo", "Cy"]
    expect offers.texts(css(".findings li")) == [
      "0–39 tickets: Bo pays the most.",
      "40 tickets: Bo and Cy tie for the most.",
      "41–60 tickets: Cy pays the most.",
    ]
    expect accepting(talks) == "This books “Autumn” for Cy (cy@example.com)"
    expect bo_tab.screen() == bo_saw and bo.now() == bo_got
  })
}

test "the question before making a company part of the house has its address" {
  play(() => {
    house = bo_bids().house
    house.send(Server.people.invite("Bo", "dee@example.com", :company))
    tab = house.open_tab("/people")
    tab.click("Make dee@example.com {each("staff", "admin")}")
    expect tab.texts(css("dialog h2")) == ["Make Bo (dee@example.com) part of the house?"]
  })
}

// ## Any names

// A browser shows each of the first three in the same way.
table Choice | typed: Str        | shown: Str {
  plain      | "Bo Lee"          | "Bo Lee"
  spaced     | " Bo  Lee "       | "Bo Lee"
  marked     | "Bo\u{200e}Lee\n" | "Bo Lee"
  lookalike  | "bo lee"          | "bo lee"
  other      | "Cy"              | "Cy"
}

type Standing = offered | countered | withdrawn | disabled

data Bidder { name: Choice, standing: Standing }

fn Bidder.is_charted(self) -> Bool { @standing is :offered | :countered }

fn expect_told_apart(bidders: [Bidder]) {
  play(() => {
    house = signed_in("admin")
    run_id = house.send(Server.runs.post(spring()))
    var cells = List<Text>(), legend = List<Text>()
    for i, bidder in bidders {
      (talks, name, email) = (bid(house, run_id, "co{i}", mixed), bidder.name, "co{i}@example.com")
      talks.rename_company(name.typed)
      match bidder.standing {
        :offered => expect accepting(house_tab(talks)).ends_with("{name.shown} ({email})")
        :countered => house.send(talks.countering(flat_rent))
        :withdrawn => talks.company.send(talks.answering_offer(:withdrawn))
        :disabled => talks.disable_company()
      }

      cells.push("{name.shown} {email}")
      if not bidder.is_charted() { continue }
      is_shared = bidders.count(it => it.is_charted() and it.name.shown == name.shown) > 1
      label: Text = if is_shared { "{name.shown} ({email})" } else { name.shown }
      legend.push(if bidder.standing is :countered { "{label} (your counter)" } else { label })
    }

    tab = house.open_tab("/runs/{run_id}")
    expect column(tab, 1).sorted() == cells.sorted() and tab.texts(css(".legend li")) == legend

    // The two deals cross, so each is named in some sentence.
    if legend.size > 1 {
      for label in legend { expect tab.has_text(css(".findings"), label) }
    }

    tab.visit("/negotiations")
    expect column(tab, 3).sorted() == cells.sorted()
  })
}

test "whatever companies are called, the house is shown which is which" (bidders: [Bidder; 3]) {
  set_time_limit(5m)
  expect_told_apart(bidders)
}

test "a name is shared if it's shown in the same way, by a company that's on the chart" {
  expect_told_apart([
    Bidder { name: :plain, standing: :offered },
    Bidder { name: each(Choice.all), standing: :countered },
    Bidder { name: :plain, standing: each(Standing.withdrawn, Standing.disabled) },
  ])
}

test "the house can search its negotiations by address, and a company's own screens have none" {
  play(() => {
    bo = bo_bids()
    bid(bo.house, bo.run_id, "cy", mixed).rename_company("Bo")
    list = bo.house.open_tab("/negotiations")
    list.type(css("input[type=search]"), "cy@")
    wait(1s)
    expect column(list, 3).sorted() == ["Bo cy@example.com"]

    bo.house.send(bo.countering(mixed))
    tab = company_tab(bo)
    expect accepting(tab) == "This books “Autumn” for Bo"
    for address in [Text("/negotiations"), "/runs/{bo.run_id}/with/{bo.company_id()}"] {
      tab.visit(address)
      expect tab.has_text(css("main"), "Autumn")
    }

    expect not tab.received_text().contains("@example.com")
  })
}
