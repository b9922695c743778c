// Anyone may take any name, so the house goes by email addresses.
import test_tabs { BrowserTab, css }
import server/scenarios { wait }
import ./account { signed_in }
import ./examples { flat_rent, mixed, slot }
import ./main { play }
import ./negotiation_page { company_tab, house_tab }
import ./offers { Table, bid }
import ./people
import ./runs

with scenarios, test_tabs

// Posts the autumn run, for which Bo offers a flat rent.
fn bo_bids() -> Table {
  house = signed_in("admin")
  run_id = house.send(Server.runs.post(slot("Autumn", "2027-10-07", "2027-10-17")))
  bo = bid(house, run_id, "bo", flat_rent)
  bo.rename_company("Bo")
  bo
}

fn column(tab: BrowserTab, number: Int) -> List<Text> {
  tab.texts(css("tbody td:nth-child({number})")).sorted()
}

fn accepting(tab: BrowserTab) -> Text {
  tab.click("Accept")
  question = tab.texts(css("dialog p")).join(" ")
  tab.click("Cancel")
  Text(question.cut_text(", and can't be undone.").0)
}

test "the house can tell Bo from a stranger who takes that name, and Bo sees no change" {
  play(() => {
    bo = bo_bids()
    bo_tab = company_tab(bo)
    (bo_saw, bo_got) = (bo_tab.screen(), bo.now())
    cy = bid(bo.house, bo.run_id, "cy", mixed)
    cy.rename_company("Bo")
    offers = bo.house.open_tab("/runs/{bo.run_id}")
    (list, talks) = (bo.house.open_tab("/negotiations"), house_tab(cy))
    for cells in [column(offers, 1), column(list, 3)] {
      expect cells == ["Bo bo@example.com", "Bo cy@example.com"]
    }

    expect offers.texts(css(".legend li")) == ["Bo (bo@example.com)", "Bo (cy@example.com)"]
    expect offers.texts(css(".findings li")) == [
      "0–39 tickets: Bo (bo@example.com) pays the most.",
      "40 tickets: Bo (bo@example.com) and Bo (cy@example.com) tie for the most.",
      "41–60 tickets: Bo (cy@example.com) pays the most.",
    ]
    expect accepting(talks) == "This books “Autumn” for Bo (cy@example.com)"
    wait(5s)
    expect bo_tab.screen() == bo_saw and bo.now() == bo_got

    cy.rename_company("Cy")
    wait(5s)
    for cells in [column(offers, 1), column(list, 3)] {
      expect cells == ["Bo bo@example.com", "Cy cy@example.com"]
    }

    expect offers.texts(css(".legend li")) == ["Bo", "Cy"]
    expect offers.texts(css(".findings li")) == [
      "0–39 tickets: Bo pays the most.",
      "40 tickets: Bo and Cy tie for the most.",
      "41–60 tickets: Cy pays the most.",
    ]
    expect accepting(talks) == "This books “Autumn” for Cy (cy@example.com)"
    expect bo_tab.screen() == bo_saw and bo.now() == bo_got
  })
}

test "the question before making a company part of the house has its address" {
  play(() => {
    house = bo_bids().house
    house.send(Server.people.invite("Bo", "dee@example.com", :company))
    tab = house.open_tab("/people")
    tab.click("Make dee@example.com {each("staff", "admin")}")
    expect tab.texts(css("dialog h2")) == ["Make Bo (dee@example.com) part of the house?"]
  })
}
