// The house's comparison of every company's offer for one run.
import test_tabs { BrowserTab, css }
import server/scenarios
import ../share/deal { Deal }
import ./helpers/accounts { signed_in }
import ./helpers/examples { door_split, mixed, spring }
import ./helpers/negotiating { bid, first_offer }
import ./helpers/screens { offers_tab, points }
import ./main { play }
import ./runs

with scenarios, test_tabs

test "the house sees each company's offer for this run, and which pays most at each size" {
  play(() => {
    ann = first_offer()
    bo = bid(ann.house, ann.run_id, "bo", mixed)
    ann.house.send(bo.countering(door_split))
    cy = bid(ann.house, ann.run_id, "cy", Deal { rent: 900, percent: 0, minimum: 0 })
    cy.company.send(cy.answering_offer(:withdrawn))
    _ = bid(ann.house, ann.house.send(Server.runs.post(spring())), "elsewhere", mixed)

    tab = offers_tab(ann)
    tab.type("Tickets sold", "12")
    expect tab.texts(css("thead th"))
      == ["Company", "Status", "House gets", "Empty room", "At 12 tickets", "Full room"]
    expect tab.texts(css("tbody td")) == [
      "ann ann@example.com", "Your turn", "$300 rent", "$300", "$300", "$300",
      "bo bo@example.com", "Awaiting their reply", "50% of the door", "$0", "$120", "$600",
      "cy cy@example.com", "Offer withdrawn", "$900 rent", "$900", "$900", "$900",
    ]

    // Cy's would pay the most, but it's off the table.
    expect tab.texts(css(".findings li")) == [
      "0–29 tickets: ann pays the most.",
      "30 tickets: ann and bo (your counter) tie for the most.",
      "31–60 tickets: bo (your counter) pays the most.",
    ]
    expect points(tab, "ann", [0, 60]) == ["0.00,50.00", "100.00,50.00"]
    expect points(tab, "bo (your counter)", [0, 60]) == ["0.00,100.00", "100.00,0.00"]
    expect not tab.is_visible("Edit")

    // A company has one color, in the table and on the chart.
    expect tab.texts(css(".swatch.tone-3")) == ["bo"]
    expect tab.attribute(css("polyline.tone-3"), "data-line") == some("bo (your counter)")

    tab.click("ann")
    expect tab.is_visible("ann sent you these terms.")
  })
}

test "once a run is booked, only the agreed deal is charted" {
  play(() => {
    ann = first_offer()
    ann.house.send(bid(ann.house, ann.run_id, "bo", mixed).answering_offer(:accepted))
    tab = offers_tab(ann)
    expect tab.texts(css(".legend li")) == ["bo"]
    expect tab.texts(css("tbody .badge")) == ["Agreed", "Went to another company"]
    expect points(tab, "bo", [0, 60]) == ["0.00,37.50", "100.00,0.00"]
  })
}

// Has seven companies bid, and then all but these withdraw.
fn seven_bids(staying: [Int]) -> BrowserTab {
  house = signed_in("admin")
  run_id = house.send(Server.runs.post(spring()))
  for number in 1..=7 {
    talks = bid(house, run_id, "co{number}", mixed)
    if not staying.has(number) { talks.company.send(talks.answering_offer(:withdrawn)) }
  }

  house.open_tab("/runs/{run_id}")
}

fn color_of(tab: BrowserTab, number: Int) -> Text {
  classes = tab.attribute(css(".legend li", text: "co{number}"), "class") else panic("no legend")
  Text(classes.words().list().first_where(it => it.starts_with("tone-")) else panic("no color"))
}

test "the first company's line isn't the same color as the seventh's" {
  play(() => {
    tab = seven_bids([1, 7])
    expect color_of(tab, 1) != color_of(tab, 7)
  })
}

// There are six colors. Each company takes a turn at withdrawing, so every pair is charted
// together.
test "each charted company has a color of its own, which is also its color in the table" {
  set_time_limit(2m)
  play(() => {
    leaver = each(1..=7)
    staying = [1, 2, 3, 4, 5, 6, 7].filter(number => number != leaver)
    tab = seven_bids(staying)
    for number in staying {
      color = color_of(tab, number)
      for part in [".legend li", ".swatch"] {
        expect tab.texts(css("{part}.{color}")) == ["co{number}"]
      }

      expect tab.attribute(css("polyline.{color}"), "data-line") == some("co{number}")
    }
  })
}
