// What the board and the list of negotiations tell each person.
import test_tabs { css }
import server/scenarios { TestClient, wait }
import ./helpers/examples { door_split, flat_rent, mixed, slot }
import ./helpers/negotiating { Parties, bid, first_offer, proposing }
import ./helpers/screens { column }
import ./main { play }
import ./runs

with scenarios, test_tabs

// In spring, Ann has the house's counter, Bo is waiting and Cy has withdrawn. Ann has booked the
// summer. Returns the house and Ann.
fn season() -> (TestClient, TestClient) {
  ann = first_offer()
  house = copy ann.house
  cy = bid(house, ann.run_id, "cy", flat_rent)
  cy.company.send(cy.answering_offer(:withdrawn))
  wait(1h)
  _ = bid(house, ann.run_id, "bo", mixed)
  wait(1h)
  summer = Parties {
    ..ann,
    run_id: house.send(Server.runs.post(slot("Summer", "2027-07-01", "2027-07-04"))),
  }

  ann.company.send(proposing(ann.company, summer.run_id, flat_rent))
  house.send(summer.answering_offer(:accepted))
  wait(1h)
  house.send(ann.countering(door_split))
  (house, ann.company)
}

test "the house's board has the offers that it owes an answer, and each run's interest" {
  play(() => {
    tab = season().0.open_tab("/")
    expect tab.texts(css("nav .badge")) == ["1"]
    expect tab.texts(css(".waiting small"))
      == ["House gets $100 rent + 25% of the door, at least $250"]
    expect tab.texts(css(".standing > *"))
      == ["Open for offers", "2 offers on the table", "Booked", "ann"]
    expect tab.texts(css(".waiting time")) == ["2 hours ago"]
    tab.click("bo, for Spring slot")
    expect tab.is_visible("bo sent you these terms.")
  })
}

test "a company's board has only its own news" {
  play(() => {
    tab = season().1.open_tab("/")
    expect tab.texts(css(".standing > *")) == ["Your turn", "Agreed"]
    tab.click("The house, for Spring slot")
    expect tab.is_visible("The house sent you these terms.")
    tab.click("Negotiations 1")
    expect tab.texts(css("tbody td")) == [
      "Spring slot", "Apr 8, 2027", "Your turn", "50% of the door", "now",
      "Summer", "Jul 1, 2027", "Agreed", "$300 rent", "1 hour ago",
    ]
    tab.click("Summer")
    expect tab.is_visible("The house accepted offer 1. The run is booked for ann.")
  })
}

test "the house's list has every negotiation, with the latest move first" {
  play(() => {
    tab = season().0.open_tab("/negotiations")
    expect column(tab, 3) == ["ann", "ann", "bo", "cy"].map(name => "{name} {name}@example.com")
    expect tab.texts(css("tbody .badge"))
      == ["Awaiting their reply", "Agreed", "Your turn", "Offer withdrawn"]
    tab.click(css("tbody tr:nth-child(3) a"))
    expect tab.is_visible("bo sent you these terms.")
  })
}
