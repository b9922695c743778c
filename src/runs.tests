import test_tabs { css }
import server/scenarios { anonymous, wait }
import ./account { joined, signed_in }
import ./examples { slot, spring }
import ./main { play, play_in }

with scenarios

test "only the house posts a run, and only someone who is signed in sees it" {
  play(() => {
    (house, ann) = (signed_in("admin"), joined("ann"))
    expect ann.send(Server.runs.post(spring())) fails e and e.kind is :forbidden
    id = house.send(Server.runs.post(spring()))
    expect ann.send(Server.runs.board()) == [Run { id, listing: spring(), status: :open }]
    expect anonymous().send(Server.runs.board()) fails e and e.kind is :signed_out
  })
}

test "a run can open today, but not yesterday, and can't close before it opens" {
  play(() => {
    house = signed_in("admin")
    _ = house.send(Server.runs.post(slot("Tonight", "2027-03-01", "2027-03-01")))
    expect house.send(Server.runs.post(slot("Late", "2027-02-28", "2027-03-05"))) fails e
      and e.message == "That day has passed."
    expect house.send(Server.runs.post(slot("Backward", "2027-04-02", "2027-04-01"))) fails e
      and e.message == "A run can't close before it opens."
  })
}

test "a run is open until its opening day ends where the theater is" {
  play_in("EST5", () => {
    house = signed_in("admin")
    _ = house.send(Server.runs.post(slot("Tonight", "2027-03-01", "2027-03-07")))
    wait(19h + 50m)  // It's 23:50 at the theater, and already March 2 in UTC.
    expect house.send(Server.runs.board())[0].status is :open
    wait(15m)
    expect house.send(Server.runs.board())[0].status is :expired
  })
}

test "the board lists runs in the order that they open, with their figures" with test_tabs {
  play(() => {
    (house, tab) = (signed_in("admin"), joined("ann").open_tab("/"))
    expect tab.is_visible("No runs are open right now.")
    _ = house.send(Server.runs.post(slot("Winter slot", "2027-12-30", "2028-01-09")))
    _ = house.send(Server.runs.post(spring()))
    tab.reload()
    expect tab.texts(css(".run-card h3")) == ["Spring slot", "Winter slot"]
    expect tab.texts(css(".run-card .dates"))
      == ["Apr 8 – Apr 18, 2027", "Dec 30, 2027 – Jan 9, 2028"]
    expect tab.texts(css(".run-card:first-child dd")) == ["8", "60", "$20", "$1,200"]
  })
}
