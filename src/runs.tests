import calls { Edit, Seen }
import test_tabs { css }
import time
import server/scenarios { anonymous, wait }
import ./helpers/accounts { joined, signed_in }
import ./helpers/examples { slot, spring }
import ./main { play, play_in }

with scenarios

test "only the house posts a run, and only someone who is signed in sees it" {
  play(() => {
    (house, ann) = (signed_in("admin"), joined("ann"))
    expect ann.send(Server.runs.post(spring())) fails e and e.kind is :forbidden
    id = house.send(Server.runs.post(spring()))
    expect ann.send(Server.runs.board()) == [Run { id, listing: spring(), status: :open }]
    expect anonymous().send(Server.runs.board()) fails e and e.kind is :signed_out
  })
}

test "a run can open today, but not yesterday, and can't close before it opens" {
  play(() => {
    house = signed_in("admin")
    _ = house.send(Server.runs.post(slot("Tonight", "2027-03-01", "2027-03-01")))
    expect house.send(Server.runs.post(slot("Late", "2027-02-28", "2027-03-05"))) fails e
      and e.message == "That day has passed."
    expect house.send(Server.runs.post(slot("Backward", "2027-04-02", "2027-04-01"))) fails e
      and e.message == "A run can't close before it opens."
  })
}

test "a run is open until its opening day ends where the theater is" {
  play_in("EST5", () => {
    house = signed_in("admin")
    _ = house.send(Server.runs.post(slot("Tonight", "2027-03-01", "2027-03-07")))
    wait(19h + 50m)  // It's 23:50 at the theater, and already March 2 in UTC.
    expect house.send(Server.runs.board())[0].status is :open
    wait(15m)
    expect house.send(Server.runs.board())[0].status is :expired
  })
}

test "an opening day on which the clocks go forward still ends at midnight" {
  play_in("EST5EDT,M3.2.0,M11.1.0", () => {
    house = signed_in("admin")
    _ = house.send(Server.runs.post(slot("Short day", "2027-03-14", "2027-03-21")))
    midnight = time.parse("2027-03-15T00:00:00-04:00") else panic("that's a time")
    wait(midnight - Clock.now() - 1s)
    expect house.send(Server.runs.board())[0].status is :open
    wait(1s)
    expect house.send(Server.runs.board())[0].status is :expired
  })
}

test "a run can open centuries from now, but not on the calendar's last day" {
  play(() => {
    house = signed_in("admin")
    id = house.send(Server.runs.post(slot("Far", each("2400-02-29", "9999-12-30"), "9999-12-31")))
    expect house.send(Server.runs.one(id)).status is :open
    expect house.send(Server.runs.post(slot("Last", "9999-12-31", "9999-12-31"))) fails e
      and e.message == "That's too far ahead."
  })
}

test "the board lists runs in the order that they open, with their figures" with test_tabs {
  play(() => {
    (house, tab) = (signed_in("admin"), joined("ann").open_tab("/"))
    expect tab.is_visible("No runs are open right now.")
    _ = house.send(Server.runs.post(slot("Winter slot", "2027-12-30", "2028-01-09")))
    _ = house.send(Server.runs.post(spring()))
    _ = house.send(Server.runs.post(slot("One night", "2027-06-01", "2027-06-01")))
    tab.reload()
    expect tab.texts(css(".run-card h3")) == ["Spring slot", "One night", "Winter slot"]
    expect tab.texts(css(".run-card .dates"))
      == ["Apr 8 – Apr 18, 2027", "Jun 1, 2027", "Dec 30, 2027 – Jan 9, 2028"]
    expect tab.texts(css(".run-card:first-child dt")) == ["Shows", "Seats", "Ticket", "Full room"]
    expect tab.texts(css(".run-card:first-child dd")) == ["8", "60", "$20", "$1,200"]
  })
}

test "only the house edits a run or takes it down, and taking it down is final" {
  play(() => {
    (house, ann) = (signed_in("admin"), joined("ann"))
    id = house.send(Server.runs.post(spring()))
    renaming = Server.runs.update(id, Edit.of(spring(), Listing { ..spring(), title: "April" }))
    taking_down = Server.runs.take_down(Seen.of(house.send(Server.runs.one(id))))
    expect ann.send(renaming) fails e and e.kind is :forbidden
    expect ann.send(taking_down) fails e and e.kind is :forbidden

    house.send(taking_down)
    expect ann.send(Server.runs.one(id)).status is :taken_down
    expect house.send(renaming) fails e and e.message == "The house has taken this run down."
  })
}

test "moving a run's opening day moves its deadline, and a stale screen can't undo that" {
  play(() => {
    (house, tonight) = (signed_in("admin"), slot("Tonight", "2027-03-01", "2027-03-01"))
    id = house.send(Server.runs.post(tonight))
    as_it_was = house.send(Server.runs.one(id))
    _ = house.send(Server.runs.update(id, Edit.of(tonight, spring())))
    wait(24h)
    expect house.send(Server.runs.one(id)).status is :open

    stale_edit = Edit.of(tonight, slot("May", "2027-05-01", "2027-05-02"))
    expect house.send(Server.runs.update(id, stale_edit)) fails e and e.code == "changed_elsewhere"
    expect house.send(Server.runs.take_down(Seen.of(as_it_was))) fails e
      and e.code == "changed_elsewhere"
  })
}

test "the house posts a run, is told of its mistakes, and edits it" with test_tabs {
  play(() => {
    tab = signed_in("admin").open_tab("/")
    tab.click("Post a run")
    tab.type("Title", "May nights")
    tab.type("Opens", "2027-05-06")
    tab.type("Closes", "2027-05-01")
    tab.type("Performances", "6")
    tab.type("Seats", "0")
    tab.type("Ticket price", "17.50")
    tab.click("Post to the board")
    expect tab.is_visible("Enter from 1 to 500 seats.")
    tab.type("Seats", "45")
    tab.click("Post to the board")
    expect tab.is_visible("A run can't close before it opens.")
    tab.type("Closes", "2027-05-16")
    tab.click("Post to the board")
    expect tab.texts(css(".facts dd")) == ["6", "45", "$17.50", "$787.50"]

    tab.click("Edit")
    tab.type("Seats", "50")
    tab.click("Save")
    expect tab.texts(css(".facts dd")) == ["6", "50", "$17.50", "$875"]
  })
}

test "the house takes a run down, and posts a copy" with test_tabs {
  play(() => {
    house = signed_in("admin")
    tab = house.open_tab("/runs/{house.send(Server.runs.post(spring()))}")
    tab.click("Take down")
    tab.click("Take it down")
    expect tab.is_visible("Taken down") and not tab.is_visible("Edit")

    tab.click("Post a copy")
    tab.type("Title", "Second try")
    tab.click("Post to the board")
    expect tab.texts(css(".facts dd")) == ["8", "60", "$20", "$1,200"]
    tab.click("Board")
    expect tab.texts(css("[aria-label='Open runs'] h3")) == ["Second try"]
    expect tab.texts(css("[aria-label='No longer open'] h3")) == ["Spring slot"]
  })
}

test "a company isn't offered the house's tools" with test_tabs {
  play(() => {
    _ = signed_in("admin").send(Server.runs.post(spring()))
    tab = joined("ann").open_tab("/")
    expect not tab.is_visible("Post a run")
    tab.click("Spring slot")
    expect tab.is_visible("Thursday to Sunday.") and not tab.is_visible("Take down")
    tab.visit("/new-run")
    expect tab.is_visible("Only the house can post or edit a run.")
  })
}
