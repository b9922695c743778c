// A name or a title mustn't push anything else out of view. These run in a real browser.
import calls { Seen }
import test_tabs { BrowserTab, css }
import server/scenarios { wait }
import ../share/deal { Deal }
import ../share/listing { Listing, Room, TicketPrice }
import ../share/settlement { Show }
import ./helpers/accounts { invited, rename, signed_in }
import ./helpers/examples { flat_rent, mixed, sold, spring }
import ./helpers/negotiating { Parties, bid, proposing }
import ./helpers/screens { company_tab, house_tab, totals }
import ./helpers/settling { answering_statement, paying, played, sending }
import ./main { play }
import ./runs
import ./settlements

with scenarios, test_tabs

fn cells_in_view(tab: BrowserTab, width: Int) -> Int {
  tab.bounding_boxes(css("tbody td")).count(box => box.x >= 0.0 and box.x + box.width <= F64(width))
}

test "a name of 100 W's and a title of 80 leave every column in view, for both companies" {
  set_time_limit(2m)
  play(() => {
    (house, width) = (signed_in("admin"), each(1_280, 390))
    run_id = house.send(Server.runs.post(Listing { ..spring(), title: "W".repeat(80) }))
    bid(house, run_id, "ann", flat_rent).rename_company("W".repeat(100))
    _ = bid(house, run_id, "bo", mixed)
    tab = house.open_tab(each<Text>("/runs/{run_id}", "/negotiations"))
    tab.resize(width, 800)
    expect cells_in_view(tab, width) == 12

    // The name's link still covers its whole row.
    tab.click(css("tbody tr:first-child"))
    expect tab.address().contains("/with/")
  })
}

// The widths of window at which something on the screen spills, or has to be scrolled to sideways.
fn too_narrow(tab: BrowserTab) -> List<Int> {
  [1_280, 1_024, 800, 769, 768, 700, 390].filter(width => {
    tab.resize(width, 800)
    tab.overflows_horizontally(
      css("html, main, main :has(> table), td, .list li, .card, dialog, dialog p, .totals dd")
    )
  })
}

// This repeats a text up to exactly this many characters.
fn filled(text: Str, count: Size) -> Text { text.repeat(count / text.char_count()) }

test "every screen and question fits its window, with the longest names and the largest figures" {
  set_time_limit(5m)
  play(() => {
    // The last is Unicode's widest character.
    text = each("W", "WWWWWWWWWWWWWWWWWWW ", "W\u{a0}", "劇", "\u{fdfd}")
    room = Room { seats: 500, ticket_price: 999.99 }
    listing = Listing { ..spring(), title: filled(text, 80), room }
    deal = Deal { rent: 99_999.99, percent: 99.99, minimum: 99_999.99 }
    (house, mailbox) = (signed_in("admin"), "w".repeat(64))
    ann = bid(house, house.send(Server.runs.post(listing)), mailbox, deal)
    ann.rename_company(filled(text, 100))
    house.send(bid(house, ann.run_id, "bo", mixed).countering(deal))
    booked = Parties { ..ann, run_id: house.send(Server.runs.post(listing)) }
    ann.company.send(proposing(ann.company, booked.run_id, deal))
    _ = bid(house, booked.run_id, "cy", deal)
    house.send(booked.answering_offer(:accepted))
    wait(45m)

    (run, talks) = ("/runs/{ann.run_id}", "/runs/{ann.run_id}/with/{ann.company_id()}")
    var spills = Map<Text, List<Int>>()
    (office, company) = (house.open_tab("/"), ann.company.open_tab("/"))
    for (reader, tab) in [("house", office), ("company", company)] {
      for address in ["/", "/negotiations", "/account", run, talks, "/runs/{booked.run_id}"] {
        tab.visit(address)
        spills["{address} for the {reader}"] = too_narrow(tab)
      }
    }

    office.visit("/people")
    spills["/people"] = too_narrow(office)
    for (address, button) in [
      (run, Text("Take down")),
      (talks, "Accept"),
      ("/people", "Make {mailbox}@example.com staff"),
    ] {
      office.visit(address)
      office.click(button)
      spills[button] = too_narrow(office)
    }

    spills.retain((_, widths) => not widths.is_empty())
    expect spills == Map()
  })
}

test "the largest settlement fits its window, with the longest name and note" {
  set_time_limit(5m)
  play(() => {
    // The second has smaller figures, but they're longer.
    (ticket_price, expected) = each<(TicketPrice, List<Text>)>(
      (1_000, ["$45,661,500", "$136,838,500", "$182,500,000"]),
      (999.99, ["$45,661,043.75", "$136,837,131.25", "$182,498,175"]),
    )
    room = Room { seats: 500, ticket_price }
    ann = played(listing: Listing { ..spring(), performances: 365, room }).0
    ann.rename_company("W".repeat(100))
    for number in 1..=365 {
      ann.house.send(
        Server.settlements.record_show(ann.run_id, Seen.of(Show { number }), sold(500))
      )
    }

    ann.house.send(paying(ann, :company, 999_999.99))
    ann.house.send(sending(ann))
    (house, company) = (house_tab(ann), company_tab(ann))
    for tab in [house, company] {
      expect totals(tab) == expected
      expect too_narrow(tab).is_empty()
      for width in [1_280, 390] {
        tab.resize(width, 800)
        for box in tab.bounding_boxes(css(".settlement :is(td, dd, .debt)")) {
          expect box.x >= 0.0 and box.x + box.width <= F64(width)
        }
      }
    }

    for (tab, button) in [(company, "Confirm"), (company, "Dispute"), (house, "Correct show 1")] {
      tab.click(button)
      expect too_narrow(tab).is_empty()
      tab.press("escape")
    }

    ann.company.send(answering_statement(ann, :disputed("W".repeat(1_000))))
    wait(5s)
    expect house.count(css(".settlement blockquote")) == 2 and too_narrow(house).is_empty()
  })
}

test "two companies with one long name, and the longest addresses, fit wherever they're told apart" {
  set_time_limit(5m)
  play(() => {
    (house, name) = (signed_in("admin"), "W".repeat(100))
    run_id = house.send(Server.runs.post(spring()))
    (first, second) = ("w".repeat(64), "m".repeat(64))
    bid(house, run_id, first, flat_rent).rename_company(name)
    namesake = bid(house, run_id, second, mixed)
    namesake.rename_company(name)

    tab = house.open_tab("/runs/{run_id}")
    expect tab.texts(css(".legend li")) == [first, second].map(it => "{name} ({it}@example.com)")
    for address in [Text("/runs/{run_id}"), "/negotiations"] {
      tab.visit(address)
      expect tab.has_text(css("tbody"), "{second}@example.com") and too_narrow(tab).is_empty()
      for width in [1_280, 390] {
        tab.resize(width, 800)
        expect cells_in_view(tab, width) == 12
      }
    }

    tab.visit("/runs/{run_id}/with/{namesake.company_id()}")
    tab.click("Accept")
    expect tab.has_text(css("dialog"), "{second}@example.com") and too_narrow(tab).is_empty()
  })
}

test "an author's longest name and address fit in both of the house's histories" {
  set_time_limit(2m)
  play(() => {
    (house, mailbox) = (signed_in("admin"), "w".repeat(64))
    (ann, clerk) =
      (bid(house, house.send(Server.runs.post(spring())), "ann", mixed), invited(mailbox, :staff).0)
    rename(clerk, "W".repeat(100))
    clerk.send(ann.countering(flat_rent))
    ann.company.send(ann.answering_offer(:accepted))
    clerk.send(paying(ann, :company, 999_999.99))
    tab = house_tab(ann)
    for history in [".history", ".entries"] {
      expect tab.has_text(css(history), "{mailbox}@example.com")
    }

    expect too_narrow(tab).is_empty()
  })
}
