// A browser draws a right-to-left word together with the numbers beside it, and in reverse order,
// unless the word is isolated: between U+2068 and U+2069, it's drawn as one piece, in its place.
import test_tabs { BrowserTab, css, role }
import unicode
import server/scenarios { wait }
import ../share/deal { Deal }
import ../share/listing { Listing }
import ../share/plain
import ./helpers/accounts { rename, signed_in }
import ./helpers/examples { flat_rent, mixed, sold, tonight }
import ./helpers/negotiating { Parties, bid, proposing }
import ./helpers/screens { debt, house_tab, one_piece }
import ./helpers/settling { booked, recording }
import ./main { play }
import ./runs

with scenarios, test_tabs

test "what the house owes is drawn after the company's whole name, in any script" {
  play(() => {
    ann = booked(listing: tonight(), deal: Deal { rent: 250, percent: 0, minimum: 0 }).0
    ann.house.send(recording(ann, 1, sold(50)))
    tab = house_tab(ann)
    for name in ["תיאטרון 54", "مسرح الورشة"] {
      ann.rename_company(name)
      wait(5s)
      expect debt(tab) == "The house owes {one_piece(name)} $750."
    }

    ann.rename_company("Ann")
    wait(5s)
    expect debt(tab) == "The house owes Ann $750."
  })
}

// ## Every screen

fn can_turn_text(c: Char) -> Bool {
  c.is_unsafe_to_print() or unicode.script(c) is :hebrew | :arabic
}

// How many characters of a text could move what's around them. An isolate doesn't hold if it has
// a direction mark in it, since that may end it early.
fn loose_characters(text: Str) -> Int {
  var count = 0
  for i, part in text.split_text("\u{2068}").list() {
    (inside, after) = part.cut_text("\u{2069}")
    is_isolated = i > 0 and after is not none and plain.one_line(inside) == inside
    if i > 0 and not is_isolated { count += 1 }
    for c in (if is_isolated { after else "" } else { part }).chars {
      if can_turn_text(c) { count += 1 }
    }
  }

  count
}

// Each of these is a box of its own, so a name or a title that's all of one has nothing to move.
const boxes = "h1, .run-card h3, .standing small, td .name, .me > *, .avatar"

// Adds a line for each part of the screen that has a name or a title loose in it.
fn check(tab: BrowserTab, own_texts: [Text], edit faults: List<Text>) {
  alone = tab.texts(css(boxes)).filter(text => own_texts.has(text) or text.char_count() <= 2)
  body = tab.texts(css("body")).join("")
  if loose_characters(body) != alone.sum(loose_characters) { faults.push(body) }
  if not own_texts.has(tab.title()) and loose_characters(tab.title()) > 0 {
    faults.push(tab.title())
  }
}

test "no name or title is loose among other words, on any screen or in any question" {
  set_time_limit(5m)
  play(() => {
    typed = each<Text>("תיאטרון 54", "مسرح الورشة", "Ann\u{2069}\u{202e}תיאטרון")
    own_texts = [copy typed, plain.one_line(typed)]
    (house, listing) = (signed_in("admin"), Listing { ..tonight(), title: typed })
    first = bid(house, house.send(Server.runs.post(listing)), "ann", flat_rent)
    namesake = bid(house, first.run_id, "bo", mixed)
    for person in [copy house, copy first.company, copy namesake.company] { rename(person, typed) }

    // Each of Ann's negotiations is left at another stage.
    var all = [copy first] + List.filled_by(6, _ => {
      talks = Parties { ..first, run_id: house.send(Server.runs.post(listing)) }
      talks.company.send(proposing(talks.company, talks.run_id, flat_rent))
      talks
    })

    all[1].send_offers(:house, 50)
    all[2].send_offers(:house, 50)
    all[2].company.send(all[2].answering_offer(:declined))
    all[3].company.send(all[3].answering_offer(:withdrawn))
    all[4].send_offers(:house, 1)
    for (talks, tickets) in [(all[5], 0), (all[6], 60)] {
      house.send(talks.answering_offer(:accepted))
      house.send(recording(talks, 1, sold(tickets)))
    }

    var faults = List<Text>()
    (office, company) = (house.open_tab("/"), first.company.open_tab("/"))
    addresses = all.flat_map(talks => {
      [Text("/runs/{talks.run_id}"), "/runs/{talks.run_id}/with/{talks.company_id()}"]
    })

    for tab in [office, company] {
      for address in addresses + ["/", "/negotiations", "/account", "/people"] {
        tab.visit(address)
        check(tab, own_texts, edit faults)
        for button in ["Accept", "Decline", "Withdraw", "Take down", "Make bo@example.com staff"] {
          if tab.count(role(:button, button)) == 0 { continue }
          tab.click(button)
          check(tab, own_texts, edit faults)
          tab.click("Cancel")
        }
      }
    }

    expect faults == []
  })
}
