// A browser draws a right-to-left word together with the numbers beside it, and in reverse order,
// unless the word is isolated: between U+2068 and U+2069, it's drawn as one piece, in its place.
import test_tabs
import server/scenarios { wait }
import ../share/deal { Deal }
import ./examples { sold, tonight }
import ./main { play }
import ./negotiation_page { house_tab }
import ./settlement_page { debt }
import ./settlements { booked, recording }

with scenarios, test_tabs

pub fn one_piece(text: Str) -> Text { "\u{2068}{text}\u{2069}" }

test "what the house owes is drawn after the company's whole name, in any script" {
  play(() => {
    ann = booked(listing: tonight(), deal: Deal { rent: 250, percent: 0, minimum: 0 }).0
    ann.house.send(recording(ann, 1, sold(50)))
    tab = house_tab(ann)
    for name in ["תיאטרון 54", "مسرح الورشة"] {
      ann.rename_company(name)
      wait(5s)
      expect debt(tab) == "The house owes {one_piece(name)} $750."
    }

    ann.rename_company("Ann")
    wait(5s)
    expect debt(tab) == "The house owes Ann $750."
  })
}
