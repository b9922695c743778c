// One side's words are put in the sentences that the other side reads.
import test_tabs { css }
import unicode
import server/scenarios { checkpoint, last_as_reply, wait }
import ../share/listing { Listing }
import ./helpers/accounts { signed_in }
import ./helpers/examples { flat_rent, mixed, spring }
import ./helpers/negotiating { bid }
import ./helpers/screens { house_tab, one_piece }
import ./main { play }
import ./negotiations
import ./people
import ./runs

with scenarios, test_tabs

// Every character that Unicode says is a control, ends a line, or changes the direction of text.
fn disruptive() -> List<Text> {
  var all = List<Text>()
  for property in ["Cc", "Zl", "Zp", "Bidi_Control"] {
    for range in (unicode.property_ranges(property) else panic("Unicode has that")).chunks(2) {
      for code in range[0]..=range[1] { all.push("{Char(u32(code))}") }
    }
  }

  all
}

// Checks that a company's name and a run's title are each read as `shown`.
fn expect_shown(typed: Text, shown: Text) {
  house = signed_in("admin")
  ann = bid(house, house.send(Server.runs.post(Listing { ..spring(), title: typed })), "ann", mixed)
  ann.rename_company(typed)
  ann.company.send(ann.answering_offer(:withdrawn))
  wait(1h)  // Any sooner, and the next offer wouldn't be mailed.
  since = checkpoint()
  ann.company.send(ann.countering(flat_rent))
  wait(10s)

  mail = last_as_reply(since.outgoing_calls("MAIL admin@example.com")).body
  expect mail.starts_with("{shown} has sent you an offer for “{shown}”.\n\nhttps://app.example/")
  expect house.send(Server.negotiations.list()).map(it => it.company) == [shown]
  expect ann.for_house().offers.map(it => it.author) == [shown, shown]
  expect house.send(Server.people.list()).map(it => it.name) == ["Admin", shown]

  (tab, piece) =
    (house_tab(ann), if shown.bytes.is_ascii() { copy shown } else { one_piece(shown) })
  tab.click("Accept")
  expect tab.has_text(
    css("dialog"),
    "This books “{piece}” for {piece} (ann@example.com), and can't be undone.",
  )
}

test "no name or title can break the line that it's in, or turn the rest of it around" {
  play(() => {
    all = disruptive()
    half = each(all[..40].join(""), all[40..].join(""))  // They don't all fit in one title.
    expect_shown("Ann{half}Lee", "Ann Lee")
  })
}

// A browser writes all that follows U+202E backwards, so $19 would look like 91$.
test "nor can one that ends in a direction mark reverse the terms that are being accepted" {
  play(() => expect_shown("Ann\u{202e}", "Ann"))
}

test "a name or a title in any script is shown as it was typed" {
  play(() => {
    name =
      each<Text>("Théâtre d'Été & Co. <b>", "תיאטרון החאן", "می\u{200c}خواهم", "劇団 👩\u{200d}🎤")
    expect_shown(name, name)
  })
}
