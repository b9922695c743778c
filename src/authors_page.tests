// Anyone may take a colleague's name, so the house is shown each author's email address.
import test_tabs { BrowserTab, css }
import server/scenarios { kill, start, wait }
import ./helpers/accounts { invited, rename, signed_in }
import ./helpers/examples { door_split, flat_rent, sold, tonight }
import ./helpers/negotiating { autumn_for, bid, proposing }
import ./helpers/screens { column, company_tab, house_tab }
import ./helpers/settling { answering_statement, paying, played, recording, sending }
import ./main { play }
import ./people
import ./runs
import ./settlements

with scenarios, test_tabs

// These two have the newest first.
fn entry_authors(tab: BrowserTab) -> List<Text> { column(tab, 2, within: ".entries") }

fn offer_authors(tab: BrowserTab) -> List<Text> {
  tab.texts(css(".history small")).map(line => Text(line.cut(',').0))
}

test "the house sees which Admin voided a payment and countered, whatever has become of Sam" {
  play(() => {
    (spring, (sam, sam_id)) = (played().0, invited("sam", :staff))
    autumn = autumn_for(spring)
    autumn.company.send(proposing(autumn.company, autumn.run_id, flat_rent))
    spring.house.send(paying(spring, :house, 2_750))
    sam.send(Server.settlements.void_payment(spring.run_id, 1))
    sam.send(autumn.countering(door_split))
    rename(sam, "Admin")
    match each("stays", "disabled", "company") {
      "disabled" => spring.house.send(Server.people.set_disabled(sam_id, true))
      "company" => spring.house.send(Server.people.set_role(sam_id, :company))
      else => {}
    }

    kill()
    start([])
    expect entry_authors(house_tab(spring)) == ["Admin sam@example.com", "Admin admin@example.com"]
    expect offer_authors(house_tab(autumn)) == ["Admin (sam@example.com)", "ann (ann@example.com)"]

    tab = company_tab(spring)
    expect entry_authors(tab) == ["Admin", "Admin"]
    tab.visit("/runs/{autumn.run_id}")
    expect offer_authors(tab) == ["Admin", "ann"]
    wait(5s)
    expect tab.received_text().contains("Admin")
      and not tab.received_text().contains("@example.com")
  })
}

// ## Any history

type Clerk = admin | sam
type Author = admin | sam | ann
type Authors = List<Author> where it.size <= 4

// What the two sides should read, newest first, once each person has taken the name in `names`.
fn expect_authors(read_by_house: [Text], read_by_ann: [Text], authors: [Author], names: [Author]) {
  shown = authors.reversed().map(author => (Text(names[Int(author)].name), author.name))
  expect read_by_ann == shown.map(it => it.0)
  expect read_by_house.map(text => text.replace("(", "").replace(")", ""))
    == shown.map(it => "{it.0} {it.1}@example.com")
}

test "whoever does what, and whatever they're called, only the house sees each one's address" (
  counters: Authors,
  clerks: [Clerk; 4],
  names: [Author; 3],
) {
  set_time_limit(5m)
  play(() => {
    house = signed_in("admin")
    ann = bid(house, house.send(Server.runs.post(tonight())), "ann", flat_rent)
    everyone = [copy house, invited("sam", :staff).0, copy ann.company]
    for i, author in counters {
      everyone[Int(author)].send(ann.countering(if i % 2 == 0 { door_split } else { flat_rent }))
    }

    offered: List<Author> = [Author.ann] + counters
    ann.client(if offered.last() == some(:ann) { :house } else { :company })
      .send(ann.answering_offer(:accepted))

    // One entry of each kind.
    everyone[Int(clerks[0])].send(recording(ann, 1, sold(40)))
    everyone[Int(clerks[1])].send(paying(ann, :house, 100))
    everyone[Int(clerks[2])].send(Server.settlements.void_payment(ann.run_id, 1))
    everyone[Int(clerks[3])].send(sending(ann))
    ann.company.send(answering_statement(ann, :confirmed))
    entered = clerks.map(clerk => Author.all[Int(clerk)]) + [Author.ann]

    for i, person in everyone { rename(person, names[i].name) }
    (office, company) = (house_tab(ann), company_tab(ann))
    expect_authors(offer_authors(office), offer_authors(company), offered, names)
    expect_authors(entry_authors(office), entry_authors(company), entered, names)

    // A company can open the house's address for its negotiation too.
    company.visit("/runs/{ann.run_id}/with/{ann.company_id()}")
    expect_authors(entry_authors(office), entry_authors(company), entered, names)
    expect not company.received_text().contains("@example.com")
  })
}
