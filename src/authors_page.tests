// Anyone may take a colleague's name, so the house is shown each author's email address.
import calls { Edit }
import test_tabs { BrowserTab, css }
import server/scenarios { TestClient, kill, start, wait }
import ./examples { door_split, flat_rent }
import ./main { play }
import ./negotiation_page { company_tab, house_tab }
import ./offers { proposing }
import ./people { invited }
import ./settlements { paying, played }
import ./start_page { autumn_for }
import ./state
import ./account

with scenarios, test_tabs

fn rename(person: TestClient, name: state.UserName) {
  _ = person.send(Server.account.rename(Edit.of(person.send(Server.account.my_name()), name)))
}

// These two have the newest first.
fn entry_authors(tab: BrowserTab) -> List<Text> { tab.texts(css(".entries tbody td:nth-child(2)")) }

fn offer_authors(tab: BrowserTab) -> List<Text> {
  tab.texts(css(".history small")).map(line => Text(line.cut(',').0))
}

test "the house sees which Admin voided a payment and countered, whatever has become of Sam" {
  play(() => {
    (spring, (sam, sam_id)) = (played().0, invited("sam", :staff))
    autumn = autumn_for(spring)
    autumn.company.send(proposing(autumn.company, autumn.run_id, flat_rent))
    spring.house.send(paying(spring, :house, 2_750))
    sam.send(Server.settlements.void_payment(spring.run_id, 1))
    sam.send(autumn.countering(door_split))
    rename(sam, "Admin")
    match each("stays", "disabled", "company") {
      "disabled" => spring.house.send(Server.people.set_disabled(sam_id, true))
      "company" => spring.house.send(Server.people.set_role(sam_id, :company))
      else => {}
    }

    kill()
    start([])
    expect entry_authors(house_tab(spring)) == ["Admin sam@example.com", "Admin admin@example.com"]
    expect offer_authors(house_tab(autumn)) == ["Admin (sam@example.com)", "ann (ann@example.com)"]

    tab = company_tab(spring)
    expect entry_authors(tab) == ["Admin", "Admin"]
    tab.visit("/runs/{autumn.run_id}")
    expect offer_authors(tab) == ["Admin", "ann"]
    wait(5s)
    expect tab.received_text().contains("Admin")
      and not tab.received_text().contains("@example.com")
  })
}
