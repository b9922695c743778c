// What the offer form asks and shows before an offer is sent.
import test_tabs { BrowserTab, css }
import server/scenarios
import ../share/deal { Deal }
import ../share/listing { Listing, Room }
import ./helpers/accounts { joined, signed_in }
import ./helpers/examples { flat_rent, spring }
import ./helpers/negotiating { first_offer }
import ./helpers/screens { company_tab, house_tab }
import ./main { play }
import ./negotiations
import ./runs

with scenarios, test_tabs

const question = "Do you mean to offer nothing?"
const no_terms = Deal { rent: 0, percent: 0, minimum: 0 }

// Posts a run, and opens it for a company that has made no offer.
fn new_company_tab(listing: Listing = spring()) -> BrowserTab {
  joined("cy").open_tab("/runs/{signed_in("admin").send(Server.runs.post(listing))}")
}

fn saved_deals() -> List<Deal> {
  signed_in("admin").send(Server.negotiations.list()).map(summary => summary.position.deal)
}

test "an untouched form is sent only after a yes" {
  play(() => {
    tab = new_company_tab()
    tab.click("Send offer")
    expect tab.is_visible(question)
    tab.click("No, go back")
    expect saved_deals().is_empty()

    tab.click("Send offer")
    tab.click("Yes, send it")
    expect saved_deals() == [no_terms] and tab.is_visible("Awaiting their reply")
  })
}

test "an offer of $300 rent is sent with no question" {
  play(() => {
    tab = new_company_tab()
    tab.type("Flat rent", "300")
    tab.click("Send offer")
    expect not tab.is_visible(question) and saved_deals() == [flat_rent]
  })
}

test "a share is asked about only if it rounds down to nothing in a full room" {
  play(() => {
    tab = new_company_tab(listing: Listing {
      ..spring(),
      room: Room { seats: 10, ticket_price: 5 },
    })

    share = each("0.01", "0.02")
    tab.type("House share", share)
    tab.click("Send offer")
    expect tab.is_visible(question) == (share == "0.01")
  })
}

test "either side is asked about a later offer too, and saying no keeps what was typed" {
  play(() => {
    (ann, is_house) = (first_offer(), each(true, false))
    tab = if is_house { house_tab(ann) } else { company_tab(ann) }
    tab.click(if is_house { "Counter" } else { "Revise" })
    tab.type("Flat rent", "0")
    tab.type("Note", "It's for charity.")
    tab.click("Send offer")
    tab.click("No, go back")
    expect saved_deals() == [flat_rent] and tab.value("Note") == "It's for charity."

    tab.click("Send offer")
    tab.click("Yes, send it")
    expect saved_deals() == [no_terms] and tab.texts(css("blockquote")) == ["It's for charity."]
  })
}

fn amounts(tab: BrowserTab) -> List<Text> { tab.texts(css(".typed-amounts dd")) }

test "on a phone, both sides' amounts are in view as the rent is typed" {
  play(() => {
    tab = new_company_tab()
    tab.resize(390, 800)
    tab.type("Flat rent", "300")
    expect tab.texts(css(".typed-amounts dt")) == ["Per show, with", "House", "Company"]
    expect amounts(tab) == ["40 tickets", "$300", "$500"]

    // Nothing has scrolled, and the bar at the foot of the window covers neither.
    expect tab.bounding_box(css(".brand")).y >= 0.0 and tab.bounding_box(css("h1")).y >= 0.0
    for box in tab.bounding_boxes(css(".typed-amounts dd, .term-fields input")) {
      expect box.y >= 0.0 and box.y + box.height <= tab.bounding_box(css("nav")).y
      expect box.x >= 0.0 and box.x + box.width <= 390.0
    }
  })
}

test "the amounts follow the chart's audience, and are left out while a term isn't valid" {
  play(() => {
    tab = if each(true, false) { new_company_tab() } else { house_tab(first_offer()) }
    if tab.is_visible("Counter") { tab.click("Counter") }
    tab.type("Flat rent", "250")
    tab.type("Tickets sold", "7")
    expect amounts(tab) == ["7 tickets", "$250", "-$110"]
    tab.type("House share", "101")
    expect amounts(tab) == ["7 tickets", "–", "–"]
  })
}
