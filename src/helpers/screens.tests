// Opening a negotiation's screens, reading them, and filling in their forms.
import test_tabs { BrowserTab, css }
import ./negotiating { Parties }

// ## Opening one

pub fn company_tab(talks: Parties) -> BrowserTab { talks.company.open_tab("/runs/{talks.run_id}") }

pub fn house_tab(talks: Parties) -> BrowserTab {
  talks.house.open_tab("/runs/{talks.run_id}/with/{talks.company_id()}")
}

// The house's screen for the run, which has every company's offer.
pub fn offers_tab(talks: Parties) -> BrowserTab { talks.house.open_tab("/runs/{talks.run_id}") }

// ## Reading it

// The cells in a table's column, where the first is 1. `within` picks one of a screen's tables.
pub fn column(tab: BrowserTab, number: Int, within: Str = "body") -> List<Text> {
  tab.texts(css("{within} tbody td:nth-child({number})"))
}

pub fn offer_buttons(tab: BrowserTab) -> List<Text> { tab.texts(css(".offer-panel button")) }

// Where a line is drawn at each of these audience sizes.
pub fn points(tab: BrowserTab, line: Str, sizes: [Int]) -> List<Text> {
  drawn = tab.attribute(css("polyline[data-line='{line}']"), "points") else panic("no such line")
  all = drawn.words().list()
  sizes.map(size => Text(all[size]))
}

// The house's, the company's and the income.
pub fn totals(tab: BrowserTab) -> List<Text> { tab.texts(css(".totals .amount")) }

pub fn debt(tab: BrowserTab) -> Text { tab.texts(css(".debt")).join("") }

// How a name or a title that isn't all ASCII is written in a sentence.
pub fn one_piece(text: Str) -> Text { "\u{2068}{text}\u{2069}" }

// ## Settling in it

pub fn count_show(tab: BrowserTab, show: Int, by_house: Int, by_company: Int = 0) {
  tab.click(
    if tab.is_visible("Count show {show}") { "Count show {show}" } else { "Correct show {show}" }
  )
  tab.type("Sold by the house", "{by_house}")
  tab.type("Sold by the company", "{by_company}")
  tab.click("Save")
}

pub fn pay(tab: BrowserTab, payer: Str, amount: Str) {
  tab.type("Amount paid", amount)
  tab.type("Who paid", payer)
  tab.click("Record payment")
}

// Presses Confirm, and reads the question that opens.
pub fn question(tab: BrowserTab) -> Text {
  tab.click("Confirm")
  tab.texts(css("dialog p")).join(" ")
}
