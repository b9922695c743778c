// How amounts and dates are written on every screen. The browser writes the digits, in the reader's
// own style, so the claims here are about which number it's given, and where its answer goes.
import locale
import ../../share/deal { Deal, Hundredths, Percent, Side }
import ../../share/listing { Listing, Usd }
import ../../share/plain
import ../../share/settlement { Debt, TicketsSold, Totals }
import ../../share/turnout { Turnout }

// Leaves the cents off a whole number of dollars.
pub fn dollars(amount: Usd) -> Text {
  // Nothing is rounded away, or the amounts on a screen wouldn't add up.
  claim any locale.money<Usd>(written, currency, decimals, compact) returned text {
    result == text
      and (written, currency, compact) == (amount, "USD", false)
      and (decimals == 2 or (decimals == 0 and amount.units % 100 == 0))
  }

  locale.money(amount, "USD", decimals: if amount.units % 100 == 0 { 0 } else { 2 })
}

pub fn dates(listing: Listing) -> Text {
  (opens, closes) = (listing.opens, listing.closes)
  if opens == closes { return locale.date(opens) }
  first = locale.date(opens, if opens.year == closes.year { :month_and_day } else { :medium })
  "{first} – {locale.date(closes)}"
}

pub fn change_from(change: Usd, other: Str) -> Text {
  claim if change == 0 {
    result == "Same as {other}"
  } else {
    any dollars(amount) returned text {
      (change > 0 and amount == change and result == "{text} more than {other}")
        or (change < 0 and amount == -change and result == "{text} less than {other}")
    }
  }

  if change == 0 { return "Same as {other}" }
  "{dollars(change.abs())} {if change > 0 { "more" } else { "less" }} than {other}"
}

pub fn sizes(first: Int, last: Int) -> Text {
  if first == last { "{first}" } else { "{first}–{last}" }
}

pub fn tickets(count: Int) -> Text { count.with_noun("ticket") }

pub fn ticket_range(first: Int, last: Int) -> Text {
  if first == last { tickets(first) } else { "{sizes(first, last)} tickets" }
}

pub fn past_shows(past: Turnout) -> Text? {
  claim (result is none) == (past.shows == 0)

  (sold, whose) = (try past.percent(), if past.shows == 1 { "its" } else { "their" })
  "{past.shows.with_noun("past show")} sold {sold}% of {whose} seats."
}

// Every name, title or address goes through this on its way into a sentence. A browser would draw a
// right-to-left one together with the numbers beside it, and in reverse. These two marks do what
// <bdi> does, and also work in a dialog's question and a tab's title, which can't hold markup.
pub fn isolated(text: Str) -> Text {
  line = plain.one_line(text)
  if line.bytes.is_ascii() { line } else { "\u{2068}{line}\u{2069}" }
}

// Only the house is sent addresses.
pub fn with_email(name: Str, email: Text?) -> Text {
  if email is some(address) { "{isolated(name)} ({isolated(address)})" } else { isolated(name) }
}

pub table side_title(side: Side) -> Str {
  :house   => "House"
  :company => "Company"
}

pub table direction(payer: Side) -> Str {
  :house   => "by the house to the company"
  :company => "by the company to the house"
}

pub fn totals(of: Totals) -> Text {
  (income, house, company) = (dollars(of.income), dollars(of.house), dollars(of.company))
  "Of {income} in ticket income, the house gets {house} and the company gets {company}."
}

// This is said to the company.
pub fn who_sold(sold: TicketsSold) -> Text {
  "The house sold {tickets(sold.by_house)} and you sold {sold.by_company.with_commas()}."
}

pub fn who_owes(debt: Debt?, reader: Side, company: Str) -> Text {
  // A company confirms for good on these words, and the house pays by them, so they never turn a
  // debt around.
  claim if debt is none { result == no_debt }
  claim if debt is some(owed) and reader is :company {
    any dollars(amount) returned text {
      amount == owed.amount
        and (owed.debtor is :company or result == "The house owes you {text}.")
        and (owed.debtor is :house or result == "You owe the house {text}.")
    }
  }

  claim if debt is some(owed) and reader is :house {
    any dollars(amount) returned text {
      amount == owed.amount
        and (owed.debtor is :company or result == "The house owes {isolated(company)} {text}.")
        and (owed.debtor is :house or result == "{isolated(company)} owes the house {text}.")
    }
  }

  owed = debt else return no_debt
  amount = dollars(owed.amount)
  match (reader, owed.debtor) {
    (:company, :house) => "The house owes you {amount}."
    (:company, :company) => "You owe the house {amount}."
    (:house, :house) => "The house owes {isolated(company)} {amount}."
    (:house, :company) => "{isolated(company)} owes the house {amount}."
  }
}

const no_debt = "Neither side owes the other anything."

pub fn percent(share: Percent) -> Text {
  claim any locale.number<Hundredths>(written, decimals, max_decimals) returned text {
    result == "{text}%" and written == share and decimals is none and max_decimals >= 2
  }

  "{locale.number<Hundredths>(share, max_decimals: 2)}%"
}

// What the house gets, leaving out the terms that are zero.
pub fn terms(deal: Deal) -> Text {
  // People book a run on these words, so each term is given with its own amount.
  claim if deal.rent > 0 {
    any dollars(amount) returned text { amount == deal.rent and result.starts_with("{text} rent") }
  }

  claim if deal.percent > 0 {
    any percent(share) returned text {
      share == deal.percent and result.contains("{text} of the door")
    }
  }

  claim if deal.minimum > 0 {
    any dollars(amount) returned text {
      amount == deal.minimum
        and (result.ends_with(", at least {text}") or result == "a {text} minimum")
    }
  }

  claim if (deal.rent, deal.percent, deal.minimum) == (0, 0, 0) { result == "nothing" }

  var parts = List<Text>()
  if deal.rent > 0 { parts.push("{dollars(deal.rent)} rent") }
  if deal.percent > 0 { parts.push("{percent(deal.percent)} of the door") }
  if parts.is_empty() {
    return if deal.minimum > 0 { "a {dollars(deal.minimum)} minimum" } else { "nothing" }
  }

  sum = parts.join(" + ")
  if deal.minimum > 0 { "{sum}, at least {dollars(deal.minimum)}" } else { sum }
}
