// How amounts and dates are written on every screen.
import locale
import ../../share/deal { Deal, Percent, Side }
import ../../share/listing { Listing, Usd }

// Leaves the cents off a whole number of dollars.
pub fn dollars(amount: Usd) -> Text {
  locale.money(amount, "USD", decimals: if amount.units % 100 == 0 { 0 } else { 2 })
}

pub fn dates(listing: Listing) -> Text {
  (opens, closes) = (listing.opens, listing.closes)
  if opens == closes { return locale.date(opens) }
  first = locale.date(opens, if opens.year == closes.year { :month_and_day } else { :medium })
  "{first} – {locale.date(closes)}"
}

pub fn change_from(change: Usd, other: Str) -> Text {
  if change == 0 { return "Same as {other}" }
  "{dollars(change.abs())} {if change > 0 { "more" } else { "less" }} than {other}"
}

pub fn sizes(first: Int, last: Int) -> Text {
  if first == last { "{first}" } else { "{first}–{last}" }
}

pub fn tickets(first: Int, last: Int) -> Text {
  if first == last { first.with_noun("ticket", "tickets") } else { "{sizes(first, last)} tickets" }
}

pub table side_title(side: Side) -> Str {
  :house   => "House"
  :company => "Company"
}

pub fn percent(share: Percent) -> Text { "{locale.number(F64(share), max_decimals: 2)}%" }

// What the house gets, leaving out the terms that are zero.
pub fn terms(deal: Deal) -> Text {
  var parts = List<Text>()
  if deal.rent > 0 { parts.push("{dollars(deal.rent)} rent") }
  if deal.percent > 0 { parts.push("{percent(deal.percent)} of the door") }
  if parts.is_empty() {
    return if deal.minimum > 0 { "a {dollars(deal.minimum)} minimum" } else { "nothing" }
  }

  sum = parts.join(" + ")
  if deal.minimum > 0 { "{sum}, at least {dollars(deal.minimum)}" } else { sum }
}
