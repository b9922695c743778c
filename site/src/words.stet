// How amounts and dates are written on every screen.
import locale
import ../../share/deal { Side }
import ../../share/listing { Listing, Usd }

// Leaves the cents off a whole number of dollars.
pub fn dollars(amount: Usd) -> Text {
  locale.money(amount, "USD", decimals: if amount.units % 100 == 0 { 0 } else { 2 })
}

pub fn dates(listing: Listing) -> Text {
  (opens, closes) = (listing.opens, listing.closes)
  if opens == closes { return locale.date(opens) }
  first = locale.date(opens, if opens.year == closes.year { :month_and_day } else { :medium })
  "{first} – {locale.date(closes)}"
}

pub fn change_from(change: Usd, other: Str) -> Text {
  if change == 0 { return "Same as {other}" }
  "{dollars(change.abs())} {if change > 0 { "more" } else { "less" }} than {other}"
}

pub fn sizes(first: Int, last: Int) -> Text {
  if first == last { "{first}" } else { "{first}–{last}" }
}

pub fn tickets(first: Int, last: Int) -> Text {
  if first == last { first.with_noun("ticket", "tickets") } else { "{sizes(first, last)} tickets" }
}

pub table side_title(side: Side) -> Str {
  :house   => "House"
  :company => "Company"
}
