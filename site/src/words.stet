// How amounts and dates are written on every screen.
import locale
import ../../share/listing { Listing, Usd }

// Leaves the cents off a whole number of dollars.
pub fn dollars(amount: Usd) -> Text {
  locale.money(amount, "USD", decimals: if amount.units % 100 == 0 { 0 } else { 2 })
}

pub fn dates(listing: Listing) -> Text {
  (opens, closes) = (listing.opens, listing.closes)
  if opens == closes { return locale.date(opens) }
  first = locale.date(opens, if opens.year == closes.year { :month_and_day } else { :medium })
  "{first} – {locale.date(closes)}"
}
