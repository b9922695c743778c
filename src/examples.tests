// The values that the tests share. A scene starts on 2027-03-01.
import time
import ../share/listing { Listing, Room }

pub fn day(text: Str) -> time.Date { time.Date.parse(text) else panic("that isn't a date") }

// A full room brings in $1,200 a performance.
pub fn spring() -> Listing {
  Listing {
    title: "Spring slot",
    description: "Thursday to Sunday.",
    opens: day("2027-04-08"),
    closes: day("2027-04-18"),
    performances: 8,
    room: Room { seats: 60, ticket_price: 20 },
  }
}

pub fn slot(title: listing.Title, opens: Str, closes: Str) -> Listing {
  Listing { ..spring(), title, opens: day(opens), closes: day(closes) }
}
