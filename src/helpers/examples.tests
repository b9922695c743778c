// The values that the tests share. A scene starts on 2027-03-01.
import time
import ../../share/deal { Deal }
import ../../share/listing { Listing, Room }
import ../../share/settlement { Outcome, Sales, Tickets }

pub fn day(text: Str) -> time.Date { time.Date.parse(text) else panic("that isn't a date") }

// A full room brings in $1,200 a performance.
pub fn spring() -> Listing {
  Listing {
    title: "Spring slot",
    description: "Thursday to Sunday.",
    opens: day("2027-04-08"),
    closes: day("2027-04-18"),
    performances: 8,
    room: Room { seats: 60, ticket_price: 20 },
  }
}

pub fn slot(title: listing.Title, opens: Str, closes: Str) -> Listing {
  Listing { ..spring(), title, opens: day(opens), closes: day(closes) }
}

// One show, which can be counted as soon as a scene starts.
pub fn tonight() -> Listing {
  Listing { ..slot("Tonight", "2027-03-01", "2027-03-01"), performances: 1 }
}

// These two pay the same at 30 tickets.
pub const flat_rent = Deal { rent: 300, percent: 0, minimum: 0 }
pub const door_split = Deal { rent: 0, percent: 50, minimum: 0 }

// The house gets $250 for up to 30 tickets, and $400 for a full room.
pub const mixed = Deal { rent: 100, percent: 25, minimum: 250 }

pub const higher_rent = Deal { rent: 400, percent: 0, minimum: 0 }

pub fn sold(by_house: Tickets, by_company: Tickets = 0) -> Outcome {
  :counted(Sales { by_house, by_company })
}
