// What the house says about a run when it posts one. A form shows the message after each `where`.
import time

pub type Usd = Decimal(2)

pub type Title = Text
  where not it.is_blank() and it.char_count() <= 80, "Enter a title of up to 80 characters."

pub type Description = Text where it.char_count() <= 2_000, "Keep this to 2,000 characters."
pub type Performances = Int where 1 <= it <= 365, "Enter from 1 to 365 performances."
pub type Seats = Int where 1 <= it <= 500, "Enter from 1 to 500 seats."
pub type TicketPrice = Usd where 0.01 <= it <= 1_000, "Enter a price from $0.01 to $1,000."

// All that decides a performance's ticket income, apart from how many people come.
pub data Room { seats: Seats, ticket_price: TicketPrice }

pub data Listing {
  title: Title,
  description: Description,
  opens: time.Date,
  closes: time.Date,
  performances: Performances,
  room: Room,
}

// Only an open run takes offers and answers. One has expired if its opening day went by unbooked.
pub table RunStatus | label: Str {
  open              | "Open for offers"
  booked            | "Booked"
  taken_down        | "Taken down"
  expired           | "Not booked in time"
}
