// All that has been recorded for one booked run, and what each side may add to it. `State.rules`
// holds every change to this.
import ../share/deal { Side }
import ../share/listing { Performances, Room }
import ../share/settlement { Outcome, Payment, Show }

// Each says enough to be read by itself in the history.
pub type Act = show(was: Show, now: Outcome) | payment(Payment) | void(Payment)

pub data Entry { act: Act, author_id: Text, at: Moment }

// `history` has the oldest first, and the other fields are what it has come to.
pub data Ledger { shows: List<Show>, payments: List<Payment> = [], history: List<Entry> = [] }

// A booked run has no row until something is recorded for it, and reads as this.
pub fn Ledger.blank(performances: Performances) -> Ledger {
  Ledger { shows: List.filled_by(performances, i => Show { number: i + 1 }) }
}

pub fn Ledger.show(self, number: Int) -> Show? {
  if 1 <= number <= @shows.size { @shows[number - 1] } else { none }
}

pub fn Ledger.payment(self, number: Int) -> Payment? {
  if 1 <= number <= @payments.size { @payments[number - 1] } else { none }
}

pub fn Ledger.allows(self, side: Side, act: Act, room: Room) -> Bool {
  match act {
    :show(was, now) =>
      side is :house and @show(was.number) == was and now != was.outcome and now.fits(room)
    :payment(paid) => side is :house and paid.number == @payments.size + 1 and not paid.is_void
    :void(paid) => side is :house and @payment(paid.number) == paid and not paid.is_void
  }
}

// The ledger has to allow the entry's act.
pub fn Ledger.plus(self, entry: Entry) -> Ledger {
  var next = copy self
  match entry.act {
    :show(was, now) =>
      next.shows[was.number - 1] = Show { ..was, outcome: now, revision: was.revision + 1 }
    :payment(paid) => next.payments.push(paid)
    :void(paid) => next.payments[paid.number - 1].is_void = true
  }

  next.history.push(entry)
  next
}

// Whether `side` can turn `before` into `after` by one entry.
pub fn is_fair_entry(before: Ledger, after: Ledger, side: Side, room: Room) -> Bool {
  entry = after.history.last() else return false
  before.allows(side, entry.act, room) and after == before.plus(entry)
}
