// Settling a booked run: what both sides are shown of it, and what each may record.
import calls { Seen }
import server/backend { ServerZone, Staff, Tx, User }
import server/private_rows { Private }
import ../share/deal { Side }
import ../share/listing { Listing }
import ../share/settlement { Debt, Outcome, Payment, PaymentAmount, Show, Totals }
import ../share/wording { statement_not_waiting }
import ./access { Booking, Directory, Person }
import ./facts { is_enabled, recorded_for, saved_ledger, saved_statement, saved_talks }
import ./ledger { Act, Entry, Ledger, Phase, Statement, Verdict }
import ./notices { News }
import ./state { State }

// `author_email` is none unless the reader is the house.
pub data ShownEntry { key number: Int, act: Act, author: Text, author_email: Text?, at: Moment }

// `history` has the oldest first. `statement` is the one that's unanswered, or else the one that
// could be sent now.
pub data Settlement {
  shows: List<Show>,
  payments: List<Payment>,
  totals: Totals,
  debt: Debt?,
  phase: Phase,
  statement: Statement?,
  history: List<ShownEntry>,
  may_count: Bool,
}

pub fn shown(
  db: State,
  booking: Booking,
  directory: Directory,
  now: Moment,
  zone: ServerZone,
) -> Settlement {
  (saved, deal, room) = (booking.ledger, booking.deal, booking.listing.room)
  Settlement {
    shows: saved.shows,
    payments: saved.payments,
    totals: settlement.totals(saved.shows, deal, room),
    debt: settlement.debt(saved.shows, saved.payments, deal, room),
    phase: saved.phase,
    statement: saved.statement(deal, room),
    history: history_of(db, saved, directory),
    may_count: booking.side is :house
      and saved.phase is not :confirmed
      and has_opened(booking.listing, zone, now),
  }
}

fn history_of(db: State, saved: Ledger, directory: Directory) -> List<ShownEntry> {
  var history = List<ShownEntry>()
  for i, entry in saved.history {
    Person { name: author, email: author_email, .. } = directory.person(db, entry.author_id)
    history.push(ShownEntry { number: i + 1, act: entry.act, author, author_email, at: entry.at })
  }

  history
}

// Counts, corrects, cancels or clears a show.
export mutation record_show(
  staff: Staff,
  edit db: State,
  edit tx: Tx,
  zone: ServerZone,
  run_id: Text,
  seen: Seen<Show>,
  outcome: Outcome,
) {
  // The rules would all hold if every move were refused, so each says exactly when it isn't.
  claim succeeds
    == (kept_by(staff, old db, run_id) is some(was)
      and (old db).runs.row(run_id)?.listing is some(listing)
      and zone.start_of_day(listing.opens) <= old tx.now
      and was.phase is not :confirmed
      and was.shows.get(seen.value.number - 1) == seen.value
      and outcome != seen.value.outcome
      and if outcome is :counted(sales) { sales.by_house + sales.by_company <= listing.room.seats })

  claim if succeeds {
    saved_ledger(old db, run_id) is some(was)
      and saved_ledger(db, run_id) is some(saved)
      and adds_one_entry(:house, old db, db, tx, run_id)
      and saved.shows.size == was.shows.size
      and every i, show in saved.shows {
        show.outcome == if i + 1 == seen.value.number { outcome } else { was.shows[i].outcome }
      }
  }

  booking = access.booking_for_house(db, staff, tx, run_id)
  check_is_unconfirmed(booking)
  if not has_opened(booking.listing, zone, tx.now) {
    fail calls.invalid("Shows can't be recorded until the run's opening day.")
  }

  show = booking.ledger.show(seen.value.number) else fail calls.invalid("There's no such show.")
  seen.check_unchanged(
    show,
    message: "A colleague has changed this show since you opened it. Close it, and look again.",
  )

  room = booking.listing.room
  if not outcome.fits(room) {
    fail calls.invalid("Together these are more than the {room.seats.with_noun("seat", "seats")}.")
  }

  if outcome == show.outcome { fail calls.invalid("That's already recorded for this show.") }
  record(edit db, tx, booking, :show(show, outcome))
}

export mutation record_payment(
  staff: Staff,
  edit db: State,
  edit tx: Tx,
  run_id: Text,
  payer: Side,
  amount: PaymentAmount,
) {
  claim succeeds == (kept_by(staff, old db, run_id) is not none)
  claim if succeeds {
    saved_ledger(old db, run_id) is some(was)
      and saved_ledger(db, run_id)?.payments
        == was.payments + [Payment { number: was.payments.size + 1, payer, amount }]
      and adds_one_entry(:house, old db, db, tx, run_id)
  }

  booking = access.booking_for_house(db, staff, tx, run_id)
  number = booking.ledger.payments.size + 1
  record(edit db, tx, booking, :payment(Payment { number, payer, amount }))
}

// Voiding is all that can change a payment, so its number says what the person saw.
export mutation void_payment(staff: Staff, edit db: State, edit tx: Tx, run_id: Text, number: Int) {
  claim succeeds == (kept_by(staff, old db, run_id)?.payments.get(number - 1)?.is_void == false)
  claim if succeeds {
    saved_ledger(db, run_id)?.payments.get(number - 1)?.is_void == true
      and adds_one_entry(:house, old db, db, tx, run_id)
  }

  booking = access.booking_for_house(db, staff, tx, run_id)
  paid = booking.ledger.payment(number) else fail calls.invalid("There's no such payment.")
  if paid.is_void { fail calls.invalid("That payment is already void.") }
  record(edit db, tx, booking, :void(paid))
}

export mutation send_statement(
  staff: Staff,
  edit db: State,
  edit tx: Tx,
  run_id: Text,
  seen: Seen<Statement>,
) {
  claim succeeds
    == (kept_by(staff, old db, run_id)?.phase is some(:counting | :disputed)
      and saved_statement(old db, run_id) == seen.value
      and (old db).bookings.row(run_id) is some(company_id)
      and is_enabled(old tx, company_id))

  claim if succeeds {
    saved_ledger(db, run_id)?.phase == some(:sent)
      and adds_one_entry(:house, old db, db, tx, run_id)
  }

  claim if succeeds { notices.tell.calls.size == 1 }

  booking = access.booking_for_house(db, staff, tx, run_id)
  check_is_unconfirmed(booking)
  if booking.ledger.phase is :sent {
    fail calls.invalid("A statement is already waiting for the company's answer.")
  }

  statement = booking.ledger.statement(booking.deal, booking.listing.room)
    else fail calls.invalid("Count or cancel every show before you send a statement.")
  if access.is_disabled(tx.members, booking.company_id) {
    fail calls.invalid("This company's account is disabled, so it can't be sent a statement.")
  }

  seen.check_unchanged(
    statement,
    message: "The settlement has changed since you saw it. Look again before you send it.",
  )

  record(edit db, tx, booking, :statement(statement))
  notices.tell(edit tx, :company, :statement_sent, run_id, booking.company_id)
}

// Confirms or disputes the statement that's unanswered.
export mutation answer(
  user: User,
  edit db: State,
  edit tx: Tx,
  run_id: Text,
  seen: Seen<Statement>,
  verdict: Verdict,
) {
  // Only the booked company answers, and only the unanswered statement that it saw.
  claim succeeds
    == (user.role < 1
      and (old db).bookings.row(run_id) == user.id
      and saved_ledger(old db, run_id)?.phase == some(:sent)
      and saved_statement(old db, run_id) == seen.value)

  claim if succeeds {
    saved_ledger(db, run_id) is some(saved)
      and saved.history.last()?.act == some(:answer(seen.value, verdict))
      and (saved.phase is :confirmed) == (verdict is :confirmed)
      and adds_one_entry(:company, old db, db, tx, run_id)
  }

  claim if succeeds { notices.tell.calls.size == 1 }

  booking = access.booking_for_company(db, user, run_id)
  match booking.ledger.phase {
    :sent => {}
    :counting => fail calls.invalid(statement_not_waiting)
    :disputed | :confirmed => fail calls.invalid("The latest statement has already been answered.")
  }

  statement = booking.ledger.statement(booking.deal, booking.listing.room)
    else panic("changing a show takes a statement back")
  seen.check_unchanged(statement, message: statement_not_waiting)
  record(edit db, tx, booking, :answer(statement, verdict))
  news: News = if verdict is :confirmed { :statement_confirmed } else { :statement_disputed }
  notices.tell(edit tx, :house, news, run_id, booking.company_id)
}

// A booked run's settlement, unless it's this very person who booked it.
spec fn kept_by(staff: Staff, db: State, run_id: Text) -> Ledger? {
  user = User.of_staff(staff)
  if user.role < 1 or db.bookings.row(run_id) == user.id { return none }
  saved_ledger(db, run_id)
}

// A move adds one entry that `State.rules` allows, signed and dated. It leaves no trace in another
// settlement, or in anything that a rival can read.
spec fn adds_one_entry(side: Side, before: State, after: State, tx: Tx, run_id: Text) -> Bool {
  before.bookings.row(run_id) is some(company_id)
    and (side is :company or tx.user_id != company_id)
    and before.runs.row(run_id) is some(run)
    and saved_talks(before, (run_id, company_id)) is some(agreed)
    and saved_ledger(before, run_id) is some(was)
    and recorded_for(after, (run_id, company_id)) is some(saved)
    and ledger.is_fair_entry(was, saved, side, agreed.latest.deal, run.listing.room)
    and saved.history.last() is some(entry)
    and (entry.author_id, entry.at) == (tx.user_id, tx.now)
    and (entry.act is not :statement(_) or is_enabled(tx, company_id))
    and after.ledgers.differs_only_at(before.ledgers, (run_id, company_id))
    and identical(after, State { ..before, ledgers: after.ledgers })
}

fn check_is_unconfirmed(booking: Booking) {
  if booking.ledger.phase is :confirmed {
    fail calls.invalid("The company has confirmed these counts, so they're final.")
  }
}

fn has_opened(listing: Listing, zone: ServerZone, now: Moment) -> Bool {
  zone.start_of_day(listing.opens) <= now
}

fn record(edit db: State, tx: Tx, booking: Booking, act: Act) {
  longer = booking.ledger.plus(Entry { act, author_id: tx.user_id, at: tx.now })
  db.ledgers.put((booking.run_id, booking.company_id), Private(booking.company_id, longer))
}
