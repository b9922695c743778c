// What the claims on the exports mean by "saved" and "open". These read the tables themselves, so
// that a slip in the code that they check can't change them too. They're never built.
import server/backend { Tx }
import server/private_rows
import ./ledger { Ledger, Statement }
import ./negotiations { Position }
import ./state { State }
import ./talks { Talks }

// The key is a run's id and a company's.
pub spec fn saved_talks(db: State, key: (Text, Text)) -> Talks? {
  (try db.talks.row(key)).read(private_rows.read_as(key.1))
}

pub spec fn is_open(db: State, run_id: Text, now: Moment) -> Bool {
  db.runs.row(run_id) is some(run)
    and db.bookings.row(run_id) is none
    and not run.is_taken_down
    and now < run.deadline
}

pub spec fn is_enabled(tx: Tx, id: Text) -> Bool { tx.members.get(id)?.disabled != true }

// Whether this is the latest offer as it now stands.
pub spec fn is_current(db: State, seen: Position) -> Bool {
  saved_talks(db, (seen.run_id, seen.company_id)) is some(saved)
    and (seen.number, seen.deal, seen.answer)
      == (saved.earlier.size + 1, saved.latest.deal, saved.latest.answer)
}

pub spec fn recorded_for(db: State, key: (Text, Text)) -> Ledger? {
  (try db.ledgers.row(key)).read(private_rows.read_as(key.1))
}

// The settlement of a run that's booked, which is blank until something has been recorded.
pub spec fn saved_ledger(db: State, run_id: Text) -> Ledger? {
  (run, company_id) = (try db.runs.row(run_id), try db.bookings.row(run_id))
  if saved_talks(db, (run_id, company_id)) is none { return none }
  recorded_for(db, (run_id, company_id)) else Ledger.blank(run.listing.performances)
}

// The statement that a booked run has waiting, or could send now.
pub spec fn saved_statement(db: State, run_id: Text) -> Statement? {
  deal = (try saved_talks(db, (run_id, try db.bookings.row(run_id)))).latest.deal
  (try saved_ledger(db, run_id)).statement(deal, (try db.runs.row(run_id)).listing.room)
}
