// The moves in a negotiation. Each takes what the person saw, since their screen may be out of
// date.
import calls { Seen }
import server/backend { Tx, User }
import server/private_rows { Private }
import ../share/deal { Deal }
import ./access { OpenedTalks }
import ./negotiations { Position }
import ./notices { News }
import ./runs { Run }
import ./state { State }
import ./talks { Answer, Note, Offer, Talks }

pub data Proposal { deal: Deal, note: Note }

// A row is saved whole at each move, so it can't be left to grow forever.
const max_offers = 100

// A company's first offer for a run.
export mutation propose(
  user: User,
  edit db: State,
  edit tx: Tx,
  seen: Seen<Run>,
  proposal: Proposal,
) {
  access.check_is_company(user)
  run_id = seen.value.id
  run = runs.shown(db, run_id, access.open_run(db, run_id, tx.now), tx.now)
  seen.check_unchanged(
    run,
    message: "The house has just changed this run. Check it, and send again.",
  )
  if db.talks.has((run_id, user.id)) {
    fail calls.invalid("You've already made an offer for this run.")
  }

  Proposal { deal, note } = proposal
  latest = Offer { side: :company, author_id: user.id, deal, note, sent_at: tx.now }
  db.talks.insert((run_id, user.id), Private(user.id, Talks { latest }))
  notices.tell(edit tx, :house, :new_offer, run_id, user.id)
}

// Any later offer, from either side. It replaces the latest one.
export mutation counter(
  user: User,
  edit db: State,
  edit tx: Tx,
  seen: Seen<Position>,
  proposal: Proposal,
) {
  opened = current_talks(db, user, seen, tx.now)
  Proposal { deal, note } = proposal
  Talks { earlier, latest } = opened.talks
  if latest.answer is none and deal == latest.deal {
    fail calls.invalid("Those terms are already on the table. Change at least one of them.")
  }

  if opened.talks.offer_count() >= max_offers {
    fail calls.invalid("This negotiation has reached its limit of {max_offers} offers.")
  }

  offer = Offer { side: opened.side, author_id: user.id, deal, note, sent_at: tx.now }
  save(edit db, opened, Talks { earlier: earlier + [latest], latest: offer })

  // The other side has already been told that it's their turn if this only revises an offer.
  is_revision = latest.side == opened.side and latest.answer is none
  if not is_revision { tell_other_side(edit tx, opened, :new_offer) }
}

// Accepts, declines or withdraws the latest offer. Accepting it books the run.
export mutation answer(
  user: User,
  edit db: State,
  edit tx: Tx,
  seen: Seen<Position>,
  given: Answer,
) {
  opened = current_talks(db, user, seen, tx.now)
  access.check_may_answer(opened.side, opened.talks.latest, given)
  latest = Offer { ..opened.talks.latest, answer: given, answered_at: tx.now }
  save(edit db, opened, Talks { ..opened.talks, latest })
  if given is :declined { tell_other_side(edit tx, opened, :declined) }
  if given is :accepted {
    db.bookings.insert(opened.run_id, opened.company_id)
    tell_other_side(edit tx, opened, :accepted)
    notices.tell_bidders(db, edit tx, :booked_elsewhere, opened.run_id)
  }
}

// Returns the talks that a move is for, if their run is open and they're as the person saw them.
fn current_talks(db: State, user: User, seen: Seen<Position>, now: Moment) -> OpenedTalks {
  opened = access.talks_with(db, user, seen.value.run_id, seen.value.company_id)
  _ = access.open_run(db, opened.run_id, now)
  seen.check_unchanged(
    negotiations.position_of(opened),
    message: "The latest offer has changed since you saw it. Look again before you decide.",
  )

  opened
}

fn save(edit db: State, opened: OpenedTalks, take changed: Talks) {
  db.talks.put((opened.run_id, opened.company_id), Private(opened.company_id, changed))
}

fn tell_other_side(edit tx: Tx, opened: OpenedTalks, news: News) {
  notices.tell(edit tx, opened.side.other(), news, opened.run_id, opened.company_id)
}
