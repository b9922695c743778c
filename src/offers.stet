// The moves in a negotiation. Each takes what the person saw, since their screen may be out of
// date.
import calls { Seen }
import server/backend { Tx, User }
import server/private_rows { Private }
import ../share/deal { Deal, Side }
import ../share/stage { offers_per_side }
import ./access { OpenedTalks }
import ./facts { is_current, is_enabled, is_open, saved_talks }
import ./negotiations { Position }
import ./notices { News }
import ./runs { Run }
import ./state { State }
import ./talks { Answer, Note, Offer, Talks }

pub data Proposal { deal: Deal, note: Note }

// A company's first offer for a run.
export mutation propose(
  user: User,
  edit db: State,
  edit tx: Tx,
  seen: Seen<Run>,
  proposal: Proposal,
) {
  // The offer is saved as it was typed, for the listing that the company saw.
  spec key = (seen.value.id, user.id)
  claim if succeeds {
    saved_talks(db, key) is some(saved)
      and (saved.latest.deal, saved.latest.note) == (proposal.deal, proposal.note)
      and db.runs.row(key.0)?.listing == seen.value.listing
      and touches_only(old db, db, key)
  }

  // The rules would all hold if every move were refused, so each says exactly when it isn't.
  claim succeeds
    == (user.role < 1
      and ((old tx).members.get(user.id)?.role else 0) < 1
      and is_open(old db, key.0, old tx.now)
      and seen.value.status is :open
      and (old db).runs.row(key.0)?.listing == seen.value.listing
      and (old db).talks.row(key) is none)

  access.check_is_company(user, tx)
  run_id = seen.value.id
  run = runs.shown(db, run_id, access.open_run(db, run_id, tx.now), tx.now)
  seen.check_unchanged(
    run,
    message: "The house has just changed this run. Check it, and send again.",
  )
  if db.talks.has((run_id, user.id)) {
    fail calls.invalid("You've already made an offer for this run.")
  }

  Proposal { deal, note } = proposal
  latest = Offer { side: :company, author_id: user.id, deal, note, sent_at: tx.now }
  db.talks.insert((run_id, user.id), Private(user.id, Talks { latest }))
  notices.tell(edit tx, :house, :new_offer, run_id, user.id)
}

// Any later offer, from either side. It replaces the latest one.
export mutation counter(
  user: User,
  edit db: State,
  edit tx: Tx,
  seen: Seen<Position>,
  proposal: Proposal,
) {
  // The offer is saved as it was typed, and replaces the one that the person saw.
  spec key = (seen.value.run_id, seen.value.company_id)
  claim if succeeds {
    is_current(old db, seen.value)
      and saved_talks(db, key) is some(saved)
      and (saved.latest.deal, saved.latest.note) == (proposal.deal, proposal.note)
      and saved.latest.answer is none
      and touches_only(old db, db, key)
  }

  claim succeeds
    == (side_that_may_move(old db, user, seen.value, old tx.now) is some(side)
      and (seen.value.answer is not none or proposal.deal != seen.value.deal)
      and is_enabled(old tx, key.1)
      and saved_talks(old db, key) is some(was)
      and talks.sent_by(was, side) < 50)

  // It's a move that `State.rules` allows. Their proofs need these two said separately.
  claim if succeeds {
    side_that_may_move(old db, user, seen.value, old tx.now) is some(side)
      and saved_talks(old db, key) is some(was)
      and saved_talks(db, key) is some(saved)
      and talks.is_fair_move(was, saved, side)
  }

  claim if succeeds {
    db.talks.differs_only_at(old db.talks, key)
      and saved_talks(db, key) is some(saved)
      and saved.latest.records_move(user.id, old tx.now)
      and (tx.user_id, tx.now) == (old tx.user_id, old tx.now)
  }

  // The other side is told once, or not at all if this is a revision.
  claim if succeeds {
    saved_talks(old db, key) is some(was)
      and saved_talks(db, key) is some(saved)
      and notices.tell.calls.size == if was.latest.is_revised_by(saved.latest) { 0 } else { 1 }
  }

  opened = current_talks(db, user, seen, tx.now)
  access.check_is_enabled(tx, opened.company_id)
  Proposal { deal, note } = proposal
  Talks { earlier, latest } = opened.talks
  if latest.answer is none and deal == latest.deal {
    fail calls.invalid("Those terms are already on the table. Change at least one of them.")
  }

  if not opened.talks.has_offers_left(opened.side) {
    fail calls.invalid("You have no offers left, since each side may send {offers_per_side}.")
  }

  offer = Offer { side: opened.side, author_id: user.id, deal, note, sent_at: tx.now }
  save(edit db, opened, Talks { earlier: earlier + [latest], latest: offer })
  if not latest.is_revised_by(offer) { tell_other_side(edit tx, opened, :new_offer) }
}

// Accepts, declines or withdraws the latest offer. Accepting it books the run.
export mutation answer(
  user: User,
  edit db: State,
  edit tx: Tx,
  seen: Seen<Position>,
  given: Answer,
) {
  // The answer that was given is saved, on the offer that the person saw.
  spec key = (seen.value.run_id, seen.value.company_id)
  claim if succeeds {
    is_current(old db, seen.value)
      and saved_talks(db, key) is some(saved)
      and (saved.latest.deal, saved.latest.answer) == (seen.value.deal, some(given))
      and touches_only(old db, db, key)
  }

  claim succeeds
    == (side_that_may_move(old db, user, seen.value, old tx.now) is some(side)
      and saved_talks(old db, key) is some(was)
      and was.latest.answer is none
      and (side == was.latest.side) == (given is :withdrawn)
      and (given is not :accepted or is_enabled(old tx, key.1)))

  opened = current_talks(db, user, seen, tx.now)
  access.check_may_answer(opened.side, opened.talks.latest, given)
  if given is :accepted { access.check_is_enabled(tx, opened.company_id) }
  latest = Offer { ..opened.talks.latest, answer: given, answered_at: tx.now }
  save(edit db, opened, Talks { ..opened.talks, latest })
  if given is :declined { tell_other_side(edit tx, opened, news_of_decline(opened)) }
  if given is :accepted {
    db.bookings.insert(opened.run_id, opened.company_id)
    tell_other_side(edit tx, opened, :accepted)
    notices.tell_bidders(db, edit tx, :booked_elsewhere, opened.run_id)
  }
}

// A move copies its terms to no other talks, and to no name or run, which everyone can read.
spec fn touches_only(before: State, after: State, key: (Text, Text)) -> Bool {
  after.talks.differs_only_at(before.talks, key)
    and identical(after.names, before.names)
    and identical(after.runs, before.runs)
}

// The side that the user takes, if the run is open and their screen is up to date.
spec fn side_that_may_move(db: State, user: User, seen: Position, now: Moment) -> Side? {
  if not (is_open(db, seen.run_id, now) and is_current(db, seen)) { return none }
  talks.side_of(user.id, user.role, seen.company_id)
}

// Returns the talks that a move is for, if their run is open and they're as the person saw them.
fn current_talks(db: State, user: User, seen: Seen<Position>, now: Moment) -> OpenedTalks {
  claim succeeds == (side_that_may_move(db, user, seen.value, now) is not none)
  claim if succeeds {
    (result.run_id, result.company_id) == (seen.value.run_id, seen.value.company_id)
      and side_that_may_move(db, user, seen.value, now) == some(result.side)
      and saved_talks(db, (result.run_id, result.company_id)) is some(saved)
      and identical(saved, result.talks)
  }

  opened = access.talks_with(db, user, seen.value.run_id, seen.value.company_id)
  _ = access.open_run(db, opened.run_id, now)
  seen.check_unchanged(
    negotiations.position_of(opened),
    message: "The latest offer has changed since you saw it. Look again before you decide.",
  )

  opened
}

fn save(edit db: State, opened: OpenedTalks, take changed: Talks) {
  db.talks.put((opened.run_id, opened.company_id), Private(opened.company_id, changed))
}

fn news_of_decline(opened: OpenedTalks) -> News {
  if opened.talks.has_offers_left(opened.side.other()) { return :declined }
  if opened.talks.has_offers_left(opened.side) { :declined_your_last } else { :declined_for_good }
}

fn tell_other_side(edit tx: Tx, opened: OpenedTalks, news: News) {
  notices.tell(edit tx, opened.side.other(), news, opened.run_id, opened.company_id)
}
