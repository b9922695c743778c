// What each side is shown of its talks. offers.stet has the moves.
import server/backend { Now, Request, ServerZone, User }
import server/members { Members }
import ../share/deal { Deal, Side }
import ../share/listing { Room, RunStatus }
import ../share/stage { NextOffer, Stage }
import ../share/settlement { debt }
import ./access { Directory, OpenedTalks, Person }
import ./facts { is_current }
import ./ledger { Ledger }
import ./runs { Run }
import ./settlements { Settlement }
import ./state { database, State }
import ./talks { Answer }

// The latest offer as someone saw it. A move passes this back, and is refused if it's out of date.
pub data Position { run_id: Text, company_id: Text, number: Int, deal: Deal, answer: Answer? }

// `is_agreed` stays true at every stage of a settlement, and `is_waiting` is for the reader's move.
// Every email address in this file is none unless the reader is the house.
pub data Summary {
  key id: Text,
  run: Run,
  company: Text,
  company_email: Text?,
  position: Position,
  my_side: Side,
  stage: Stage,
  is_agreed: Bool,
  is_waiting: Bool,
  updated_at: Moment,
}

pub data Offer {
  key number: Int,
  side: Side,
  author: Text,
  author_email: Text?,
  deal: Deal,
  note: Text,
  sent_at: Moment,
  answer: Answer?,
}

// `offers` has the oldest first, and is never empty. `settlement` is none until one is accepted.
pub data Negotiation {
  summary: Summary,
  offers: List<Offer>,
  may_answer: List<Answer>,
  next_offer: NextOffer,
  settlement: Settlement?,
}

// A query that takes `db` can't read the accounts, which have the addresses and say who is
// disabled. So these three leave their work to plain functions, which the proofs of privacy are
// about.
export query list(request: Request, user: User, now: Now) -> List<Summary> {
  claim if succeeds {
    any list_in(_, _, asker, _) returned reply { identical(asker, user) and result == reply }
  }

  accounts = database.members()
  database.read(request, db => list_in(db, accounts, user, now))
}

export query for_run(request: Request, user: User, now: Now, run_id: Text) -> List<Summary> {
  claim if succeeds {
    any for_run_in(_, _, asker, _, run) returned reply {
      identical(asker, user) and run == run_id and result == reply
    }
  }

  accounts = database.members()
  database.read(request, db => for_run_in(db, accounts, user, now, run_id))
}

export query one(
  request: Request,
  user: User,
  now: Now,
  zone: ServerZone,
  run_id: Text,
  company_id: Text,
) -> Negotiation {
  claim if succeeds {
    any one_in(_, _, asker, _, _, run, company) returned reply {
      identical(asker, user) and (run, company) == (run_id, company_id) and result == reply
    }
  }

  accounts = database.members()
  database.read(request, db => one_in(db, accounts, user, now, zone, run_id, company_id))
}

// Gives none if the user has made no offer for this run. It needs no accounts, since only a company
// has talks of its own, and nobody who is signed in is disabled.
export query mine(user: User, db: State, now: Now, zone: ServerZone, run_id: Text) -> Negotiation? {
  opened = try access.find_talks(db, user, run_id, user.id)
  shown(db, opened, access.names_only, now, zone)
}

// Gives all that the user has a part in, with the latest news first.
fn list_in(db: State, accounts: Members, user: User, now: Now) -> List<Summary> {
  // A company's list has no entry but its own, and each has the terms that are saved in that row.
  claim if succeeds and user.role < 1 {
    every entry in result {
      entry.position.company_id == user.id and is_current(db, entry.position)
    }
  }

  claim if succeeds and user.role < 1 {
    every entry in result { entry.company_email is none }
  }

  directory = access.directory(accounts, user)
  summaries = access.all_talks(db, user).map(opened => summary_of(db, opened, directory, now))
  summaries.sorted_by(summary => summary.updated_at).reversed()
}

pub fn for_run_in(
  db: State,
  accounts: Members,
  user: User,
  now: Now,
  run_id: Str,
) -> List<Summary> {
  directory = access.directory(accounts, user)
  access.talks_for_run(db, user, run_id).map(opened => summary_of(db, opened, directory, now))
}

pub fn one_in(
  db: State,
  accounts: Members,
  user: User,
  now: Now,
  zone: ServerZone,
  run_id: Str,
  company_id: Str,
) -> Negotiation {
  opened = access.talks_with(db, user, run_id, company_id)
  shown(db, opened, access.directory(accounts, user), now, zone)
}

pub fn position_of(opened: OpenedTalks) -> Position {
  Position {
    run_id: opened.run_id,
    company_id: opened.company_id,
    number: opened.talks.offer_count(),
    deal: opened.talks.latest.deal,
    answer: opened.talks.latest.answer,
  }
}

fn shown(
  db: State,
  opened: OpenedTalks,
  directory: Directory,
  now: Moment,
  zone: ServerZone,
) -> Negotiation {
  summary = summary_of(db, opened, directory, now)
  is_disabled = directory.person(db, opened.company_id).is_disabled
  booking = access.booking_of(db, opened)
  Negotiation {
    offers: offers_of(db, opened, directory),
    may_answer: allowed_answers(opened, summary.run.status, is_disabled),
    next_offer: next_offer_of(
      i_have_any: opened.talks.has_offers_left(opened.side),
      they_have_any: opened.talks.has_offers_left(opened.side.other()),
      is_disabled: is_disabled,
    ),
    settlement: booking.map(booked => settlements.shown(db, booked, directory, now, zone)),
    summary,
  }
}

fn offers_of(db: State, opened: OpenedTalks, directory: Directory) -> List<Offer> {
  var offers = List<Offer>()
  for i, saved in opened.talks.earlier + [opened.talks.latest] {
    talks.Offer { side, author_id, deal, note, sent_at, answer, .. } = saved
    Person { name: author, email: author_email, .. } = directory.person(db, author_id)
    offers.push(Offer { number: i + 1, side, author, author_email, deal, note, sent_at, answer })
  }

  offers
}

fn allowed_answers(opened: OpenedTalks, status: RunStatus, is_disabled: Bool) -> List<Answer> {
  Answer.all.filter(answer => {
    status is :open
      and opened.talks.latest.allows(opened.side, answer)
      and not (is_disabled and answer is :accepted)
  })
}

table next_offer_of(i_have_any: Bool, they_have_any: Bool, is_disabled: Bool) -> NextOffer {
  false | false | _     => :neither
  _     | _     | true  => :not_while_disabled
  true  | true  | false => :either
  true  | false | false => :only_you
  false | true  | false => :only_them
}

fn summary_of(db: State, opened: OpenedTalks, directory: Directory, now: Moment) -> Summary {
  claim if succeeds { result.position == position_of(opened) }
  claim if succeeds {
    result.company_email == directory.person(db, opened.company_id).email
  }

  run = runs.shown(db, opened.run_id, access.run(db, opened.run_id), now)
  Person { name, email, is_disabled } = directory.person(db, opened.company_id)
  latest = opened.talks.latest
  stage = if opened.ledger is some(recorded) {
    settling_stage(recorded, latest.deal, run.listing.room, is_disabled)
  } else {
    stage_of(latest.answer, run.status, is_disabled, is_mine: latest.side == opened.side)
  }

  Summary {
    id: "{opened.run_id}/{opened.company_id}",
    run,
    company: name,
    company_email: email,
    position: position_of(opened),
    my_side: opened.side,
    stage,
    is_agreed: opened.talks.is_agreed(),
    is_waiting: waits_for(stage, opened.side, is_disabled),
    updated_at: opened.ledger?.history.last()?.at else latest.answered_at else latest.sent_at,
  }
}

// The first row that matches wins.
table stage_of(answer: Answer?, status: RunStatus, is_disabled: Bool, is_mine: Bool) -> Stage {
  some(:accepted)  | _                       | _     | _     => :agreed
  _                | :booked                 | _     | _     => :booked_elsewhere
  _                | :taken_down or :expired | _     | _     => :run_closed
  some(:declined)  | :open                   | _     | _     => :declined
  some(:withdrawn) | :open                   | _     | _     => :withdrawn
  none             | :open                   | true  | _     => :account_disabled
  none             | :open                   | false | true  => :their_turn
  none             | :open                   | false | false => :your_turn
}

fn settling_stage(recorded: Ledger, deal: Deal, room: Room, is_disabled: Bool) -> Stage {
  match recorded.phase {
    :counting => :agreed
    :sent => if is_disabled { :account_disabled } else { :statement_sent }
    :disputed => :disputed
    :confirmed => if debt(recorded.shows, recorded.payments, deal, room) is none {
      :settled
    } else {
      :payment_due
    }
  }
}

table waits_for(stage: Stage, side: Side, is_disabled: Bool) -> Bool {
  :your_turn      | _        | _     => true
  :statement_sent | :company | _     => true
  :disputed       | :house   | false => true
  _               | _        | _     => false
}
