// The board of runs, which the house posts and everyone reads.
import calls { Edit, Seen }
import server/backend { Now, ServerZone, Staff, Tx, User }
import ../share/listing { Listing, RunStatus }
import ./access
import ./notices
import ./state { State }

pub data Run { key id: Text, listing: Listing, status: RunStatus }

pub fn shown(db: State, id: Str, saved: state.Run, now: Moment) -> Run {
  Run { id, listing: saved.listing, status: db.status(id, saved, now) }
}

// Gives every run, in the order that they open.
export query board(_user: User, db: State, now: Now) -> List<Run> {
  db.runs.all()
    .map(row => shown(db, row.key(), row.value(), now))
    .sorted_by(run => run.listing.opens)
}

export query one(_user: User, db: State, now: Now, id: Text) -> Run {
  shown(db, id, access.run(db, id), now)
}

export mutation post(
  _staff: Staff,
  edit db: State,
  edit tx: Tx,
  zone: ServerZone,
  listing: Listing,
) -> Text {
  claim if succeeds {
    db.runs.row(result) is some(run) and run.listing == listing and ends_with_opening_day(run, zone)
  }

  id = tx.new_id()
  db.runs.insert(id, scheduled(listing, zone, tx.now))
  id
}

export mutation update(
  _staff: Staff,
  edit db: State,
  edit tx: Tx,
  zone: ServerZone,
  id: Text,
  change: Edit<Listing>,
) -> Listing {
  claim if succeeds {
    db.runs.row(id) is some(run) and run.listing == result and ends_with_opening_day(run, zone)
  }

  saved = access.open_run(db, id, tx.now)
  if db.has_offers(id) {
    fail calls.invalid(
      "This run has an offer, so it can't be changed. Take it down and post a copy."
    )
  }

  listing = change.over(saved.listing)
  db.runs.put(id, scheduled(listing, zone, tx.now))
  listing
}

export mutation take_down(_staff: Staff, edit db: State, edit tx: Tx, seen: Seen<Run>) {
  id = seen.value.id
  saved = access.open_run(db, id, tx.now)
  seen.check_unchanged(shown(db, id, saved, tx.now))
  db.runs.put(id, state.Run { ..saved, is_taken_down: true })
  notices.tell_bidders(db, edit tx, :taken_down, id)
}

// The deadline is the first moment at which the theater's calendar is past the opening day. Stet's
// time zones promise nothing at the two ends of the calendar.
spec fn ends_with_opening_day(run: state.Run, zone: ServerZone) -> Bool {
  opens = run.listing.opens
  if 0 < opens.year < 9998 {
    opens < zone.to_local(run.deadline).date and every earlier: Moment {
      if earlier < run.deadline { zone.to_local(earlier).date <= opens }
    }
  } else {
    true
  }
}

// Checks a listing's dates, and works out when its offers end.
fn scheduled(listing: Listing, zone: ServerZone, now: Moment) -> state.Run {
  claim if succeeds {
    result.listing == listing
      and listing.opens <= listing.closes
      and now < result.deadline
      and not result.is_taken_down
  }

  claim if succeeds { ends_with_opening_day(result, zone) }

  if listing.closes < listing.opens {
    fail calls.invalid("A run can't close before it opens.", field: "closes")
  }

  next_day =
    listing.opens.plus_days(1) else fail calls.invalid("That's too far ahead.", field: "opens")
  deadline = zone.start_of_day(next_day)
  if deadline <= now { fail calls.invalid("That day has passed.", field: "opens") }

  state.Run { listing, deadline }
}
