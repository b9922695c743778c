// These tests break each rule in `State.rules` on purpose. The mutations never do, so nothing else
// would notice if a rule were weakened or removed.
import ../share/deal { Side }
import ./examples { door_split, flat_rent, spring }
import ./talks { Answer, Offer }

fn spring_run() -> Run { Run { listing: spring(), deadline: Moment.epoch() + 24h } }

fn offer(side: Side, answer: Answer? = none) -> Offer {
  Offer { side, author_id: "", deal: flat_rent, note: "", sent_at: Moment.epoch(), answer }
}

fn save(edit db: State, company: Str, latest: Offer, earlier: List<Offer> = []) {
  db.talks.put(("spring", company), Private(company, Talks { earlier, latest }))
}

// Books the spring run for Ann on these terms.
fn agree(edit db: State, latest: Offer = offer(:company, :accepted)) {
  save(edit db, "ann", latest)
  db.bookings.put("spring", "ann")
}

// There are two open runs, and Ann has made an offer for the one in spring.
fn with_one_offer() -> State {
  var db = State {}
  for id in ["spring", "summer"] { db.runs.insert(id, spring_run()) }
  save(edit db, "ann", offer(:company))
  db
}

// Returns whether the rules let `user_id` make this edit. Hal is the house, and the rest are
// companies.
fn is_allowed(
  user_id: Str,
  before: State = with_one_offer(),
  after_hours: Int = 0,
  make_edit: fn(edit State),
) -> Bool {
  role = if user_id == "hal" { Role.staff } else { Role.company }
  var after = copy before
  var tx = saved_state.fake_tx(user_id, Moment.epoch() + 1h * after_hours, role.rank())
  make_edit(edit after)
  saved_state.run_rules(before, after, edit tx)
  tx.broken_rule is none
}

test "only staff can set someone else's name" {
  expect is_allowed(each("ann", "hal"), db => db.names.put("ann", "Ann"))
  expect not is_allowed("bo", db => db.names.put("ann", "Ann"))
}

test "only the house posts, edits or takes down a run" {
  (id, taken_down) = (each("spring", "fall"), Run { ..spring_run(), is_taken_down: true })
  expect is_allowed("hal", db => db.runs.put(id, taken_down))
  expect not is_allowed("ann", db => db.runs.put(id, taken_down))
}

test "only an open run changes, and its listing only until it has an offer" {
  var changed = spring_run()
  if each(true, false) { changed.listing.room.seats = 10 } else { changed.deadline += 1h }
  expect is_allowed("hal", db => db.runs.put("summer", changed))
  expect not is_allowed("hal", db => db.runs.put("spring", changed))
  expect not is_allowed("hal", after_hours: 24, db => db.runs.put("summer", changed))
  expect not is_allowed("hal", db => db.runs.remove("spring"))
}

test "only an open run takes offers and answers" {
  expect is_allowed("bo", after_hours: 23, db => save(edit db, "bo", offer(:company)))
  expect not is_allowed("bo", after_hours: 24, db => save(edit db, "bo", offer(:company)))

  var closed = with_one_offer()
  if each(true, false) {
    agree(edit closed)
  } else {
    closed.runs.put("spring", Run { ..spring_run(), is_taken_down: true })
  }

  expect not is_allowed("bo", before: closed, db => save(edit db, "bo", offer(:company)))
}

test "a side makes offers only in its own name" {
  first = [offer(:company)]
  expect is_allowed("hal", db => save(edit db, "ann", offer(:house), earlier: first))
  expect is_allowed("ann", db => save(edit db, "ann", offer(:company), earlier: first))
  expect not is_allowed("ann", db => save(edit db, "ann", offer(:house), earlier: first))
  expect not is_allowed(each("hal", "bo"), db => {
    save(edit db, "ann", offer(:company), earlier: first)
  })

  expect not is_allowed(
    "hal",
    db => save(edit db, each("bo", "hal"), offer(each(:house, :company))),
  )
}

test "only the side that received an offer accepts or declines it, and only its maker withdraws it" {
  user_id = each("hal", "ann", "bo")
  expect is_allowed(user_id, db => agree(edit db)) == (user_id == "hal")
  expect is_allowed(user_id, db => save(edit db, "ann", offer(:company, :declined)))
    == (user_id == "hal")
  expect is_allowed(user_id, db => save(edit db, "ann", offer(:company, :withdrawn)))
    == (user_id == "ann")
}

test "an offer that's off the table can't be accepted" {
  var answered = with_one_offer()
  save(edit answered, "ann", offer(:company, each(:declined, :withdrawn)))
  expect not is_allowed("hal", before: answered, db => agree(edit db))
}

test "an offer is never rewritten or erased" {
  rewritten = Offer { ..offer(:company), deal: door_split }
  expect not is_allowed("ann", db => save(edit db, "ann", rewritten))
  expect not is_allowed("hal", db => save(edit db, "ann", offer(:house), earlier: [rewritten]))
  expect not is_allowed("hal", db => agree(edit db, latest: Offer {
    ..rewritten,
    answer: :accepted,
  }))

  expect not is_allowed(each("hal", "ann"), db => db.talks.remove(("spring", "ann")))
}

test "an acceptance and a booking go together, and a booking is never undone" {
  expect not is_allowed("hal", db => save(edit db, "ann", offer(:company, :accepted)))
  expect not is_allowed("hal", db => db.bookings.put("spring", each("ann", "bo")))

  var booked = with_one_offer()
  agree(edit booked)
  expect not is_allowed("hal", before: booked, db => db.bookings.remove("spring"))
  expect not is_allowed("hal", before: booked, db => db.bookings.put("spring", "bo"))
}
