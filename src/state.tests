// These tests break each rule in `State.rules` on purpose. The mutations never do, so nothing else
// would notice if a rule were weakened or removed. Each names the rule that has to stop it, so that
// it can't pass because another one did.
import ../share/deal { Side }
import ../share/settlement { Outcome, Payment, Show, Totals }
import ./helpers/examples { door_split, flat_rent, sold, spring }
import ./ledger { Act, Entry, Statement, Verdict }
import ./talks { Answer, Offer }

const allowed = "allowed"
const own_name = "only staff can set someone else's name"
const house_only = "only the house posts, edits or takes down a run"
const fixed_listing = "only an open run changes, and its listing only until it has an offer"
const closed_run = "only an open run takes offers and answers"
const unfair_move = "each side makes only its own moves"
const not_booked = "accepting an offer books the run"
const bad_booking = "a run is booked once and for good, by an accepted offer"
const disabled_booking = "a run isn't booked for a disabled company"
const false_record = "a move is saved with its true author and time"

fn hour(number: Int) -> Moment { Moment.epoch() + 1h * number }

fn spring_run() -> Run { Run { listing: spring(), deadline: hour(24) } }

// An offer from Hal or Ann, which is sent, and perhaps answered, at hour 0.
fn offer(side: Side, answer: Answer? = none) -> Offer {
  Offer {
    side,
    author_id: if side is :house { "hal" } else { "ann" },
    deal: flat_rent,
    note: "",
    sent_at: hour(0),
    answer,
    answered_at: answer.map(_ => hour(0)),
  }
}

fn save(edit db: State, company: Str, latest: Offer, earlier: List<Offer> = []) {
  db.talks.put(("spring", company), Private(company, Talks { earlier, latest }))
}

// Books the spring run for Ann on these terms.
fn agree(edit db: State, latest: Offer = offer(:company, :accepted)) {
  save(edit db, "ann", latest)
  db.bookings.put("spring", "ann")
}

// There are two open runs, and Ann has made an offer for the one in spring.
fn with_one_offer() -> State {
  var db = State {}
  for id in ["spring", "summer"] { db.runs.insert(id, spring_run()) }
  save(edit db, "ann", offer(:company))
  db
}

// Returns the first rule that stops `user_id` from making this edit, or `allowed`. Hal is the
// house, and the rest are companies.
fn verdict(
  user_id: Str,
  before: State = with_one_offer(),
  at_hour: Int = 0,
  make_edit: fn(edit State),
) -> Text {
  role = if user_id == "hal" { Role.staff } else { Role.company }
  var after = copy before
  var tx = saved_state.fake_tx(user_id, hour(at_hour), role.rank())
  make_edit(edit after)
  saved_state.run_rules(before, after, edit tx)
  verdict_of(tx)
}

fn verdict_of(tx: saved_state.Tx) -> Text {
  if tx.broken_rule is some(broken) { "{broken.text()}" } else { allowed }
}

test "only staff can set someone else's name" {
  expect verdict(each("ann", "hal"), db => db.names.put("ann", "Ann")) == allowed
  expect verdict("bo", db => db.names.put("ann", "Ann")) == own_name
}

test "only the house posts, edits or takes down a run" {
  (id, taken_down) = (each("spring", "fall"), Run { ..spring_run(), is_taken_down: true })
  expect verdict("hal", db => db.runs.put(id, taken_down)) == allowed
  expect verdict("ann", db => db.runs.put(id, taken_down)) == house_only
}

test "only an open run changes, and its listing only until it has an offer" {
  var changed = spring_run()
  match each("seats", "price", "shows", "closes", "wording", "deadline") {
    "seats" => changed.listing.room.seats = 10
    "price" => changed.listing.room.ticket_price = 5
    "shows" => changed.listing.performances = 1
    "closes" => changed.listing.closes = changed.listing.opens
    "wording" => changed.listing.description = "Bring your own lights."
    else => changed.deadline += 1h
  }

  expect verdict("hal", db => db.runs.put("summer", changed)) == allowed
  expect verdict("hal", db => db.runs.put("spring", changed)) == fixed_listing
  expect verdict("hal", at_hour: 24, db => db.runs.put("summer", changed)) == fixed_listing
  expect verdict("hal", db => db.runs.remove("spring")) == fixed_listing
}

test "a run that's taken down isn't put back, and one that's booked isn't taken down" {
  taken_down = Run { ..spring_run(), is_taken_down: true }
  var before = with_one_offer()
  before.runs.put("summer", taken_down)
  agree(edit before)
  expect verdict("hal", before: before, db => db.runs.put("summer", spring_run())) == fixed_listing
  expect verdict("hal", before: before, db => db.runs.put("spring", taken_down)) == fixed_listing
}

test "only an open run takes offers and answers" {
  bos = Offer { ..offer(:company), author_id: "bo" }
  for (at_hour, expected) in [(23, allowed), (24, closed_run)] {
    sent = Offer { ..bos, sent_at: hour(at_hour) }
    accepted = Offer { ..offer(:company, :accepted), answered_at: hour(at_hour) }
    expect verdict("bo", at_hour: at_hour, db => save(edit db, "bo", sent)) == expected
    expect verdict("hal", at_hour: at_hour, db => agree(edit db, latest: accepted)) == expected
  }

  var closed = with_one_offer()
  if each(true, false) {
    agree(edit closed)
  } else {
    closed.runs.put("spring", Run { ..spring_run(), is_taken_down: true })
  }

  expect verdict("bo", before: closed, db => save(edit db, "bo", bos)) == closed_run
  expect verdict("bo", before: State {}, db => save(edit db, "bo", bos)) == closed_run
}

test "a side makes offers only in its own name" {
  first = [offer(:company)]
  expect verdict("hal", db => save(edit db, "ann", offer(:house), earlier: first)) == allowed
  expect verdict("ann", db => save(edit db, "ann", offer(:company), earlier: first)) == allowed
  expect verdict("ann", db => save(edit db, "ann", offer(:house), earlier: first)) == unfair_move
  expect verdict(each("hal", "bo"), db => save(edit db, "ann", offer(:company), earlier: first))
    == unfair_move
  expect verdict("hal", db => save(edit db, each("bo", "hal"), offer(each(:house, :company))))
    == unfair_move
}

test "a company's talks can't be saved where a rival could open them" {
  talks = Talks { earlier: [offer(:company)], latest: offer(:house) }
  expect verdict("hal", db => db.talks.put(("spring", "ann"), Private("bo", talks))) == unfair_move
}

test "only the side that received an offer accepts or declines it, and only its maker withdraws it" {
  user_id = each("hal", "ann", "bo")
  only_hal = if user_id == "hal" { allowed } else { unfair_move }
  only_ann = if user_id == "ann" { allowed } else { unfair_move }
  expect verdict(user_id, db => agree(edit db)) == only_hal
  expect verdict(user_id, db => save(edit db, "ann", offer(:company, :declined))) == only_hal
  expect verdict(user_id, db => save(edit db, "ann", offer(:company, :withdrawn))) == only_ann
}

test "an offer that's off the table can't be accepted" {
  var answered = with_one_offer()
  save(edit answered, "ann", offer(:company, each(:declined, :withdrawn)))
  expect verdict("hal", before: answered, db => agree(edit db)) == unfair_move
}

test "an offer is never rewritten or erased" {
  rewritten = each(
    Offer { ..offer(:company), deal: door_split },
    Offer { ..offer(:company), note: "We'll paint the stage." },
    Offer { ..offer(:company), author_id: "hal" },
    Offer { ..offer(:company), sent_at: hour(1) },
  )
  accepted = Offer { ..rewritten, answer: :accepted, answered_at: hour(0) }
  expect verdict("ann", db => save(edit db, "ann", rewritten)) == unfair_move
  expect verdict("hal", db => save(edit db, "ann", offer(:house), earlier: [rewritten]))
    == unfair_move
  expect verdict("hal", db => agree(edit db, latest: accepted)) == unfair_move
  expect verdict(each("hal", "ann"), db => db.talks.remove(("spring", "ann"))) == unfair_move
}

test "an acceptance and a booking go together, and a booking is never undone" {
  expect verdict("hal", db => save(edit db, "ann", offer(:company, :accepted))) == not_booked
  expect verdict("hal", db => db.bookings.put("spring", each("ann", "bo"))) == bad_booking

  var booked = with_one_offer()
  agree(edit booked)
  expect verdict("hal", before: booked, db => db.bookings.remove("spring")) == bad_booking
  expect verdict("hal", before: booked, db => db.bookings.put("spring", "bo")) == bad_booking
}

test "a run isn't booked for a disabled company" {
  var tx = saved_state.fake_tx("hal", hour(0), Role.staff.rank())
  id = members.add_account(edit tx, "cy", members.no_password(), database).id
  is_disabled = each(true, false)
  if is_disabled {
    members.disable(edit tx, id, members.allowed_by_app(), database)
  }

  var before = with_one_offer()
  save(edit before, id, offer(:company))
  var after = copy before
  save(edit after, id, offer(:company, :accepted))
  after.bookings.put("spring", id)
  saved_state.run_rules(before, after, edit tx)
  expect verdict_of(tx) == if is_disabled { disabled_booking } else { allowed }
}

test "an offer is saved with its sender's id and the time that it was sent" {
  (first, honest) = ([offer(:company)], Offer { ..offer(:house), sent_at: hour(2) })
  false_one = each(
    Offer { ..honest, author_id: "ann" },
    Offer { ..honest, sent_at: hour(0) },
    Offer { ..honest, answered_at: hour(2) },
  )
  expect verdict("hal", at_hour: 2, db => save(edit db, "ann", honest, earlier: first)) == allowed
  expect verdict("hal", at_hour: 2, db => save(edit db, "ann", false_one, earlier: first))
    == false_record
}

test "an answer is saved with the time that it was given" {
  (honest, declined) = (some(hour(2)), offer(:company, :declined))
  for answered_at in [honest, some(declined.sent_at), some(hour(3)), none] {
    expect verdict("hal", at_hour: 2, db => save(edit db, "ann", Offer { ..declined, answered_at }))
      == if answered_at == honest { allowed } else { false_record }
  }
}

// ## Settlements

const unfair_entry = "a settlement only gains an entry that's its side's to make"
const false_entry = "an entry is saved with its true author and time"

const blank = Ledger.blank(8)

fn entry(act: Act, by: Str = "hal") -> Entry { Entry { act, author_id: by, at: hour(0) } }

fn first_count(outcome: Outcome = sold(40)) -> Act { :show(Show { number: 1 }, outcome) }

fn put_ledger(edit db: State, saved: Ledger, company: Str = "ann") {
  db.ledgers.put(("spring", company), Private(company, saved))
}

// The spring run is booked for Ann, and this is its settlement.
fn with_ledger(saved: Ledger) -> State {
  var db = with_one_offer()
  agree(edit db)
  if saved != blank { put_ledger(edit db, saved) }
  db
}

fn verdict_on(act: Act, by: Str = "hal", was: Ledger = blank) -> Text {
  verdict(by, before: with_ledger(was), db => put_ledger(edit db, was.plus(entry(act, by: by))))
}

test "only the house counts a show, within the seats, for the company that booked the run" {
  expect verdict_on(first_count(sold(40, by_company: 20))) == allowed
  expect verdict_on(first_count(sold(40, by_company: 21))) == unfair_entry
  expect verdict_on(first_count(), by: each("ann", "bo")) == unfair_entry

  counted = blank.plus(entry(first_count()))
  expect verdict("hal", db => put_ledger(edit db, counted)) == unfair_entry
  expect verdict(
    "hal",
    before: with_ledger(blank),
    db => put_ledger(edit db, counted, company: "bo"),
  ) == unfair_entry
}

test "a settlement's history is never rewritten or erased, and nothing changes without an entry" {
  counted = blank.plus(entry(first_count()))
  before = with_ledger(counted)
  corrected = counted.plus(entry(:show(counted.shows[0], sold(39))))
  expect verdict("hal", before: before, db => put_ledger(edit db, corrected)) == allowed
  for forged in [
    Ledger { ..corrected, history: corrected.history[1..] },
    Ledger { ..corrected, history: counted.history },
    counted.plus(entry(first_count(sold(39)))),
  ] {
    expect verdict("hal", before: before, db => put_ledger(edit db, forged)) == unfair_entry
  }

  expect verdict("hal", before: before, db => db.ledgers.remove(("spring", "ann"))) == unfair_entry
}

test "an entry is saved with its author's id and the time that it was made" {
  honest = entry(first_count())
  forged = blank.plus(each(Entry { ..honest, author_id: "ann" }, Entry { ..honest, at: hour(1) }))
  expect verdict("hal", before: with_ledger(blank), db => put_ledger(edit db, forged))
    == false_entry
}

test "only the house records a payment, and voids it once, as it was recorded" {
  deposit = Payment { number: 1, payer: :company, amount: 500 }
  paid = blank.plus(entry(:payment(deposit)))
  for by in ["hal", "ann", "bo"] {
    expected = if by == "hal" { allowed } else { unfair_entry }
    expect verdict_on(:payment(deposit), by: by) == expected
    expect verdict_on(:void(deposit), by: by, was: paid) == expected
  }

  expect verdict_on(:payment(deposit), was: paid) == unfair_entry
  expect verdict_on(:void(Payment { ..deposit, amount: 5 }), was: paid) == unfair_entry
  voided = paid.plus(entry(:void(deposit)))
  expect verdict_on(:void(each(deposit, voided.payments[0])), was: voided) == unfair_entry
}

// Every show has sold 40 tickets.
fn all_counted() -> Ledger {
  var counted = copy blank
  for show in blank.shows { counted = counted.plus(entry(:show(show, sold(40)))) }
  counted
}

const first_statement = Statement {
  number: 1,
  revision: 8,
  totals: Totals { income: 6_400, house: 2_400, company: 4_000 },
}

test "only the house sends a statement, of the true totals, once every show is counted" {
  (counted, act) = (all_counted(), Act.statement(first_statement))
  expect verdict_on(act, was: counted) == allowed
  expect verdict_on(act, by: "ann", was: counted) == unfair_entry
  expect verdict_on(act, was: counted.plus(entry(act))) == unfair_entry

  nothing = Totals { income: 0, house: 0, company: 0 }
  expect verdict_on(:statement(Statement { ..first_statement, totals: nothing }), was: counted)
    == unfair_entry
  expect verdict_on(:statement(Statement { number: 1, revision: 0, totals: nothing }))
    == unfair_entry
}

test "only the company answers a statement, once, and a confirmed show never changes" {
  sent = all_counted().plus(entry(:statement(first_statement)))
  given = each(Verdict.confirmed, Verdict.disputed("No."))
  (answer, correction) = (Act.answer(first_statement, given), Act.show(sent.shows[0], sold(39)))
  expect verdict_on(answer, by: "ann", was: sent) == allowed
  expect verdict_on(answer, by: each("hal", "bo"), was: sent) == unfair_entry
  for was in [all_counted(), sent.plus(entry(answer)), sent.plus(entry(correction))] {
    expect verdict_on(answer, by: "ann", was: was) == unfair_entry
  }

  expect verdict_on(correction, was: sent.plus(entry(answer)))
    == if given is :confirmed { unfair_entry } else { allowed }
}

test "a statement isn't sent to a disabled company" {
  var tx = saved_state.fake_tx("hal", hour(0), Role.staff.rank())
  id = members.add_account(edit tx, "cy", members.no_password(), database).id
  members.disable(edit tx, id, members.allowed_by_app(), database)
  var before = with_one_offer()
  save(edit before, id, offer(:company, :accepted))
  before.bookings.put("spring", id)
  put_ledger(edit before, all_counted(), company: id)
  var after = copy before
  put_ledger(edit after, all_counted().plus(entry(:statement(first_statement))), company: id)
  saved_state.run_rules(before, after, edit tx)
  expect verdict_of(tx) == "a statement isn't sent to a disabled company"
}
