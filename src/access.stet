// Who may see and do what. Queries and mutations get their rows from these functions, and don't
// test the user themselves. The exports that only the house may call take `Staff`.
import calls
import server/backend { Staff, Tx, User }
import server/members { Members }
import server/private_rows { Private }
import ../share/deal { Deal, Side }
import ../share/listing { Listing }
import ./account
import ./facts { saved_ledger, saved_talks }
import ./ledger { Ledger }
import ./roles
import ./state { Run, State }
import ./talks { Answer, Offer, Talks }

// Everyone who is signed in may see every run.
pub fn run(db: State, id: Str) -> Run {
  db.runs.get(id) else fail calls.not_found("There's no such run.")
}

// Returns a run that can still be changed or bid for, and otherwise says why it can't.
pub fn open_run(db: State, id: Str, now: Moment) -> Run {
  saved = run(db, id)
  match db.status(id, saved, now) {
    :open => saved
    :booked => fail calls.invalid("This run has been booked.")
    :taken_down => fail calls.invalid("The house has taken this run down.")
    :expired => fail calls.invalid("This run's opening day has passed.")
  }
}

// ## Talks

// One company's talks for one run, the side that the user takes in them, and whatever has been
// recorded since they were agreed.
pub data OpenedTalks { run_id: Text, company_id: Text, side: Side, talks: Talks, ledger: Ledger? }

// This is the only way that an export can look inside saved talks, or a saved settlement.
pub fn open(
  user: User,
  run_id: Str,
  stored: Private<Talks>,
  recorded: Private<Ledger>?,
) -> OpenedTalks? {
  claim if result is not none { stored.owner == user.id or user.role >= 1 }

  side = try talks.side_of(user.id, user.role, stored.owner)
  reader = private_rows.read_as(stored.owner)
  opened = try stored.read(reader)
  OpenedTalks {
    run_id,
    company_id: stored.owner,
    side,
    talks: opened,
    ledger: recorded?.read(reader),
  }
}

pub fn find_talks(db: State, user: User, run_id: Str, company_id: Str) -> OpenedTalks? {
  stored = try db.talks.get((run_id, company_id))
  open(user, run_id, stored, db.ledgers.get((run_id, company_id)))
}

// A rival gets the same answer whether or not they exist.
pub fn talks_with(db: State, user: User, run_id: Str, company_id: Str) -> OpenedTalks {
  find_talks(db, user, run_id, company_id) else fail calls.not_found("There's no such negotiation.")
}

// The house has a part in every company's talks, and a company only in its own.
pub fn all_talks(db: State, user: User) -> List<OpenedTalks> {
  claim if succeeds and user.role < 1 {
    every opened in result {
      opened.company_id == user.id and saved_talks(db, (opened.run_id, user.id)) == opened.talks
    }
  }

  keys = if roles.is_house(user.role) {
    db.talks.all().keys()
  } else {
    db.talks.all_with_key(it => it.company, user.id).keys()
  }

  keys.filter_map(key => find_talks(db, user, key.0, key.1))
}

pub fn talks_for_run(db: State, user: User, run_id: Str) -> List<OpenedTalks> {
  keys: List<(Text, Text)> = if roles.is_house(user.role) {
    db.talks.all().under(run_id).keys()
  } else {
    [(run_id, user.id)]
  }

  keys.filter_map(key => find_talks(db, user, key.0, key.1))
}

// ## Settlements

// A booked run, its accepted deal and its settlement, and the side that the user takes in that.
pub data Booking {
  run_id: Text,
  company_id: Text,
  side: Side,
  listing: Listing,
  deal: Deal,
  ledger: Ledger,
}

// Returns none unless these talks booked the run.
pub fn booking_of(db: State, opened: OpenedTalks) -> Booking? {
  if not opened.talks.is_agreed() { return none }
  listing = run(db, opened.run_id).listing
  Booking {
    run_id: opened.run_id,
    company_id: opened.company_id,
    side: opened.side,
    listing,
    deal: opened.talks.latest.deal,
    ledger: opened.ledger else Ledger.blank(listing.performances),
  }
}

// The house has a part in every booking, and a company only in its own.
pub fn all_bookings(db: State, user: User) -> List<Booking> {
  db.bookings.all()
    .map(row => (row.key(), row.value()))
    .filter(key => roles.is_house(user.role) or key.1 == user.id)
    .map(key => booking_of(db, try find_talks(db, user, key.0, key.1)))
    .filter_map(found => found)  // The proof of privacy can only follow `db` through a `map`.
}

// Everyone may know whether a run is booked. A rival is refused before it can learn any more.
fn booking(db: State, user: User, run_id: Str) -> Booking {
  claim succeeds == (side_in(db, user, run_id) is not none)
  claim if succeeds {
    side_in(db, user, run_id) == result.side and is_as_saved(result, db, run_id)
  }

  company_id = db.bookings.get(run_id) else fail calls.not_found("This run isn't booked.")
  opened = talks_with(db, user, run_id, company_id)
  if opened.company_id != company_id { panic("a company owns its talks") }
  booking_of(db, opened) else panic("a run is booked by an accepted offer")
}

pub fn booking_for_house(db: State, staff: Staff, tx: Tx, run_id: Str) -> Booking {
  claim succeeds == (side_in(db, User.of_staff(staff), run_id) == some(:house))
  claim if succeeds {
    result.company_id != tx.user_id and is_as_saved(result, db, run_id)
  }

  // The rules go by `tx.user_id`, and a proof doesn't know that this is the same person.
  user = User.of_staff(staff)
  if user.id != tx.user_id { panic("a change is made for its caller") }
  found = booking(db, user, run_id)
  if found.side is not :house { fail calls.forbidden("Only the house keeps the settlement.") }
  found
}

pub fn booking_for_company(db: State, user: User, run_id: Str) -> Booking {
  claim succeeds == (side_in(db, user, run_id) == some(:company))
  claim if succeeds { is_as_saved(result, db, run_id) }

  found = booking(db, user, run_id)
  if found.side is not :company {
    fail calls.forbidden("Only the company can answer a statement.")
  }

  found
}

// The side that the user takes in a run's settlement, if it has one.
spec fn side_in(db: State, user: User, run_id: Text) -> Side? {
  if saved_ledger(db, run_id) is none { return none }
  talks.side_of(user.id, user.role, try db.bookings.row(run_id))
}

spec fn is_as_saved(found: Booking, db: State, run_id: Text) -> Bool {
  found.run_id == run_id
    and db.bookings.row(run_id) == found.company_id
    and db.runs.row(run_id)?.listing == found.listing
    and saved_talks(db, (run_id, found.company_id))?.latest.deal == found.deal
    and saved_ledger(db, run_id) is some(saved)
    and identical(saved, found.ledger)
}

// ## People

// What a user is told about someone. Anyone can take any name, so the house also gets an address.
pub data Person { name: Text, email: Text?, is_disabled: Bool }

// What one user may know of the accounts. The house has them all. A company has none, and knows
// only whether it has itself been disabled since its request arrived.
pub type Directory { accounts: read Members? = none, disabled_id: Text? = none }

pub const names_only = Directory {}

pub fn directory(accounts: Members, user: User) -> Directory {
  claim if user.role < 1 {
    identical(result, names_only) or identical(result, Directory { disabled_id: user.id })
  }

  claim if user.role >= 1 {
    every id: Text { result.accounts?.get(id)?.name == accounts.get(id)?.name }
  }

  if roles.is_house(user.role) { return Directory { accounts } }
  if is_disabled(accounts, user.id) { Directory { disabled_id: user.id } } else { names_only }
}

pub fn Directory.person(self, db: State, id: Str) -> Person {
  claim result.email == @accounts?.get(id)?.name

  member = @accounts?.get(id)
  Person {
    name: account.name_of(db, id),
    email: member?.name,
    is_disabled: member?.disabled == true or @disabled_id == id,
  }
}

// ## Checks

// `user.role` was read when the request arrived, and a promotion may have been saved since.
pub fn check_is_company(user: User, tx: Tx) {
  if roles.is_house(user.role) or roles.is_house(tx.members.get(user.id)?.role else 0) {
    fail calls.forbidden("Only a company can make the first offer.")
  }
}

pub fn is_disabled(accounts: Members, id: Str) -> Bool { accounts.get(id)?.disabled == true }

// This reads the account inside the change, so it can't be disabled between the check and the save.
pub fn check_is_enabled(tx: Tx, company_id: Str) {
  if is_disabled(tx.members, company_id) {
    fail calls.invalid(
      "This company's account is disabled, so it can't be booked or sent an offer."
    )
  }
}

pub fn check_may_answer(side: Side, offer: Offer, answer: Answer) {
  // The rules would all hold if every answer were refused, so this claims exactly when one isn't.
  claim succeeds == (offer.answer is none and (side == offer.side) == (answer is :withdrawn))

  if offer.allows(side, answer) { return }
  if offer.answer is some(given) {
    fail calls.invalid("That offer has already been {given.name}.")
  }

  fail calls.forbidden(match answer {
    :accepted => "Only the side that received an offer can accept it."
    :declined => "Only the side that received an offer can decline it."
    :withdrawn => "Only the side that made an offer can withdraw it."
  })
}

// The house sees every company's terms, so a company that has made an offer can't become part of
// it.
pub fn check_may_hold_role(db: State, user_id: Str, role: roles.Role) {
  claim if succeeds and role is not :company {
    every run_id: Text { db.talks.row((run_id, user_id)) is none }
  }

  if roles.is_house(role.rank()) and db.talks.count_by(it => it.company, user_id) > 0 {
    fail calls.invalid(
      "This company has made offers, so it can't join the house. Invite another address."
    )
  }
}
