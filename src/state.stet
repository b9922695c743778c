// What the server saves, and the rules that it follows. Rows are held in memory, and each change is
// synced to a log on disk before the reply is sent.
import server/members
import server/private_rows { Private }
import server/saved_state
import server/store
import ../share/listing { Listing, RunStatus }
import ./ledger { Ledger }
import ./roles { Role }
import ./talks { Talks }

// A form shows the message that follows each `where`.
pub type UserName = Text
  where not it.is_blank() and it.char_count() <= 100, "Enter a name of up to 100 characters."

// `deadline` is the end of the opening day, in the theater's time zone.
pub data Run { listing: Listing, deadline: Moment, is_taken_down: Bool = false }

pub data TalksIndexes { company: store.Index<Text> }

pub TalksIndexes is store.Indexes<(Text, Text), Private<Talks>> {
  fn add_keys(edit self, key: (Text, Text), _talks: Private<Talks>) { @company.add(key.1) }
}

pub type State {
  // By user id.
  pub names: store.Table<Text, UserName> = store.Table(),
  pub runs: store.Table<Text, Run> = store.Table(),  // by id

  // By run and company. The company owns the row.
  pub talks: store.Table<(Text, Text), Private<Talks>, store.InMemory, TalksIndexes> =
    store.Table(),

  // The company that has booked each run.
  pub bookings: store.Table<Text, Text> = store.Table(),

  // Each booked run's settlement, by run and company. The company owns the row.
  pub ledgers: store.Table<(Text, Text), Private<Ledger>> = store.Table(),
}

pub State is store.Tables

pub const database = saved_state.Database<State>.new()

// Users sign in with an email address that they've shown is theirs. Their session is in a cookie.
pub const store_options: saved_state.Options = saved_state.Options {
  members: members.Options {
    token_transport: :cookie,
    names: :confirmed_emails,
    // So that an admin who leaves can be removed by another. Any admin can then demote or disable
    // the rest.
    top_role: Role.admin.rank(),
  },
}

pub State is saved_state.Stored {
  keeps_members = true
  keeps_jobs = true
  staff_role = Role.staff.rank()  // The lowest rank for an export that takes `Staff`.

  // This runs after every change, whichever mutation, job or sign-up made it. If a rule is broken,
  // nothing is saved. `stet prove` shows that no change breaks one that's `proved`.
  fn rules(before: State, after: State, edit tx: saved_state.Tx) {
    State { names, runs, talks: all_talks, bookings, ledgers } = after
    is_house = roles.is_house(tx.role)

    only_own_name = names.all_changes(before.names, (member_id, _, _) => member_id == tx.user_id)
    tx.guard_rule("only staff can set someone else's name", only_own_name or is_house)

    house_keeps_runs = runs.all_changes(before.runs, (_, _, _) => is_house)
    kept_runs = tx.keeps_rule("only the house posts, edits or takes down a run", house_keeps_runs)
    proved require kept_runs

    kept_listings = tx.keeps_rule(
      "only an open run changes, and its listing only until it has an offer",
      listings_stay_put(before, after, tx.now),
    )
    proved require kept_listings

    kept_closed = tx.keeps_rule(
      "only an open run takes offers and answers",
      moves_are_in_time(before, after, tx.now),
    )
    proved require kept_closed

    booked_are_enabled = bookings.all_changes(before.bookings, (_, _, booking) => {
      company_id = booking else return true
      tx.members.get(company_id)?.disabled != true
    })

    kept_enabled = tx.keeps_rule("a run isn't booked for a disabled company", booked_are_enabled)
    proved require kept_enabled

    // The rest look inside private rows. They're written here, since a helper that could do that
    // would be open to any export too.
    moves_are_fair = all_talks.all_changes(before.talks, (key, old_row, new_row) => {
      side = talks.side_of(tx.user_id, tx.role, key.1) else return false
      reader = private_rows.read_as(key.1)
      stored = new_row else return false
      saved = stored.read(reader) else return false
      stored_before = old_row else return talks.is_fair_move(none, saved, side)
      stored_before.read(reader) is some(was) and talks.is_fair_move(was, saved, side)
    })

    kept_moves = tx.keeps_rule("each side makes only its own moves", moves_are_fair)
    proved require kept_moves

    agreeing_books = all_talks.all_changes(before.talks, (key, _, new_row) => {
      stored = new_row else return true
      saved = stored.read(private_rows.read_as(key.1)) else return true
      not saved.is_agreed() or bookings.get(key.0) == some(key.1)
    })

    kept_agreements = tx.keeps_rule("accepting an offer books the run", agreeing_books)
    proved require kept_agreements

    bookings_are_agreed = bookings.all_changes(before.bookings, (run_id, old_booking, booking) => {
      company_id = booking else return false
      stored = all_talks.get((run_id, company_id)) else return false
      saved = stored.read(private_rows.read_as(company_id)) else return false
      old_booking is none and saved.is_agreed()
    })

    kept_bookings =
      tx.keeps_rule("a run is booked once and for good, by an accepted offer", bookings_are_agreed)
    proved require kept_bookings

    moves_are_recorded = all_talks.all_changes(before.talks, (key, _, new_row) => {
      stored = new_row else return true
      saved = stored.read(private_rows.read_as(key.1)) else return true
      saved.latest.records_move(tx.user_id, tx.now)
    })

    kept_records =
      tx.keeps_rule("a move is saved with its true author and time", moves_are_recorded)
    proved require kept_records

    entries_are_fair = ledgers.all_changes(before.ledgers, (key, old_row, new_row) => {
      side = talks.side_of(tx.user_id, tx.role, key.1) else return false
      reader = private_rows.read_as(key.1)
      listing = runs.get(key.0)?.listing else return false
      deal = all_talks.get(key)?.read(reader)?.latest.deal else return false
      saved = new_row?.read(reader) else return false
      was = old_row?.read(reader) else Ledger.blank(listing.performances)
      bookings.get(key.0) == some(key.1)
        and ledger.is_fair_entry(was, saved, side, deal, listing.room)
    })

    kept_entries =
      tx.keeps_rule("a settlement only gains an entry that's its side's to make", entries_are_fair)
    proved require kept_entries

    entries_are_signed = ledgers.all_changes(before.ledgers, (key, _, new_row) => {
      saved = new_row?.read(private_rows.read_as(key.1)) else return true
      saved.history.last() is some(entry) and entry.author_id == tx.user_id and entry.at == tx.now
    })

    kept_signatures =
      tx.keeps_rule("an entry is saved with its true author and time", entries_are_signed)
    proved require kept_signatures

    recipients_are_enabled = ledgers.all_changes(before.ledgers, (key, _, new_row) => {
      saved = new_row?.read(private_rows.read_as(key.1)) else return true
      saved.history.last()?.act is not some(:statement(_))
        or tx.members.get(key.1)?.disabled != true
    })

    kept_recipients =
      tx.keeps_rule("a statement isn't sent to a disabled company", recipients_are_enabled)
    proved require kept_recipients
  }
}

fn listings_stay_put(before: State, after: State, now: Moment) -> Bool {
  after.runs.all_changes(before.runs, (id, old_run, new_run) => {
    was = old_run else return true
    run = new_run else return false
    is_same = run.listing == was.listing and run.deadline == was.deadline
    before.status(id, was, now) is :open and (is_same or not after.has_offers(id))
  })
}

fn moves_are_in_time(before: State, after: State, now: Moment) -> Bool {
  after.talks.all_changes(before.talks, (key, _, _) => {
    before.runs.get(key.0) is some(run) and before.status(key.0, run, now) is :open
  })
}

pub fn State.has_offers(self, run_id: Str) -> Bool {
  // The rules and the exports both call this, so only its claim would notice a mistake in it.
  claim result == any company_id: Text { @talks.row((run_id, company_id)) is not none }

  @talks.count_under(run_id) > 0
}

pub fn State.status(self, run_id: Str, run: Run, now: Moment) -> RunStatus {
  // The rules and the exports both call this, so only these claims would notice a mistake in it.
  claim (result is :booked) == (@bookings.row(run_id) is not none)
  claim (result is :open)
    == (@bookings.row(run_id) is none and not run.is_taken_down and now < run.deadline)

  if @bookings.has(run_id) { return :booked }
  if run.is_taken_down { return :taken_down }
  if now < run.deadline { :open } else { :expired }
}
