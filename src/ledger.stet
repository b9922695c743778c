// All that has been recorded for one booked run, and what each side may add to it. `State.rules`
// holds every change to this.
import ../share/deal { Deal, Side }
import ../share/listing { Performances, Room }
import ../share/settlement { Outcome, Payment, Show, Totals }

// `revision` is how many changes the shows had had, since two sets of counts may total the same.
pub data Statement { number: Int, revision: Int, totals: Totals }

pub type Complaint = Text
  where not it.is_blank() and it.char_count() <= 1_000,
    "Say what's wrong, in up to 1,000 characters."

pub type Verdict = confirmed | disputed(Complaint)

// Each says enough to be read by itself in the history.
pub type Act =
  | show(was: Show, now: Outcome)
  | payment(Payment)
  | void(Payment)
  | statement(Statement)
  | answer(Statement, Verdict)

pub data Entry { act: Act, author_id: Text, at: Moment }

// How the latest statement stands. It's `counting` if there's none, or it was taken back.
pub type Phase = counting | sent | disputed | confirmed

// `history` has the oldest first, and the other fields are what it has come to.
pub data Ledger {
  shows: List<Show>,
  payments: List<Payment> = [],
  statement_count: Int = 0,
  phase: Phase = :counting,
  history: List<Entry> = [],
}

// A booked run has no row until something is recorded for it, and reads as this.
pub fn Ledger.blank(performances: Performances) -> Ledger {
  Ledger { shows: List.filled_by(performances, i => Show { number: i + 1 }) }
}

pub fn Ledger.show(self, number: Int) -> Show? {
  if 1 <= number <= @shows.size { @shows[number - 1] } else { none }
}

pub fn Ledger.payment(self, number: Int) -> Payment? {
  if not (1 <= number <= @payments.size) { return none }
  if @payments[number - 1].number != number { panic("payments are numbered in order") }
  @payments[number - 1]
}

// The statement that's unanswered, or else the one that could be sent now.
pub fn Ledger.statement(self, deal: Deal, room: Room) -> Statement? {
  // The rules and the exports both call this, so only these claims would notice a mistake in it.
  claim (result is none)
    == (@phase is :confirmed or any show in @shows { show.outcome is :uncounted })
  claim if @phase is :sent and result is some(waiting) { waiting.number == @statement_count }

  if @phase is :confirmed or @shows.any(show => show.outcome is :uncounted) { return none }
  Statement {
    number: if @phase is :sent { @statement_count } else { @statement_count + 1 },
    revision: @shows.sum(show => show.revision),
    totals: settlement.totals(@shows, deal, room),
  }
}

pub fn Ledger.allows(self, side: Side, act: Act, deal: Deal, room: Room) -> Bool {
  if (side is :company) != (act is :answer(_, _)) { return false }
  match act {
    :show(was, now) => @phase is not :confirmed
      and @show(was.number) == was
      and now != was.outcome
      and now.fits(room)
    :payment(paid) => paid.number == @payments.size + 1 and not paid.is_void
    :void(paid) => @payment(paid.number) == paid and not paid.is_void
    :statement(sent) => @phase is not :sent and @statement(deal, room) == sent
    :answer(sent, _) => @phase is :sent and @statement(deal, room) == sent
  }
}

// The ledger has to allow the entry's act.
pub fn Ledger.plus(self, entry: Entry) -> Ledger {
  claim result.history == @history + [entry]

  var next = copy self
  match entry.act {
    :show(was, now) => {
      next.shows[was.number - 1] = Show { ..was, outcome: now, revision: was.revision + 1 }
      if @phase is :sent { next.phase = :counting }
    }
    :payment(paid) => next.payments.push(paid)
    :void(paid) => next.payments[paid.number - 1].is_void = true
    :statement(_) => {
      next.statement_count += 1
      next.phase = :sent
    }
    :answer(_, :confirmed) => next.phase = :confirmed
    :answer(_, :disputed(_)) => next.phase = :disputed
  }

  next.history.push(entry)
  next
}

// Whether `side` can turn `before` into `after` by one entry.
pub fn is_fair_entry(before: Ledger, after: Ledger, side: Side, deal: Deal, room: Room) -> Bool {
  // Nothing in the history is rewritten or erased.
  claim if result {
    after.history.size == before.history.size + 1
      and after.history[..before.history.size] == before.history
  }

  // Confirmed counts never change, and nor do those of a statement that can still be answered.
  claim if result and before.phase is :confirmed { after.phase is :confirmed }
  claim if result and after.phase is :confirmed | :sent { after.shows == before.shows }

  // All that the company can do is to answer a statement, once, and the house can't do that.
  claim if result {
    (side is :company) == (after.phase != before.phase and after.phase is :confirmed | :disputed)
  }

  claim if result and side is :company {
    before.phase is :sent and (after.shows, after.payments) == (before.shows, before.payments)
  }

  // Each statement has a number of its own, leaves out no show, and has the shows' true totals.
  spec is_sending = after.phase is :sent and before.phase is not :sent
  claim if result {
    after.statement_count == before.statement_count + (if is_sending { 1 } else { 0 })
  }

  claim if result and is_sending {
    after.history.last()?.act is some(:statement(sent))
      and sent.number == after.statement_count
      and sent.totals == settlement.totals(before.shows, deal, room)
      and every show in before.shows { show.outcome is not :uncounted }
  }

  // A show isn't added or removed, or given more tickets than there are seats.
  claim if result {
    after.shows.size == before.shows.size and every i in 0..after.shows.size {
      if after.shows[i] != before.shows[i] and after.shows[i].outcome is :counted(sales) {
        sales.by_house + sales.by_company <= room.seats
      }
    }
  }

  // All that can happen to a payment is to be voided, and no payment changes a show or a statement.
  claim if result {
    after.payments.size >= before.payments.size and every i in 0..before.payments.size {
      after.payments[i] == before.payments[i]
        or after.payments[i] == Payment { ..before.payments[i], is_void: true }
    }
  }

  claim if result and after.payments != before.payments {
    (after.shows, after.phase) == (before.shows, before.phase)
  }

  // Nor is an entry refused if it's allowed.
  claim if after.history.last() is some(last) and before.allows(side, last.act, deal, room) {
    if after == before.plus(last) { result }
  }

  entry = after.history.last() else return false
  before.allows(side, entry.act, deal, room) and after == before.plus(entry)
}
