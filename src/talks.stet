// The offers that the house and one company have traded for one run, and the moves that each side
// may make. `State.rules` holds every change to these.
import ../share/deal { Deal, Side }
import ../share/stage { offers_per_side }
import ./roles

pub type Note = Text where it.char_count() <= 1_000, "Keep the note to 1,000 characters."

pub type Answer = accepted | declined | withdrawn

pub data Offer {
  side: Side,  // the side that made it
  author_id: Text,
  deal: Deal,
  note: Note,
  sent_at: Moment,
  answer: Answer? = none,
  answered_at: Moment? = none,
}

// `earlier` has the oldest first. Only `latest` can be answered.
pub data Talks { earlier: List<Offer> = [], latest: Offer }

pub fn Talks.offer_count(self) -> Int { @earlier.size + 1 }
pub fn Talks.is_agreed(self) -> Bool { @latest.answer == some(:accepted) }

// Talks that an earlier release saved may have more from one side than the limit.
pub fn Talks.has_offers_left(self, side: Side) -> Bool {
  claim result == (sent_by(self, side) < 50)

  earlier = @earlier.count(offer => offer.side == side)
  earlier + (if @latest.side == side { 1 } else { 0 }) < offers_per_side
}

// Every offer counts, whoever wrote it and however it was answered.
pub spec fn sent_by(talks: Talks, side: Side) -> Int {
  (talks.earlier + [talks.latest]).count(offer => offer.side == side)
}

// The side that someone takes in a company's talks, or none if they have no part in them.
pub fn side_of(user_id: Str, rank: Int, company_id: Str) -> Side? {
  claim (result == some(:house)) == (rank >= 1 and user_id != company_id)
  claim (result == some(:company)) == (rank < 1 and user_id == company_id)

  if roles.is_house(rank) == (user_id == company_id) { return none }
  if roles.is_house(rank) { :house } else { :company }
}

// Whether `side` may give this answer to an offer.
pub fn Offer.allows(self, side: Side, given: Answer) -> Bool {
  claim result == (@answer is none and (side == @side) == (given is :withdrawn))

  if @answer is not none { return false }
  match given {
    :accepted | :declined => side == @side.other()
    :withdrawn => side == @side
  }
}

// Whether the offer that follows this one only changes its sender's mind, which isn't worth a mail.
pub fn Offer.is_revised_by(self, next: Offer) -> Bool {
  if next.side != @side { return false }
  given = @answer else return true
  given is :withdrawn and @answered_at is some(withdrawn_at) and next.sent_at - withdrawn_at < 1h
}

pub proof fn which_offers_are_mailed(last: Offer, next: Offer) {
  claim if next.side != last.side or last.answer == some(:declined) { not last.is_revised_by(next) }
  claim if next.side == last.side and last.answer is none { last.is_revised_by(next) }
  claim if next.side == last.side
      and last.answer == some(:withdrawn)
      and last.answered_at is some(at) {
    last.is_revised_by(next) == (next.sent_at - at < 1h)
  }

  // Unless the other side has moved, an offer that's news comes an hour or more after the last.
  spec is_left_alone = next.side == last.side
    and (last.answer is none
      or (last.answer == some(:withdrawn) and last.answered_at is some(at) and at >= last.sent_at))
  claim if is_left_alone and not last.is_revised_by(next) { next.sent_at - last.sent_at >= 1h }
}

// Whether the offer says that its last move, which sent it or answered it, was made now. One that's
// being sent also has to name the person who is sending it.
pub fn Offer.records_move(self, user_id: Str, now: Moment) -> Bool {
  if @answer is not none { return @answered_at == some(now) }
  @author_id == user_id and @sent_at == now and @answered_at is none
}

// Whether `side` can turn `before` into `after` by one move. A company starts the talks.
pub fn is_fair_move(before: Talks?, after: Talks, side: Side) -> Bool {
  // Nobody accepts their own offer, or one that was off the table, or changes it as they accept.
  claim if result and after.is_agreed() {
    before is some(was)
      and was.latest.side != side
      and was.latest.answer is none
      and after.latest.deal == was.latest.deal
  }

  // Only the side that received an offer declines it, and only its maker withdraws it.
  claim if result and after.latest.answer is some(given) {
    before is some(was)
      and was.latest.answer is none
      and (was.latest.side == side) == (given is :withdrawn)
  }

  // Nobody makes an offer in the other side's name, or slips in one that was never sent.
  claim if result and after.latest.answer is none { after.latest.side == side }
  claim if result {
    after.earlier.size
      == (before?.offer_count() else 0) - (if after.latest.answer is none { 0 } else { 1 })
  }

  // Nothing that one side does uses up the other side's offers.
  claim if result {
    sent_by(after, side.other()) == if before is some(was) { sent_by(was, side.other()) } else { 0 }
  }

  // No offer is rewritten or erased. All that one can gain is an answer, if it has none yet.
  claim if result and before is some(was) {
    kept = after.earlier.get(was.earlier.size) else after.latest
    after.earlier.size >= was.earlier.size
      and after.earlier[..was.earlier.size] == was.earlier
      and (kept == was.latest
        or (was.latest.answer is none
          and kept == Offer { ..was.latest, answer: kept.answer, answered_at: kept.answered_at }))
  }

  // Nor is an answer refused if it's that side's to give.
  claim if before is some(was) and after.latest.answer is some(given) {
    answered = Offer { ..was.latest, answer: given, answered_at: after.latest.answered_at }
    if was.latest.allows(side, given) and after == Talks { ..was, latest: answered } { result }
  }

  // Nor is a side's own new offer, if it keeps all the earlier ones.
  claim if before is some(was) and after.latest.side == side and after.latest.answer is none {
    if after.earlier == was.earlier + [was.latest] { result }
  }

  is_own_new_offer = after.latest.side == side and after.latest.answer is none
  previous = before else return is_own_new_offer and side is :company and after.earlier.is_empty()
  if is_own_new_offer { return after.earlier == previous.earlier + [previous.latest] }

  answer = after.latest.answer else return false
  answered = Offer { ..previous.latest, answer, answered_at: after.latest.answered_at }
  previous.latest.allows(side, answer)
    and after.latest == answered
    and after.earlier == previous.earlier
}
