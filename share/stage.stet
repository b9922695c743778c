// Where a negotiation stands, for the side that's looking at it.
pub table Stage    | label: Str {
  your_turn        | "Your turn"
  their_turn       | "Awaiting their reply"
  agreed           | "Agreed"
  statement_sent   | "Statement sent"
  disputed         | "Disputed"
  payment_due      | "Payment due"
  settled          | "Settled"
  declined         | "Offer declined"
  withdrawn        | "Offer withdrawn"
  account_disabled | "Account disabled"
  booked_elsewhere | "Went to another company"
  run_closed       | "Run closed"
}

// Whether there's an offer that can be accepted now.
pub fn Stage.is_on_the_table(self) -> Bool { self is :your_turn | :their_turn }

// A negotiation is saved whole at each move, so it can't be left to grow forever.
pub const offers_per_side = 50

// Who can send another offer, for as long as the run is open.
pub type NextOffer = either | only_you | only_them | neither | not_while_disabled
