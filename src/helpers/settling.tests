// Booked runs for a scene to start from, and the moves in a settlement. As in negotiating.tests, a
// helper whose name ends in -ing only makes a call.
import calls { ExportCall, Seen }
import server/scenarios { wait }
import ../../share/deal { Deal, Side }
import ../../share/listing { Listing, Room }
import ../../share/settlement { Outcome, PaymentAmount }
import ../ledger { Statement, Verdict }
import ../negotiations
import ../runs
import ../settlements { Settlement }
import ./accounts { signed_in }
import ./examples { flat_rent, mixed, slot, sold, spring }
import ./negotiating { Parties, bid, proposing }

// ## Starting one

// Books a run for Ann, and returns her negotiation and Bo's, which lost. It's still March 1.
pub fn booked(listing: Listing = spring(), deal: Deal = mixed) -> (Parties, Parties) {
  house = signed_in("admin")
  ann = bid(house, house.send(Server.runs.post(listing)), "ann", deal)
  bo = bid(house, ann.run_id, "bo", flat_rent)
  house.send(ann.answering_offer(:accepted))
  (ann, bo)
}

pub fn wait_for_april_19() { wait(24h * 49) }

// No session lasts from March 1 to the run.
pub fn signed_in_again(talks: Parties, name: Str) -> Parties {
  Parties { ..talks, house: signed_in("admin"), company: signed_in(name) }
}

// The same as `booked`, on April 19.
pub fn played(listing: Listing = spring(), deal: Deal = mixed) -> (Parties, Parties) {
  (ann, bo) = booked(listing: listing, deal: deal)
  wait_for_april_19()
  (signed_in_again(ann, "ann"), signed_in_again(bo, "bo"))
}

// The same as `played`, with every show counted and the statement sent.
pub fn stated() -> (Parties, Parties) {
  (ann, bo) = played()
  count_all(ann)
  ann.house.send(sending(ann))
  (ann, bo)
}

// It's April 19. Ann's spring run has sold 260 of 480 seats, and Bo's in March 350 of 400.
// This returns the negotiations that booked them.
pub fn two_companies_played() -> (Parties, Parties) {
  (spring, lost) = booked()
  room = Room { seats: 200, ticket_price: 10 }
  listing = Listing { ..slot("March slot", "2027-03-10", "2027-03-11"), performances: 2, room }
  march = Parties { ..lost, run_id: lost.house.send(Server.runs.post(listing)) }
  march.company.send(proposing(march.company, march.run_id, mixed))
  march.house.send(march.answering_offer(:accepted))
  wait_for_april_19()

  (ann, bo) = (signed_in_again(spring, "ann"), signed_in_again(march, "bo"))
  count_all(ann)
  for i, count in [200, 150] { bo.house.send(recording(bo, i + 1, sold(count))) }
  (ann, bo)
}

// ## Reading it

// The house reads this, so it works while the company is disabled too.
pub fn settlement_of(talks: Parties) -> Settlement {
  summaries = talks.house.send(Server.negotiations.for_run(talks.run_id))
  winner = summaries.first_where(it => it.position.answer == some(:accepted)) else panic("unbooked")
  talks.house.send(Server.negotiations.one(talks.run_id, winner.position.company_id)).settlement
    else panic("a booked run has a settlement")
}

// ## Moves

pub fn recording(talks: Parties, number: Int, outcome: Outcome) -> ExportCall<()> {
  Server.settlements.record_show(
    talks.run_id,
    Seen.of(settlement_of(talks).shows[number - 1]),
    outcome,
  )
}

// Sells 5, 10, 15, 20, 40, 50, 60 and 60 tickets, all at the house.
pub fn count_all(talks: Parties) {
  for i, count in [5, 10, 15, 20, 40, 50, 60, 60] {
    talks.house.send(recording(talks, i + 1, sold(count)))
  }
}

pub fn paying(talks: Parties, payer: Side, amount: PaymentAmount) -> ExportCall<()> {
  Server.settlements.record_payment(talks.run_id, payer, amount)
}

// If there's no statement to send or answer, this makes one up.
fn seen_statement(talks: Parties) -> Seen<Statement> {
  shown = settlement_of(talks)
  Seen.of(shown.statement else Statement { number: 1, revision: 0, totals: shown.totals })
}

pub fn sending(talks: Parties) -> ExportCall<()> {
  Server.settlements.send_statement(talks.run_id, seen_statement(talks))
}

pub fn answering_statement(talks: Parties, verdict: Verdict) -> ExportCall<()> {
  Server.settlements.answer(talks.run_id, seen_statement(talks), verdict)
}
