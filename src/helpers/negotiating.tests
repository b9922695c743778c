// Negotiations for a scene to start from, and the moves in one. A helper whose name ends in -ing
// only makes a call, so that a test can choose who sends it, and when.
import calls { ExportCall, Seen }
import server/scenarios { TestClient }
import ../../share/deal { Deal, Side }
import ../../share/listing { Listing, Room, Seats }
import ../account { UserName }
import ../negotiations { Negotiation }
import ../offers { Proposal }
import ../people
import ../runs
import ../talks { Answer, Note }
import ./accounts { joined, rename, signed_in }
import ./examples { door_split, flat_rent, mixed, slot, spring }

// The two sides of one negotiation, and the run that it's for.
pub data Parties { house: TestClient, company: TestClient, run_id: Text }

// ## Starting one

pub fn proposing(company: TestClient, run_id: Str, deal: Deal, note: Note = "") -> ExportCall<()> {
  Server.offers.propose(Seen.of(company.send(Server.runs.one(run_id))), Proposal { deal, note })
}

// Has a new company make its first offer for a run.
pub fn bid(house: TestClient, run_id: Str, name: Str, deal: Deal, note: Note = "") -> Parties {
  company = joined(name)
  company.send(proposing(company, run_id, deal, note: note))
  Parties { house, company, run_id }
}

// Posts the spring run, for which Ann offers a flat rent.
pub fn first_offer() -> Parties {
  house = signed_in("admin")
  bid(house, house.send(Server.runs.post(spring())), "ann", flat_rent)
}

// Posts an open run, for the same company to bid for.
pub fn autumn_for(talks: Parties, seats: Seats = 60) -> Parties {
  room = Room { seats, ticket_price: 20 }
  listing = Listing { ..slot("Autumn slot", "2027-10-07", "2027-10-17"), room }
  Parties { ..talks, run_id: talks.house.send(Server.runs.post(listing)) }
}

// ## Reading it

pub fn Parties.now(self) -> Negotiation {
  @company.send(Server.negotiations.mine(@run_id)) else panic("it has made an offer")
}

pub fn Parties.for_house(self) -> Negotiation {
  @house.send(Server.negotiations.one(@run_id, @now().summary.position.company_id))
}

pub fn Parties.company_id(self) -> Text { @now().summary.position.company_id }

pub fn Parties.client(self, side: Side) -> TestClient {
  if side is :house { @house } else { @company }
}

// ## Moves

pub fn Parties.countering(self, deal: Deal, note: Note = "") -> ExportCall<()> {
  Server.offers.counter(Seen.of(@now().summary.position), Proposal { deal, note })
}

pub fn Parties.answering_offer(self, given: Answer) -> ExportCall<()> {
  Server.offers.answer(Seen.of(@now().summary.position), given)
}

// Has a side send this many more offers, one after another.
pub fn Parties.send_offers(self, side: Side, count: Int) {
  first = @now().offers.size + 1
  for number in first..first + count {
    @client(side).send(@countering(if number % 2 == 0 { mixed } else { door_split }))
  }
}

pub fn Parties.rename_company(self, name: UserName) { rename(@company, name) }

// This signs the company out, so `now` and `company_id` stop working.
pub fn Parties.disable_company(self) {
  @house.send(Server.people.set_disabled(@company_id(), true))
}
