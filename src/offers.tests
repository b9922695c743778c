// These scenes call the server directly, as anyone could.
import calls { Edit, ExportCall }
import server/scenarios { TestClient }
import ../share/stage { Stage }
import ./account { joined, signed_in }
import ./examples { door_split, flat_rent, mixed, spring }
import ./main { play }
import ./negotiations { Negotiation }
import ./people

with scenarios

// ## Helpers, which the page's tests use too

pub fn proposing(company: TestClient, run_id: Str, deal: Deal, note: Note = "") -> ExportCall<()> {
  Server.offers.propose(Seen.of(company.send(Server.runs.one(run_id))), Proposal { deal, note })
}

// One company's negotiation for one run.
pub data Table { house: TestClient, company: TestClient, run_id: Text }

// Has a new company make its first offer for a run.
pub fn bid(house: TestClient, run_id: Str, name: Str, deal: Deal, note: Note = "") -> Table {
  company = joined(name)
  company.send(proposing(company, run_id, deal, note: note))
  Table { house, company, run_id }
}

// Posts the spring run, for which Ann offers a flat rent.
pub fn first_offer() -> Table {
  house = signed_in("admin")
  bid(house, house.send(Server.runs.post(spring())), "ann", flat_rent)
}

pub fn Table.now(self) -> Negotiation {
  @company.send(Server.negotiations.mine(@run_id)) else panic("it has made an offer")
}

pub fn Table.countering(self, deal: Deal, note: Note = "") -> ExportCall<()> {
  Server.offers.counter(Seen.of(@now().summary.position), Proposal { deal, note })
}

pub fn Table.answering(self, given: Answer) -> ExportCall<()> {
  Server.offers.answer(Seen.of(@now().summary.position), given)
}

pub fn Table.for_house(self) -> Negotiation {
  @house.send(Server.negotiations.one(@run_id, @now().summary.position.company_id))
}

fn Table.stages(self) -> (Stage, Stage) { (@for_house().summary.stage, @now().summary.stage) }

// ## Taking turns

test "the sides trade offers until one accepts, which books the run and ends its other talks" {
  play(() => {
    ann = first_offer()
    bo = bid(ann.house, ann.run_id, "bo", mixed)
    expect ann.stages() == (:your_turn, :their_turn)
    ann.house.send(ann.countering(door_split, note: "Share the risk?"))
    expect ann.stages() == (:their_turn, :your_turn)
    ann.company.send(ann.answering(:accepted))

    expect ann.stages() == (:agreed, :agreed)
    expect ann.now().offers.map(it => (it.side, it.deal, it.answer))
      == [(:company, flat_rent, none), (:house, door_split, some(:accepted))]
    expect bo.stages() == (:booked_elsewhere, :booked_elsewhere)
    expect bo.house.send(bo.answering(:accepted)) fails e
      and e.message == "This run has been booked."
    expect ann.company.send(ann.countering(mixed)) fails e
      and e.message == "This run has been booked."
  })
}

test "nobody accepts their own offer, even after revising it" {
  play(() => {
    ann = first_offer()
    for side in [copy ann.company, ann.house] {
      side.send(ann.countering(mixed))
      side.send(ann.countering(door_split))
      expect side.send(ann.answering(:accepted)) fails e
        and e.message == "Only the side that received an offer can accept it."
    }
  })
}

test "each side is offered just the answers that the server allows it" {
  play(() => {
    ann = first_offer()
    expect ann.now().may_answer == [:withdrawn]
    expect ann.for_house().may_answer == [:accepted, :declined]
    expect ann.company.send(ann.answering(:declined)) fails e and e.kind is :forbidden
    expect ann.house.send(ann.answering(:withdrawn)) fails e and e.kind is :forbidden
  })
}

test "an offer that's declined or withdrawn can't be accepted, but can be made again" {
  play(() => {
    (ann, given) = (first_offer(), each(Answer.declined, Answer.withdrawn))
    (if given is :declined { ann.house } else { ann.company }).send(ann.answering(given))
    expect ann.now().summary.stage.name == given.name and ann.for_house().may_answer.is_empty()
    expect ann.house.send(ann.answering(:accepted)) fails e
      and e.message == "That offer has already been {given.name}."

    ann.company.send(ann.countering(flat_rent))
    ann.house.send(ann.answering(:accepted))
    expect ann.now().offers.map(it => it.answer) == [some(given), some(:accepted)]
  })
}

test "only a company starts the talks, once, and an offer has to change something" {
  play(() => {
    ann = first_offer()
    expect ann.house.send(proposing(ann.house, ann.run_id, mixed)) fails e and e.kind is :forbidden
    expect ann.company.send(proposing(ann.company, ann.run_id, mixed)) fails e
      and e.message == "You've already made an offer for this run."
    expect ann.house.send(ann.countering(flat_rent)) fails e
      and e.message.contains("already on the table")
  })
}

test "the last offer that a negotiation can hold can still be accepted" {
  play(() => {
    ann = first_offer()
    for number in 2..=max_offers {
      ann.company.send(ann.countering(if number % 2 == 0 { mixed } else { door_split }))
    }

    expect ann.house.send(ann.countering(flat_rent)) fails e and e.message.contains("limit of 100")
    ann.house.send(ann.answering(:accepted))
  })
}

test "a run can't be edited once it has an offer" {
  play(() => {
    ann = first_offer()
    var cheaper = spring()
    cheaper.room.ticket_price = 5
    expect ann.house.send(Server.runs.update(ann.run_id, Edit.of(spring(), cheaper))) fails e
      and e.message.contains("This run has an offer")
  })
}

test "a company that has made an offer can't be made part of the house" {
  play(() => {
    ann = first_offer()
    promoting = Server.people.set_role(ann.now().summary.position.company_id, each(:staff, :admin))
    expect ann.house.send(promoting) fails e and e.message.contains("can't join the house")
    expect ann.house.send(Server.people.invite("Ann", "ann@example.com", :staff)) fails _
    expect not ann.company.send(Server.account.is_staff())
  })
}
