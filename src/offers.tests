// These scenes call the server directly, as anyone could.
import calls { Edit, ExportCall }
import tasks
import server/scenarios { TestClient, kill, start, wait }
import ../share/stage { Stage }
import ./account
import ./helpers/accounts { invited, joined, signed_in }
import ./helpers/examples { door_split, flat_rent, mixed, slot, spring }
import ./helpers/negotiating { Parties, bid, first_offer, proposing }
import ./helpers/refusals { none_left }
import ./main { play }
import ./negotiations
import ./people
import ./roles { Role }

with scenarios

fn Parties.stages(self) -> (Stage, Stage) { (@for_house().summary.stage, @now().summary.stage) }

// ## Taking turns

test "the sides trade offers until one accepts, which books the run and ends its other talks" {
  play(() => {
    ann = first_offer()
    bo = bid(ann.house, ann.run_id, "bo", mixed)
    expect ann.stages() == (:your_turn, :their_turn)
    ann.house.send(ann.countering(door_split, note: "Share the risk?"))
    expect ann.stages() == (:their_turn, :your_turn)
    ann.company.send(ann.answering_offer(:accepted))

    expect ann.stages() == (:agreed, :agreed)
    expect ann.now().offers.map(it => (it.side, it.deal, it.answer))
      == [(:company, flat_rent, none), (:house, door_split, some(:accepted))]
    expect bo.stages() == (:booked_elsewhere, :booked_elsewhere)
    expect bo.house.send(bo.answering_offer(:accepted)) fails e
      and e.message == "This run has been booked."
    expect ann.company.send(ann.countering(mixed)) fails e
      and e.message == "This run has been booked."
  })
}

test "nobody accepts their own offer, even after revising it" {
  play(() => {
    ann = first_offer()
    for side in [copy ann.company, ann.house] {
      side.send(ann.countering(mixed))
      side.send(ann.countering(door_split))
      expect side.send(ann.answering_offer(:accepted)) fails e
        and e.message == "Only the side that received an offer can accept it."
    }
  })
}

test "each side is offered just the answers that the server allows it" {
  play(() => {
    ann = first_offer()
    expect ann.now().may_answer == [:withdrawn]
    expect ann.for_house().may_answer == [:accepted, :declined]
    expect ann.company.send(ann.answering_offer(:declined)) fails e and e.kind is :forbidden
    expect ann.house.send(ann.answering_offer(:withdrawn)) fails e and e.kind is :forbidden
  })
}

test "an offer that's declined or withdrawn can't be accepted, but can be made again" {
  play(() => {
    (ann, given) = (first_offer(), each(Answer.declined, Answer.withdrawn))
    (if given is :declined { ann.house } else { ann.company }).send(ann.answering_offer(given))
    expect ann.now().summary.stage.name == given.name and ann.for_house().may_answer.is_empty()
    expect ann.house.send(ann.answering_offer(:accepted)) fails e
      and e.message == "That offer has already been {given.name}."

    ann.company.send(ann.countering(flat_rent))
    ann.house.send(ann.answering_offer(:accepted))
    expect ann.now().offers.map(it => it.answer) == [some(given), some(:accepted)]
  })
}

test "only a company starts the talks, once, and an offer has to change something" {
  play(() => {
    ann = first_offer()
    expect ann.house.send(proposing(ann.house, ann.run_id, mixed)) fails e and e.kind is :forbidden
    expect ann.company.send(proposing(ann.company, ann.run_id, mixed)) fails e
      and e.message == "You've already made an offer for this run."
    expect ann.house.send(ann.countering(flat_rent)) fails e
      and e.message.contains("already on the table")
  })
}

test "the last offer that a negotiation can hold can still be accepted" {
  play(() => {
    ann = first_offer()
    ann.send_offers(:house, 50)
    ann.send_offers(:company, 49)
    for side in Side.all {
      expect ann.client(side).send(ann.countering(flat_rent)) fails e and e.message == none_left
    }

    ann.house.send(ann.answering_offer(:accepted))
  })
}

test "withdrawn and declined offers count toward a side's 50, and not toward the other's" {
  play(() => {
    ann = first_offer()
    for number in 2..=50 {
      if number % 2 == 0 {
        ann.company.send(ann.answering_offer(:withdrawn))
      } else {
        ann.house.send(ann.answering_offer(:declined))
      }

      ann.company.send(ann.countering(flat_rent))
    }

    expect ann.company.send(ann.countering(mixed)) fails e and e.message == none_left
    ann.send_offers(:house, 50)
  })
}

test "the house's people share its 50 offers, even if two of them send the last at once" {
  play(() => {
    (ann, (sam, _)) = (first_offer(), invited("sam", :staff))
    ann.send_offers(:house, 49)
    (house, last) = ([copy ann.house, sam], ann.countering(flat_rent))
    replies = simulate(only: [], () => tasks.map(house, person => person.post_call(last)))
    expect replies.count(reply => reply.status() == 200) == 1
    for person in house {
      expect person.send(ann.countering(mixed)) fails e and e.message == none_left
    }
  })
}

test "a run can't be edited once it has an offer" {
  play(() => {
    ann = first_offer()
    var cheaper = spring()
    cheaper.room.ticket_price = 5
    expect ann.house.send(Server.runs.update(ann.run_id, Edit.of(spring(), cheaper))) fails e
      and e.message.contains("This run has an offer")
  })
}

test "a company that has made an offer can't be made part of the house" {
  play(() => {
    ann = first_offer()
    promoting = Server.people.set_role(ann.now().summary.position.company_id, each(:staff, :admin))
    expect ann.house.send(promoting) fails e and e.message.contains("can't join the house")
    expect ann.house.send(Server.people.invite("Ann", "ann@example.com", :staff)) fails _
    expect not ann.company.send(Server.account.is_staff())
  })
}

// ## Old screens, races and failures

test "an offer can't be accepted or countered from a screen that shows the one before it" {
  play(() => {
    ann = first_offer()
    stale = if each(true, false) {
      ann.answering_offer(:accepted)
    } else {
      ann.countering(door_split)
    }

    ann.company.send(ann.countering(mixed))
    expect ann.house.send(stale) fails e and e.message.contains("changed since you saw it")

    // The same terms are back, but it's another offer, which may have another note.
    ann.company.send(ann.countering(flat_rent))
    expect ann.house.send(stale) fails e and e.message.contains("changed since you saw it")
  })
}

test "a first offer is refused if the run has changed since the company saw it" {
  play(() => {
    (house, ann) = (signed_in("admin"), joined("ann"))
    run_id = house.send(Server.runs.post(spring()))
    stale = proposing(ann, run_id, flat_rent)
    var smaller = spring()
    smaller.room.seats = 10
    _ = house.send(Server.runs.update(run_id, Edit.of(spring(), smaller)))
    expect ann.send(stale) fails e and e.message.contains("The house has just changed this run")
  })
}

test "nothing is offered or accepted once the opening day has passed, or the run is taken down" {
  play(() => {
    (house, bo) = (signed_in("admin"), joined("bo"))
    run_id = house.send(Server.runs.post(slot("Tonight", "2027-03-01", "2027-03-07")))
    ann = bid(house, run_id, "ann", flat_rent)
    reason = if each(true, false) {
      wait(15h)
      "This run's opening day has passed."
    } else {
      house.send(Server.runs.take_down(Seen.of(house.send(Server.runs.one(run_id)))))
      "The house has taken this run down."
    }

    expect ann.stages() == (:run_closed, :run_closed) and ann.for_house().may_answer.is_empty()
    expect house.send(ann.answering_offer(:accepted)) fails e and e.message == reason
    expect ann.company.send(ann.countering(mixed)) fails e and e.message == reason
    expect bo.send(proposing(bo, run_id, mixed)) fails e and e.message == reason
  })
}

test "three companies accept the house's counteroffers at once, and exactly one gets the run" {
  play(() => {
    house = signed_in("admin")
    run_id = house.send(Server.runs.post(spring()))
    bidders = ["ann", "bo", "cy"].map(name => bid(house, run_id, name, flat_rent))
    for talks in bidders { house.send(talks.countering(mixed)) }
    accepting = bidders.map(talks => talks.answering_offer(:accepted))
    replies = simulate(only: [], () => {
      tasks.map_index(bidders.size, i => bidders[i].company.post_call(accepting[i]))
    })

    expect replies.count(reply => reply.status() == 200) == 1
    for i, talks in bidders {
      expected: Stage = if replies[i].status() == 200 { :agreed } else { :booked_elsewhere }
      expect talks.stages() == (expected, expected)
    }
  })
}

test "if the house accepts as the company withdraws, exactly one of them goes through" {
  play(() => {
    ann = first_offer()
    moves = [
      (copy ann.house, ann.answering_offer(:accepted)),
      (copy ann.company, ann.answering_offer(:withdrawn)),
    ]
    replies = simulate(only: [], () => tasks.map_index(2, i => moves[i].0.post_call(moves[i].1)))
    expect replies.count(reply => reply.status() == 200) == 1
    expect ann.now().summary.stage == if replies[0].status() == 200 { :agreed } else { :withdrawn }
  })
}

test "if a company is promoted as it makes its first offer, exactly one of them goes through" {
  play(() => {
    (house, (ann, ann_id)) = (signed_in("admin"), invited("ann"))
    offering = proposing(ann, house.send(Server.runs.post(spring())), flat_rent)
    moves = [(copy ann, offering), (copy house, Server.people.set_role(ann_id, :staff))]
    replies = simulate(only: [], () => tasks.map_index(2, i => moves[i].0.post_call(moves[i].1)))
    has_offered = not house.send(Server.negotiations.list()).is_empty()
    is_promoted = house.send(Server.people.list()).any(it => it.id == ann_id and it.role is :staff)
    expect replies.map(reply => reply.status() == 200) == [has_offered, is_promoted]
    expect has_offered != is_promoted
  })
}

// Sends a move whose body trickles in, and has the admin change its sender's role meanwhile.
fn overtaken(sender: TestClient, move: ExportCall<()>, id: Text, role: Role) -> List<Int> {
  moves = [
    sender.with_slow_body(2s).new_call(move),
    signed_in("admin").new_call(Server.people.set_role(id, role)),
  ]
  tasks.map_index(2, i => {
    wait(1s * i)
    moves[i].send().status()
  })
}

test "a first offer that's still on its way when its company is promoted is refused" {
  play(() => {
    (house, (ann, ann_id)) = (signed_in("admin"), invited("ann"))
    offering = proposing(ann, house.send(Server.runs.post(spring())), flat_rent)
    expect overtaken(ann, offering, ann_id, :staff) == [403, 200]
    expect house.send(Server.negotiations.list()).is_empty()
  })
}

test "someone who leaves the house can't finish accepting an offer, or see it any more" {
  play(() => {
    (ann, (sam, sam_id)) = (first_offer(), invited("sam", :staff))
    expect sam.send(Server.negotiations.list()).size == 1
    expect overtaken(sam, ann.answering_offer(:accepted), sam_id, :company) == [403, 200]
    expect ann.stages() == (:your_turn, :their_turn)
    expect sam.send(Server.negotiations.list()).is_empty()
  })
}

test "if the house edits a run as its first offer comes in, exactly one of them goes through" {
  play(() => {
    (house, ann) = (signed_in("admin"), joined("ann"))
    run_id = house.send(Server.runs.post(spring()))
    var smaller = spring()
    smaller.room.seats = 10
    moves = [
      ann.new_call(proposing(ann, run_id, flat_rent)),
      house.new_call(Server.runs.update(run_id, Edit.of(spring(), smaller))),
    ]
    replies = simulate(only: [], () => tasks.map(moves, move => move.send()))
    has_offered = not house.send(Server.negotiations.list()).is_empty()
    is_edited = house.send(Server.runs.one(run_id)).listing == smaller
    expect replies.map(reply => reply.status() == 200) == [has_offered, is_edited]
    expect has_offered != is_edited
  })
}

test "if the house takes a run down as a company accepts, exactly one of them goes through" {
  play(() => {
    ann = first_offer()
    ann.house.send(ann.countering(mixed))
    moves = [
      ann.company.new_call(ann.answering_offer(:accepted)),
      ann.house.new_call(Server.runs.take_down(Seen.of(ann.now().summary.run))),
    ]
    replies = simulate(only: [], () => tasks.map(moves, move => move.send()))
    expect replies.count(reply => reply.status() == 200) == 1
    expect ann.now().summary.run.status
      == if replies[0].status() == 200 { :booked } else { :taken_down }
  })
}

test "a counteroffer is saved once, even if the server crashes or its disk fails" {
  play(() => {
    ann = first_offer()
    (same_call, countering) =
      (ann.house.with_header("idempotency-key", "k1"), ann.countering(mixed))
    _ = simulate(() => same_call.post_call(countering))
    same_call.send(countering)
    expect ann.now().offers.map(it => it.deal) == [flat_rent, mixed]
  })
}

test "an agreement and its booking outlast a restart" {
  play(() => {
    ann = first_offer()
    ann.house.send(ann.answering_offer(:accepted))
    agreed = ann.now()
    kill()
    start([])
    expect ann.now() == agreed and agreed.summary.run.status is :booked
  })
}
