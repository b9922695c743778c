// What the house can do about a company that it has disabled.
import calls { Seen }
import tasks
import server/scenarios { wait }
import ./helpers/accounts { from_now, inbox, signed_in }
import ./helpers/examples { door_split, mixed }
import ./helpers/negotiating { bid, first_offer }
import ./helpers/refusals { cannot_be_booked }
import ./main { play }
import ./negotiations
import ./offers { Proposal }
import ./people
import ./runs
import ./talks { Answer }

with scenarios

test "the house can't accept or counter a disabled company's offer until it's enabled again" {
  play(() => {
    ann = first_offer()
    _ = bid(ann.house, ann.run_id, "bo", mixed)
    (id, before, since) = (ann.company_id(), ann.now(), from_now())
    move = if each(true, false) {
      ann.answering_offer(:accepted)
    } else {
      ann.countering(door_split)
    }

    ann.disable_company()
    expect ann.house.send(move) fails e and e.message == cannot_be_booked
    for name in ["admin", "ann", "bo"] { expect inbox(name, since).is_empty() }

    ann.house.send(Server.people.set_disabled(id, false))
    expect signed_in("ann").send(Server.negotiations.mine(ann.run_id)) == before
    ann.house.send(move)
  })
}

test "the house can still decline, or withdraw its own offer, but can't then send a new one" {
  play(() => {
    (ann, given) = (first_offer(), each(Answer.declined, Answer.withdrawn))
    if given is :withdrawn { ann.house.send(ann.countering(mixed)) }
    (id, answering) = (ann.company_id(), ann.answering_offer(given))
    ann.disable_company()
    ann.house.send(answering)

    position = ann.house.send(Server.negotiations.one(ann.run_id, id)).summary.position
    expect position.answer == given
    offering = Server.offers.counter(Seen.of(position), Proposal { deal: door_split, note: "" })
    expect ann.house.send(offering) fails e and e.message == cannot_be_booked
  })
}

test "an acceptance from either side that's on its way when the company is disabled books nothing" {
  play(() => {
    (ann, is_house) = (first_offer(), each(true, false))
    if not is_house { ann.house.send(ann.countering(mixed)) }
    sender = if is_house { copy ann.house } else { copy ann.company }
    moves = [
      sender.with_slow_body(2s).new_call(ann.answering_offer(:accepted)),
      ann.house.new_call(Server.people.set_disabled(ann.company_id(), true)),
    ]
    statuses = tasks.map_index(2, i => {
      wait(1s * i)
      moves[i].send().status()
    })

    expect statuses == [if is_house { 400 } else { 401 }, 200]
    expect ann.house.send(Server.runs.one(ann.run_id)).status is :open
  })
}

test "if a company is disabled as its offer is accepted, the run is booked first or not at all" {
  play(() => {
    ann = first_offer()
    accepting = ann.answering_offer(:accepted)
    disabling = Server.people.set_disabled(ann.company_id(), true)
    was_booked = simulate(only: [], () => tasks.map_index(2, i => {
      if i == 0 { return ann.house.post_call(accepting).status() == 200 }
      ann.house.send(disabling)
      ann.house.send(Server.runs.one(ann.run_id)).status is :booked
    }))

    is_booked = ann.house.send(Server.runs.one(ann.run_id)).status is :booked
    expect was_booked == [is_booked, is_booked]
  })
}

test "a company that's disabled while its request is on its way is told so, and sent no address" {
  play(() => {
    ann = first_offer()
    id = ann.company_id()
    requests = [
      ann.company.with_slow_body(2s).new_call(Server.negotiations.one(ann.run_id, id)),
      ann.house.new_call(Server.people.set_disabled(id, true)),
    ]
    replies = tasks.map_index(2, i => {
      wait(1s * i)
      requests[i].send()
    })

    expect replies[0].text_at("summary.stage") == "account_disabled"
    expect not replies[0].contains("@example.com")
  })
}
