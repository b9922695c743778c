// These scenes call the server directly, as anyone could.
import calls { ExportCall }
import tasks
import time
import server/scenarios { kill, start, wait }
import ./helpers/accounts { from_now, inbox, invited, signed_in }
import ./helpers/examples { mixed, slot, sold, spring }
import ./helpers/negotiating { Parties, bid }
import ./helpers/refusals { changed_show, status_with }
import ./helpers/settling {
  booked, paying, played, recording, settlement_of, signed_in_again, wait_for_april_19,
}
import ./main { play, play_in }
import ./runs

with scenarios

// Counts a show without looking at it first.
fn counting(run_id: Str, number: Int) -> ExportCall<()> {
  Server.settlements.record_show(run_id, Seen.of(Show { number }), sold(40, by_company: 20))
}

// ## Counts

test "shows are counted in any order, corrected, cancelled and cleared, and both sides see it all" {
  play(() => {
    ((ann, bo), (sam, _)) = (played(), invited("sam", :staff))
    ann.house.send(recording(ann, 8, sold(5, by_company: 20)))
    ann.house.send(recording(ann, 2, :cancelled))
    sam.send(recording(ann, 8, sold(6)))
    ann.house.send(recording(ann, 2, :uncounted))
    kill()
    start([])

    saved = settlement_of(ann)
    expect saved.shows.map(it => it.outcome) == List.filled(7, Outcome.uncounted) + [sold(6)]
    expect saved.history.map(it => it.author) == ["Admin", "Admin", "sam", "Admin"]
    expect saved.history[2].act
      == :show(Show { number: 8, outcome: sold(5, by_company: 20), revision: 1 }, sold(6))
    history = saved.history.map(entry => ShownEntry { ..entry, author_email: none })
    expect ann.now().settlement == Settlement { ..saved, history, may_count: false }
    expect bo.now().settlement is none and bo.for_house().settlement is none
  })
}

test "counts are taken from the first second of opening day, at the theater" {
  // The last day is 23 hours long.
  (zone, opens, midnight) = each<(Text, Text, Text)>(
    ("UTC0", "2027-04-08", "2027-04-08T00:00:00Z"),
    ("JST-9", "2027-04-08", "2027-04-08T00:00:00+09:00"),
    ("EST5EDT,M3.2.0,M11.1.0", "2027-03-14", "2027-03-14T00:00:00-05:00"),
  )
  play_in(zone, () => {
    run_id = booked(listing: slot("Spring slot", opens, "2027-04-18")).0.run_id
    opening = time.parse(midnight) else panic("that's a time")
    wait(opening - Clock.now() - 1m)
    ann = Parties { house: signed_in("admin"), company: signed_in("ann"), run_id }
    wait(opening - Clock.now() - 1s)
    expect not settlement_of(ann).may_count
    for outcome in [sold(40), :cancelled] {
      expect ann.house.send(recording(ann, 1, outcome)) fails e
        and e.message == "Shows can't be recorded until the run's opening day."
    }

    wait(opening - Clock.now())
    ann.house.send(counting(run_id, 1))
    expect settlement_of(ann).may_count
  })
}

test "a count has to be of whole tickets that fit the seats, for one of the run's shows" {
  play(() => {
    ann = played().0
    expect ann.house.send(recording(ann, 1, sold(40, by_company: 21))) fails e
      and e.message == "Together these are more than the 60 seats."
    for number in [0, 9, Int.min_value()] {
      expect ann.house.send(counting(ann.run_id, number)) fails e
        and e.message == "There's no such show."
    }

    call = ann.house.new_call(counting(ann.run_id, 1))
    for count in ["-1", "2.5", "500"] {
      expect status_with(call, "by_house", "40", count) == 400
      expect status_with(call, "by_company", "20", count) == 400
    }

    expect settlement_of(ann).history.is_empty() and call.send().status() == 200
    expect ann.house.send(recording(ann, 1, sold(40, by_company: 20))) fails e
      and e.message == "That's already recorded for this show."
  })
}

test "only the house counts, and only a run that's booked" {
  play(() => {
    (ann, bo) = played()
    for company in [copy ann.company, copy bo.company] {
      expect company.send(counting(ann.run_id, 1)) fails e and e.kind is :forbidden
    }

    open_id = ann.house.send(Server.runs.post(slot("Tonight", "2027-04-19", "2027-04-25")))
    _ = bid(ann.house, open_id, "cy", mixed)
    expect ann.house.send(counting(open_id, 1)) fails e and e.message == "This run isn't booked."
  })
}

test "a correction is refused if a colleague has changed that show, even if they changed it back" {
  play(() => {
    (ann, (sam, _)) = (played().0, invited("sam", :staff))
    ann.house.send(counting(ann.run_id, 1))
    (stale, other_show) = (recording(ann, 1, sold(38, by_company: 20)), recording(ann, 2, sold(1)))
    for count in [39, 40] {
      sam.send(recording(ann, 1, sold(count, by_company: 20)))
      expect ann.house.send(stale) fails e and e.message == changed_show
    }

    ann.house.send(other_show)
  })
}

test "if two of the house's people correct a show at once, exactly one of them goes through" {
  play(() => {
    (ann, (sam, _)) = (played().0, invited("sam", :staff))
    ann.house.send(counting(ann.run_id, 1))
    moves = [
      ann.house.new_call(recording(ann, 1, sold(39))),
      sam.new_call(recording(ann, 1, sold(38))),
    ]
    replies = simulate(only: [], () => tasks.map(moves, move => move.send()))
    expect replies.count(reply => reply.status() == 200) == 1
    expect settlement_of(ann).shows[0].outcome
      == sold(if replies[0].status() == 200 { 39 } else { 38 })
  })
}

// ## Payments

test "a deposit changes who owes what and not the split, is voided once, and mails nobody" {
  play(() => {
    early = booked().0
    since = from_now()
    early.house.send(paying(early, :company, 500))
    wait_for_april_19()
    ann = signed_in_again(early, "ann")
    for i, outcome in [sold(5, by_company: 20), sold(0, by_company: 60), sold(0), :cancelled] {
      ann.house.send(recording(ann, i + 1, outcome))
    }

    totals = Totals { income: 1_700, house: 900, company: 800 }
    expect settlement_of(ann).totals == totals
    expect settlement_of(ann).debt == Debt { debtor: :company, amount: 300 }

    voiding = Server.settlements.void_payment(ann.run_id, 1)
    ann.house.send(voiding)
    expect ann.house.send(voiding) fails e and e.message == "That payment is already void."
    after = settlement_of(ann)
    expect after.payments == [Payment { number: 1, payer: :company, amount: 500, is_void: true }]
    expect after.totals == totals and after.debt == Debt { debtor: :company, amount: 800 }
    for name in ["admin", "ann", "bo"] { expect inbox(name, since).is_empty() }
  })
}

test "a payment is from $0.01 to $1,000,000, recorded by the house for a run that's booked" {
  play(() => {
    (ann, bo) = booked()
    call = ann.house.new_call(paying(ann, :company, 500))
    for amount in ["0", "-1", "0.015", "1000000.01"] {
      expect status_with(call, "amount", "500.00", amount) == 400
    }

    for amount in ["0.01", "1000000"] {
      expect status_with(call, "amount", "500.00", amount) == 200
    }

    for company in [copy ann.company, copy bo.company] {
      for move in [paying(ann, :company, 5), Server.settlements.void_payment(ann.run_id, 1)] {
        expect company.send(move) fails e and e.kind is :forbidden
      }
    }

    for number in [0, 3] {
      expect ann.house.send(Server.settlements.void_payment(ann.run_id, number)) fails e
        and e.message == "There's no such payment."
    }

    cy = bid(ann.house, ann.house.send(Server.runs.post(spring())), "cy", mixed)
    expect ann.house.send(paying(cy, :company, 5)) fails e and e.message == "This run isn't booked."
    expect settlement_of(ann).debt == Debt { debtor: :house, amount: 1_000_000.01 }
  })
}

test "a payment is saved once, even if the server crashes or its disk fails" {
  play(() => {
    ann = booked().0
    same_call = ann.house.with_header("idempotency-key", "k1")
    _ = simulate(() => same_call.post_call(paying(ann, :company, 500)))
    same_call.send(paying(ann, :company, 500))
    expect settlement_of(ann).payments.size == 1
  })
}

test "if two people each record a payment and void another at once, both are kept and one voids" {
  play(() => {
    (ann, (sam, _)) = (booked().0, invited("sam", :staff))
    ann.house.send(paying(ann, :company, 500))
    house = [copy ann.house, sam]
    voided = simulate(only: [], () => tasks.map(house, person => {
      person.send(paying(ann, :company, 20))
      person.post_call(Server.settlements.void_payment(ann.run_id, 1)).status() == 200
    }))

    expect voided.count(it => it) == 1
    expect settlement_of(ann).debt == Debt { debtor: :house, amount: 40 }
  })
}
