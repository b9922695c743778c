// Sending a statement, and answering it. These scenes call the server directly.
import tasks
import server/scenarios { wait }
import ../share/settlement { Debt, Totals }
import ./helpers/accounts { from_now, inbox, invited }
import ./helpers/examples { sold }
import ./helpers/refusals { letters, no_recipient, not_waiting, status_with }
import ./helpers/settling {
  answering_statement, count_all, paying, played, recording, sending, settlement_of, stated,
}
import ./ledger { Verdict }
import ./main { play }
import ./people

with scenarios

const final = "The company has confirmed these counts, so they're final."
const answered = "The latest statement has already been answered."

test "a statement is mailed, and confirming it fixes the counts but not the payments" {
  play(() => {
    (ann, since) = (played().0, from_now())
    count_all(ann)
    ann.house.send(sending(ann))
    expect inbox("ann", since) == ["The house has sent you a statement for “Spring slot”."]
    expect ann.house.send(sending(ann)) fails e
      and e.message == "A statement is already waiting for the company's answer."

    ann.company.send(answering_statement(ann, :confirmed))
    expect inbox("admin", since) == ["ann has confirmed your statement for “Spring slot”."]
    for move in [recording(ann, 8, sold(59)), recording(ann, 8, :uncounted), sending(ann)] {
      expect ann.house.send(move) fails e and e.message == final
    }

    expect ann.company.send(answering_statement(ann, :disputed("No."))) fails e
      and e.message == answered
    ann.house.send(paying(ann, :house, 3_000))
    expect settlement_of(ann).debt == Debt { debtor: :company, amount: 250 }
    expect inbox("ann", since).size == 1 and inbox("bo", since).is_empty()
  })
}

test "a statement needs every show counted or cancelled, as the house saw them" {
  play(() => {
    ann = played().0
    for number in 1..8 { ann.house.send(recording(ann, number, :cancelled)) }
    expect ann.house.send(sending(ann)) fails e
      and e.message == "Count or cancel every show before you send a statement."

    ann.house.send(recording(ann, 8, sold(40, by_company: 20)))
    stale = sending(ann)
    ann.house.send(recording(ann, 8, sold(20, by_company: 40)))  // The totals are the same.
    expect ann.house.send(stale) fails e and e.message.contains("changed since you saw it")
    expect ann.company.send(sending(ann)) fails e and e.kind is :forbidden
    expect ann.company.send(answering_statement(ann, :confirmed)) fails e
      and e.message == not_waiting
  })
}

test "only the booked company answers, and a rival is refused as if there were no negotiation" {
  play(() => {
    ((ann, bo), verdict) = (stated(), each(Verdict.confirmed, Verdict.disputed("No.")))
    expect ann.house.send(answering_statement(ann, verdict)) fails e and e.kind is :forbidden
    expect bo.company.send(answering_statement(ann, verdict)) fails e and e.kind is :not_found
    expect settlement_of(ann).phase is :sent
  })
}

test "changing a show takes a statement back, even if it's changed back, and a payment doesn't" {
  play(() => {
    ann = stated().0
    first = answering_statement(ann, :confirmed)
    expect ann.house.send(recording(ann, 8, sold(60))) fails _
    expect settlement_of(ann).phase is :sent
    for move in [sold(59), sold(60)] {
      ann.house.send(recording(ann, 8, move))
      expect ann.company.send(first) fails e and e.message == not_waiting
    }

    ann.house.send(sending(ann))
    expect ann.company.send(first) fails e and e.message == not_waiting
    second = answering_statement(ann, :confirmed)
    ann.house.send(paying(ann, :house, 1_000))
    ann.company.send(second)
    expect settlement_of(ann).debt == Debt { debtor: :house, amount: 1_750 }
  })
}

test "a dispute needs a note, is mailed without it, and lets the house send the same counts again" {
  play(() => {
    (ann, since) = (stated().0, from_now())
    (confirming, disputing) =
      (answering_statement(ann, :confirmed), answering_statement(ann, :disputed("No.")))
    call = ann.company.new_call(disputing)
    for note in [Text(`""`), `" \n"`, letters(1_001)] {
      expect status_with(call, "disputed", `"No."`, note) == 400
    }

    expect status_with(call, "disputed", `"No."`, letters(1_000)) == 200
    expect inbox("admin", since) == ["ann has disputed your statement for “Spring slot”."]
    for move in [copy confirming, disputing] {
      expect ann.company.send(move) fails e and e.message == answered
    }

    ann.house.send(sending(ann))
    expect ann.company.send(confirming) fails e and e.message == not_waiting
    ann.company.send(answering_statement(ann, :confirmed))
  })
}

test "a settlement's counts, amounts and notes reach no mail and no log" {
  play(() => {
    (ann, since) = (played().0, from_now())
    count_all(ann)
    ann.house.send(paying(ann, :house, 731.19))
    for verdict in [Verdict.disputed("A secret note"), :confirmed] {
      ann.house.send(sending(ann))
      ann.company.send(answering_statement(ann, verdict))
    }

    wait(10s)
    expect since.outgoing_calls("MAIL ann@example.com").map(call => call.header("Subject"))
      == ["You have a statement to check", "You have a statement to check"]
    expect since.outgoing_calls("MAIL admin@example.com").map(call => call.header("Subject"))
      == ["Your statement was disputed", "Your statement was confirmed"]
    for secret in ["731.19", "2750.00", "2,750", "secret note"] {
      expect since.places_reached(secret).is_empty()
    }
  })
}

test "a disabled company's counts and payments are recorded, but it isn't sent a statement" {
  play(() => {
    ann = stated().0
    (id, since) = (ann.company_id(), from_now())
    ann.disable_company()
    ann.house.send(paying(ann, :house, 100))
    ann.house.send(recording(ann, 8, sold(59)))
    expect settlement_of(ann).totals == Totals { income: 5_180, house: 2_445, company: 2_735 }
    expect ann.house.send(sending(ann)) fails e and e.message == no_recipient

    ann.house.send(Server.people.set_disabled(id, false))
    expect inbox("ann", since).is_empty()
    ann.house.send(sending(ann))
  })
}

test "if the company confirms as the house corrects a show, exactly one of them goes through" {
  play(() => {
    ann = stated().0
    moves = [
      ann.company.new_call(answering_statement(ann, :confirmed)),
      ann.house.new_call(recording(ann, 8, sold(59))),
    ]
    replies = simulate(only: [], () => tasks.map(moves, move => move.send()))
    after = settlement_of(ann)
    expect replies.map(reply => reply.status() == 200)
      == [after.phase is :confirmed, after.shows[7].outcome == sold(59)]
    expect replies.count(reply => reply.status() == 200) == 1
  })
}

test "if two people send a statement at once, or answer it, one goes through and is mailed" {
  play(() => {
    (ann, (sam, _)) = (played().0, invited("sam", :staff))
    count_all(ann)
    (house, move, since) = ([copy ann.house, sam], sending(ann), from_now())
    answers = [answering_statement(ann, :confirmed), answering_statement(ann, :disputed("No."))]
    replies = simulate(only: [], () => {
      tasks.map(house, person => person.post_call(move))
        + tasks.map(answers, answer => ann.company.post_call(answer))
    })

    expect replies.count(reply => reply.status() == 200) == 2
    expect inbox("ann", since).size == 1 and inbox("sam", since).size == 1
  })
}
