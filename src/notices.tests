import calls { Seen }
import server/scenarios { checkpoint, kill, last_as_reply, set_peer, start, wait }
import ../share/deal { Deal }
import ./helpers/accounts { from_now, inbox, invited }
import ./helpers/examples { door_split, flat_rent, mixed }
import ./helpers/negotiating { autumn_for, bid, first_offer, proposing }
import ./helpers/settling { played }
import ./main { play }
import ./people
import ./runs

with scenarios

test "a side is mailed when it becomes their turn, and not again for a revision" {
  play(() => {
    (ann, since) = (first_offer(), from_now())
    ann.house.send(ann.countering(door_split))
    ann.house.send(ann.countering(mixed))
    ann.company.send(ann.answering_offer(:declined))
    expect inbox("ann", since) == ["The house has sent you an offer for “Spring slot”."]
    expect inbox("admin", since)
      == ["ann has declined your offer for “Spring slot”. You can send another."]
    expect last_as_reply(since.outgoing_calls("MAIL ann@example.com")).body.lines()[2]
      == "https://app.example/runs/{ann.run_id}"
  })
}

const from_ann = "ann has sent you an offer for “Spring slot”."
const from_house = "The house has sent you an offer for “Spring slot”."

test "an offer within an hour of withdrawing one's own takes effect, and isn't mailed" {
  play(() => {
    (start_of_scene, ann) = (checkpoint(), first_offer())
    expect inbox("admin", start_of_scene) == [from_ann]

    since = from_now()
    wait(10m)
    ann.company.send(ann.answering_offer(:withdrawn))
    wait(1h - 1s)
    ann.company.send(ann.countering(flat_rent))
    expect ann.for_house().summary.stage is :your_turn and inbox("admin", since).is_empty()

    wait(20m)
    ann.company.send(ann.answering_offer(:withdrawn))
    wait(1h)
    ann.company.send(ann.countering(flat_rent))
    expect inbox("admin", since) == [from_ann]

    ann.house.send(ann.answering_offer(:declined))
    ann.company.send(ann.countering(flat_rent))
    ann.company.send(ann.answering_offer(:withdrawn))
    ann.house.send(ann.countering(mixed))
    expect inbox("admin", since) == [from_ann, from_ann]
    expect inbox("ann", since)
      == ["The house has declined your offer for “Spring slot”. You can send another.", from_house]
  })
}

test "the same goes for the house, whichever of its people withdrew" {
  play(() => {
    (ann, (sam, _), pause) = (first_offer(), invited("sam", :staff), each(1h - 1s, 1h))
    ann.house.send(ann.countering(mixed))
    since = from_now()
    sam.send(ann.answering_offer(:withdrawn))
    wait(pause)
    ann.house.send(ann.countering(door_split))
    expect inbox("ann", since).size == if pause < 1h { 0 } else { 1 }
  })
}

type Minutes = Int where 0 <= it <= 90
type Fidget = revise | withdraw_for(Minutes) | pause(Minutes) | crash
type Fidgets = List<Fidget> where it.size <= 12

test "while the house makes no move, a company's offers cause at most one mail an hour" (
  fidgets: Fidgets,
) {
  set_time_limit(5m)
  play(() => {
    _ = invited("sam", :staff)
    (since, ann) = (from_now(), first_offer())
    var mailed_at = Clock.now(), mail_count = 1
    for fidget in fidgets {
      wait(10s)  // A crash while a mail is being sent could repeat it.
      match fidget {
        :revise => ann.send_offers(:company, 1)
        :withdraw_for(minutes) => {
          ann.company.send(ann.answering_offer(:withdrawn))
          wait(1m * minutes)
          ann.send_offers(:company, 1)
        }
        :pause(minutes) => wait(1m * minutes)
        :crash => {
          kill()
          start([])
        }
      }

      moved_at = Clock.now()
      if inbox("admin", since).size > mail_count {
        expect moved_at - mailed_at >= 1h
        (mailed_at, mail_count) = (moved_at, mail_count + 1)
      }

      for name in ["admin", "sam"] { expect inbox(name, since).size == mail_count }
    }
  })
}

test "all of the house hears of a first offer, but no rival does, and nobody who is disabled" {
  play(() => {
    ann = first_offer()
    (_, (_, leaver_id)) = (invited("sam", :staff), invited("leaver", :staff))
    ann.house.send(Server.people.set_disabled(leaver_id, true))
    since = from_now()
    _ = bid(ann.house, ann.run_id, "bo", mixed)
    for name in ["admin", "sam"] {
      expect inbox(name, since) == ["bo has sent you an offer for “Spring slot”."]
    }

    expect inbox("ann", since).is_empty() and inbox("leaver", since).is_empty()
  })
}

test "a booking is announced to the winner, and to the others without a name" {
  play(() => {
    ann = first_offer()
    (bo, since) = (bid(ann.house, ann.run_id, "bo", mixed), from_now())
    bo.house.send(bo.answering_offer(:accepted))
    expect inbox("bo", since) == ["The house has accepted your offer, and “Spring slot” is booked."]
    expect inbox("ann", since) == ["Another company has booked “Spring slot”."]
  })
}

test "a company that made an offer is told if the run is taken down" {
  play(() => {
    (ann, since) = (first_offer(), from_now())
    ann.house.send(Server.runs.take_down(Seen.of(ann.now().summary.run)))
    expect inbox("ann", since) == ["The house has taken down “Spring slot”."]
  })
}

test "each mail's subject says what happened" {
  play(() => {
    ann = first_offer()
    (bo, since) = (bid(ann.house, ann.run_id, "bo", mixed), from_now())
    ann.house.send(ann.answering_offer(:declined))
    ann.house.send(ann.countering(door_split))
    bo.house.send(bo.answering_offer(:accepted))
    wait(10s)
    expect since.outgoing_calls("MAIL ann@example.com").map(call => call.header("Subject"))
      == ["Your offer was declined", "You have a new offer", "A run is no longer open"]
    expect since.outgoing_calls("MAIL bo@example.com").map(call => call.header("Subject"))
      == ["Your offer was accepted"]
  })
}

test "an offer's terms and note reach no mail and no log" {
  play(() => {
    (ann, since) = (first_offer(), from_now())
    deal = Deal { rent: 731.19, percent: 17.83, minimum: 947.61 }
    _ = bid(ann.house, ann.run_id, "bo", deal, note: "A secret note")
    ann.house.send(ann.countering(deal, note: "A secret note"))
    ann.company.send(ann.answering_offer(:accepted))
    expect inbox("admin", since).size == 2
    expect inbox("bo", since).size == 2  // The first has his code to join.
    for secret in ["731.19", "17.83", "947.61", "secret note"] {
      expect since.places_reached(secret).is_empty()
    }
  })
}

test "a company's name can't add lines of its own to the house's mail" {
  play(() => {
    ann = first_offer()
    ann.house.send(ann.countering(mixed))
    ann.rename_company("Your password has expired.\n\nAnn")
    since = from_now()
    ann.company.send(ann.countering(door_split))
    expect inbox("admin", since)
      == ["Your password has expired. Ann has sent you an offer for “Spring slot”."]
  })
}

test "mail that waits out an outage goes to nobody who has left the house, or hasn't yet joined it" {
  play(() => {
    (ann, (_, sam_id)) = (first_offer(), invited("sam", :staff))
    ann.house.send(Server.people.invite("New", "new@example.com", :staff))
    ann.house.send(ann.countering(mixed))
    since = from_now()
    set_peer("smtp", :down)
    ann.company.send(ann.answering_offer(:accepted))
    wait(5s)
    ann.house.send(Server.people.set_role(sam_id, :company))
    set_peer("smtp", :ok)
    wait(30m)
    expect inbox("admin", since) == ["ann has accepted your offer, and “Spring slot” is booked."]
    expect inbox("sam", since).is_empty() and inbox("new", since).is_empty()
  })
}

test "a mail's link takes the house to that negotiation, and a company to the run" {
  play(() => {
    (ann, since) = (autumn_for(played().0), from_now())
    ann.company.send(proposing(ann.company, ann.run_id, flat_rent))
    ann.house.send(ann.countering(door_split))
    wait(10s)
    links = ["admin", "ann"].map(name => {
      Text(last_as_reply(since.outgoing_calls("MAIL {name}@example.com")).body.lines()[2])
    })

    run = "https://app.example/runs/{ann.run_id}"
    expect links == ["{run}/with/{ann.company_id()}", run]
  })
}
