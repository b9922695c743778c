// These scenes call the server directly, as anyone could.
import tasks
import server/scenarios { TestClient, kill, start }
import ../share/listing { Listing, Room }
import ./helpers/accounts { invited, joined, signed_in }
import ./helpers/examples { mixed, slot, sold }
import ./main { play }
import ./offers { Table, proposing }
import ./people
import ./runs
import ./settlements { booked, count_all, played, recording, signed_in_again, wait_for_april_19 }

with scenarios

// It's April 19. Ann's spring run has sold 260 of 480 seats, and Bo's in March 350 of 400.
// This returns the negotiations that booked them.
pub fn two_companies_played() -> (Table, Table) {
  (spring, lost) = booked()
  room = Room { seats: 200, ticket_price: 10 }
  listing = Listing { ..slot("March slot", "2027-03-10", "2027-03-11"), performances: 2, room }
  march = Table { ..lost, run_id: lost.house.send(Server.runs.post(listing)) }
  march.company.send(proposing(march.company, march.run_id, mixed))
  march.house.send(march.answering(:accepted))
  wait_for_april_19()

  (ann, bo) = (signed_in_again(spring, "ann"), signed_in_again(march, "bo"))
  count_all(ann)
  for i, count in [200, 150] { bo.house.send(recording(bo, i + 1, sold(count))) }
  (ann, bo)
}

fn past_for(client: TestClient) -> Turnout { client.send(Server.audiences.past()) }

test "the house is told of every counted show, and a company only of its own" {
  play(() => {
    (ann, bo) = two_companies_played()
    kill()
    start([])

    for person in [copy ann.house, invited("sam", :staff).0] {
      expect past_for(person) == Turnout { shows: 10, tickets: 610, seats: 880 }
    }

    expect past_for(ann.company) == Turnout { shows: 8, tickets: 260, seats: 480 }
    expect past_for(bo.company) == Turnout { shows: 2, tickets: 350, seats: 400 }
    expect past_for(joined("cy")) == Turnout {}
  })
}

test "someone who has left the house is no longer told of any company's shows" {
  play(() => {
    (ann, (sam, sam_id)) = (played().0, invited("sam", :staff))
    count_all(ann)
    expect past_for(sam).shows == 8
    ann.house.send(Server.people.set_role(sam_id, :company))
    expect past_for(signed_in("sam")) == Turnout {}
  })
}

test "whoever reads while two people count is told of whole shows, and afterward of both" {
  play(() => {
    (ann, (sam, _)) = (played().0, invited("sam", :staff))
    moves = [(copy ann.house, recording(ann, 1, sold(10))), (sam, recording(ann, 2, sold(25)))]
    seen = simulate(only: [], () => tasks.map(moves, ((person, move)) => {
      person.send(move)
      past_for(ann.company)
    }))

    both = Turnout { shows: 2, tickets: 35, seats: 120 }
    expect seen[0] == both or seen[0] == Turnout { shows: 1, tickets: 10, seats: 60 }
    expect seen[1] == both or seen[1] == Turnout { shows: 1, tickets: 25, seats: 60 }
    expect past_for(ann.company) == both
  })
}
