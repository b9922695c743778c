// These scenes call the server directly, as anyone could.
import tasks
import server/scenarios { TestClient, kill, start }
import ./helpers/accounts { invited, joined, signed_in }
import ./helpers/examples { sold }
import ./helpers/settling { count_all, played, recording, two_companies_played }
import ./main { play }
import ./people

with scenarios

fn past_for(client: TestClient) -> Turnout { client.send(Server.audiences.past()) }

test "the house is told of every counted show, and a company only of its own" {
  play(() => {
    (ann, bo) = two_companies_played()
    kill()
    start([])

    for person in [copy ann.house, invited("sam", :staff).0] {
      expect past_for(person) == Turnout { shows: 10, tickets: 610, seats: 880 }
    }

    expect past_for(ann.company) == Turnout { shows: 8, tickets: 260, seats: 480 }
    expect past_for(bo.company) == Turnout { shows: 2, tickets: 350, seats: 400 }
    expect past_for(joined("cy")) == Turnout {}
  })
}

test "someone who has left the house is no longer told of any company's shows" {
  play(() => {
    (ann, (sam, sam_id)) = (played().0, invited("sam", :staff))
    count_all(ann)
    expect past_for(sam).shows == 8
    ann.house.send(Server.people.set_role(sam_id, :company))
    expect past_for(signed_in("sam")) == Turnout {}
  })
}

test "whoever reads while two people count is told of whole shows, and afterward of both" {
  play(() => {
    (ann, (sam, _)) = (played().0, invited("sam", :staff))
    moves = [(copy ann.house, recording(ann, 1, sold(10))), (sam, recording(ann, 2, sold(25)))]
    seen = simulate(only: [], () => tasks.map(moves, ((person, move)) => {
      person.send(move)
      past_for(ann.company)
    }))

    both = Turnout { shows: 2, tickets: 35, seats: 120 }
    expect seen[0] == both or seen[0] == Turnout { shows: 1, tickets: 10, seats: 60 }
    expect seen[1] == both or seen[1] == Turnout { shows: 1, tickets: 25, seats: 60 }
    expect past_for(ann.company) == both
  })
}
