import ./listing { Seats }
import ./settlement { Outcome, Sales, Tickets }

fn room_of(seats: Seats) -> Room { Room { seats, ticket_price: 20 } }

fn sold(by_house: Tickets, by_company: Tickets = 0) -> Outcome {
  :counted(Sales { by_house, by_company })
}

fn played(outcomes: [Outcome], seats: Seats = 60) -> Turnout {
  shows = List.filled_by(outcomes.size, i => Show { number: i + 1, outcome: outcomes[i] })
  of_run(shows, room_of(seats))
}

test "with no counted show, the start is two thirds of the seats" {
  past = each(total([]), played([:uncounted, :cancelled]))
  expect past.percent() is none
  expect [past.start(room_of(60)), past.start(room_of(500)), past.start(room_of(1))] == [40, 333, 0]
}

test "both sides' tickets count, and the share isn't rounded before it's multiplied" {
  past = played([sold(25, by_company: 15), :cancelled, :uncounted])
  expect past == Turnout { shows: 1, tickets: 40, seats: 60 } and past.percent() == 66
  expect past.start(room_of(500)) == 333 and past.start(room_of(1)) == 0
}

test "a show that sold nothing counts" {
  expect played([sold(40), sold(0)]).start(room_of(60)) == 20
  expect played([sold(0)]).start(room_of(60)) == 0 and played([sold(0)]).percent() == 0
}

test "a larger room counts for more" {
  spring = played([5, 10, 15, 20, 40, 50, 60, 60].map(count => sold(count)))
  expect spring.start(room_of(60)) == 32 and spring.percent() == 54

  past = total([spring, played([sold(200), sold(150)], seats: 200)])
  expect past == Turnout { shows: 10, tickets: 610, seats: 880 }
  expect past.start(room_of(60)) == 41 and past.percent() == 69
}

test "only a past of full rooms starts at a full room" {
  full = played(List.filled(365, sold(500)), seats: 500)
  expect full.start(room_of(500)) == 500 and full.percent() == 100

  nearly = total([full, played([sold(59)])])
  expect nearly.start(room_of(500)) == 499 and nearly.percent() == 99
}
