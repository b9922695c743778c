const room = Room { seats: 60, ticket_price: 20 }
const mixed = Deal { rent: 100, percent: 25, minimum: 250 }

fn shows_of(outcomes: [Outcome]) -> List<Show> {
  List.filled_by(outcomes.size, i => Show { number: i + 1, outcome: outcomes[i] })
}

fn sold(by_house: Tickets, by_company: Tickets = 0) -> Outcome {
  :counted(Sales { by_house, by_company })
}

fn paid(payer: Side, amount: PaymentAmount, is_void: Bool = false) -> Payment {
  Payment { number: 1, payer, amount, is_void }
}

test "each show has its own minimum, so the house gets more than eight average shows would give" {
  shows = shows_of([5, 10, 15, 20, 40, 50, 60, 60].map(count => sold(count)))
  expect shows.filter_map(show => show.split(mixed, room)?.house)
    == [250, 250, 250, 250, 300, 350, 400, 400]
  expect totals(shows, mixed, room) == Totals { income: 5_200, house: 2_450, company: 2_750 }
  expect debt(shows, [], mixed, room) == Debt { debtor: :house, amount: 2_750 }
  expect debt(shows, [paid(:house, 3_000)], mixed, room) == Debt { debtor: :company, amount: 250 }
  expect debt(shows, [paid(:house, 3_000, is_void: true), paid(:house, 2_750)], mixed, room) is none
}

test "an empty show owes its minimum, a cancelled one nothing, and each side holds what it sold" {
  shows =
    shows_of([sold(5, by_company: 20), sold(0, by_company: 60), sold(0), :cancelled, :uncounted])
  expect totals(shows, mixed, room) == Totals { income: 1_700, house: 900, company: 800 }
  expect debt(shows, [], mixed, room) == Debt { debtor: :company, amount: 800 }
  expect debt(shows, [paid(:company, 500)], mixed, room) == Debt { debtor: :company, amount: 300 }
}

test "each show's share is rounded by itself" {
  (deal, odd_room) =
    (Deal { rent: 0, percent: 33.33, minimum: 0 }, Room { seats: 60, ticket_price: 12.35 })
  shows = shows_of([sold(1), sold(1), sold(7)])
  expect shows.filter_map(show => show.split(deal, odd_room)?.house) == [4.11, 4.11, 28.81]
  expect totals(shows, deal, odd_room) == Totals { income: 111.15, house: 37.03, company: 74.12 }
}

test "until a show is counted, a deposit is owed back" {
  shows = shows_of([:uncounted])
  expect debt(shows, [], mixed, room) is none
  expect debt(shows, [paid(:company, 500)], mixed, room) == Debt { debtor: :house, amount: 500 }
}
