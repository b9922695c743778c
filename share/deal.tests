const room = Room { seats: 60, ticket_price: 20 }

fn amounts(deal: Deal, audience: Audience) -> (Usd, Usd) {
  split = deal.split(room, audience)
  (split.house, split.company)
}

test "a flat rent is owed even for an empty room" {
  deal = Deal { rent: 300, percent: 0, minimum: 0 }
  expect amounts(deal, 0) == (300, -300)
  expect amounts(deal, 60) == (300, 900)
  expect deal.break_even(room) == 15
}

test "a door split costs nothing for an empty room" {
  deal = Deal { rent: 0, percent: 40, minimum: 0 }
  expect amounts(deal, 0) == (0, 0)
  expect amounts(deal, 60) == (480, 720)
  expect deal.break_even(room) == 0
}

test "the rent counts toward the minimum" {
  deal = Deal { rent: 100, percent: 25, minimum: 250 }
  expect amounts(deal, 10) == (250, -50)
  expect amounts(deal, 30) == (250, 350)
  expect amounts(deal, 31) == (255, 365)
  expect deal.break_even(room) == 13
}

test "a fraction of a cent stays with the company" {
  deal = Deal { rent: 0, percent: 33.33, minimum: 0 }
  split = deal.split(Room { seats: 9, ticket_price: 12.99 }, 3)
  expect (split.income, split.house, split.company) == (38.97, 12.98, 25.99)
}

test "a company may break even only in a full room, or not at all" {
  expect Deal { rent: 1_200, percent: 0, minimum: 0 }.break_even(room) == 60
  expect Deal { rent: 1_200.01, percent: 0, minimum: 0 }.break_even(room) is none
  expect Deal { rent: 1, percent: 100, minimum: 0 }.break_even(room) is none
}

test "the largest run's totals are exact" {
  deal = Deal { rent: 100_000, percent: 100, minimum: 100_000 }
  total = deal.split(Room { seats: 500, ticket_price: 1_000 }, 500).times(365)
  expect (total.income, total.house, total.company) == (182_500_000, 219_000_000, -36_500_000)
}
