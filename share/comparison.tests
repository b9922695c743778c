const room = Room { seats: 60, ticket_price: 20 }
const flat = Deal { rent: 300, percent: 0, minimum: 0 }

fn marks(newest: Deal, previous: Deal) -> List<Text> {
  gains(newest, previous, room).map(it => "{it.first}-{it.last} {it.answer?.name else "tie"}")
}

test "a door split beats a flat rent for the company in a small room, and ties where they cross" {
  door = Deal { rent: 0, percent: 50, minimum: 0 }
  expect marks(door, flat) == ["0-29 company", "30-30 tie", "31-60 house"]
  expect marks(flat, door) == ["0-29 house", "30-30 tie", "31-60 company"]
}

test "a minimum can make two deals cross twice" {
  floored = Deal { rent: 0, percent: 50, minimum: 200 }
  rising = Deal { rent: 150, percent: 20, minimum: 0 }
  expect marks(floored, rising) == ["0-12 house", "13-24 company", "25-25 tie", "26-60 house"]
}

test "different terms can pay the same at every size" {
  expect marks(Deal { rent: 0, percent: 10, minimum: 300 }, flat) == ["0-60 tie"]
}

test "a gain of one cent in a full room is marked" {
  expect marks(Deal { rent: 0.01, percent: 25, minimum: 300 }, flat) == ["0-59 tie", "60-60 house"]
}

test "the best deal for the house changes as the room fills, and a tie names both" {
  deals = [
    Deal { rent: 0, percent: 50, minimum: 0 },
    Deal { rent: 1, percent: 1, minimum: 0 },
    flat,
  ]
  expect leaders(deals, room).map(it => (it.first, it.last, it.answer))
    == [(0, 29, [2]), (30, 30, [0, 2]), (31, 60, [0])]
  expect leaders([], room).map(it => it.answer.size) == [0]
}
