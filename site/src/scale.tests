test "the axis is in round steps, and reaches below zero for a loss" {
  expect Scale([-300, 900]).ticks() == [-400, -200, 0, 200, 400, 600, 800, 1_000]
  expect Scale([250, 300]).ticks() == [0, 50, 100, 150, 200, 250, 300]
  expect Scale([0]).ticks() == [0, 0.01]
}

test "every amount is inside the chart" (cents: List<i32>) {
  amounts = cents.map(it => Usd.units(it))
  scale = Scale(amounts)
  expect amounts.all(amount => 0.0 <= scale.y(amount) <= 100.0) and scale.ticks().size <= 10
}

test "the audience's labels go from an empty room to a full one" {
  expect audience_ticks(60) == [0, 10, 20, 30, 40, 50, 60]
  expect audience_ticks(62) == [0, 10, 20, 30, 40, 50, 62]
  expect audience_ticks(1) == [0, 1]
}
