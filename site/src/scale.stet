// Where amounts and audience sizes fall on a chart, as percentages of its height and its width.
import ../../share/listing { Seats, Usd }

// The vertical axis, in cents. It always includes zero.
pub type Scale { low: Int, high: Int, step: Int }

pub fn Scale.new(amounts: [Usd]) -> Scale {
  // No line leaves the chart, not even for a loss.
  claim result.low <= 0 < result.high
  claim every amount in amounts { result.low <= amount.units <= result.high }

  least = min(0, amounts.min()?.units else 0)
  most = max(1, amounts.max()?.units else 0)
  step = round_step(most - least, 7)
  Scale { low: least.floor_div(step) * step, high: most.ceil_div(step) * step, step }
}

pub fn Scale.ticks(self) -> List<Usd> {
  List.filled_by((@high - @low) / @step + 1, i => Usd.units(@low + i * @step))
}

// Measured from the top.
pub fn Scale.y(self, amount: Usd) -> F64 { F64(@high - amount.units) * 100.0 / F64(@high - @low) }

// The points of an SVG polyline that goes through the amount at each audience size.
pub fn Scale.points(self, amounts: [Usd], seats: Seats) -> Text {
  List
    .filled_by(amounts.size, i => "{x(i, seats).to_fixed(2)},{@y(amounts[i]).to_fixed(2)}")
    .join(" ")
}

pub fn x(audience: Int, seats: Seats) -> F64 {
  require 0 <= audience <= seats  // Nothing is drawn outside the chart.

  F64(audience) * 100.0 / F64(seats)
}

// Where one audience size's column starts. That's halfway from the size before it, so that a
// single size has a width.
pub fn left_edge(audience: Int, seats: Seats) -> F64 {
  ((F64(audience) - 0.5) * 100.0 / F64(seats)).clamp(0.0, 100.0)
}

// Round numbers, and then the full room. One that would crowd that label is left out.
pub fn audience_ticks(seats: Seats) -> List<Int> {
  step = round_step(seats, 7)
  List.filled_by(seats / step + 1, i => i * step).filter(tick => (seats - tick) * 2 > step)
    + [seats]
}

// The smallest of 1, 2, 5, 10, 20 and so on that covers `span` in at most `max_steps`.
fn round_step(span: Int, max_steps: Int) -> Int {
  var power = 1
  loop {
    for factor in [1, 2, 5] {
      if span <= power * factor * max_steps { return power * factor }
    }

    power *= 10
  }
}
