// Which deal is better at which audience sizes. Rounding and minimums can make two deals cross more
// than once, so this tries every size and solves no equation.
import ./deal { Audience, Deal, Side }
import ./listing { Room }

// The audience sizes from `first` to `last`, which all have the same answer.
pub data Stretch<T> { first: Int, last: Int, answer: T }

// The stretches go from 0 to `count - 1` with no gap or overlap, and each is as long as it can be.
spec fn tiles<T: Equal>(stretches: [Stretch<T>], count: Int) -> Bool {
  (if stretches.is_empty() {
    count == 0
  } else {
    stretches[0].first == 0 and stretches[stretches.size - 1].last == count - 1
  })
    and every stretch in stretches { 0 <= stretch.first <= stretch.last < count }
    and every i in 1..stretches.size {
      stretches[i].first == stretches[i - 1].last + 1
        and stretches[i].answer != stretches[i - 1].answer
    }
}

// Joins up the neighboring sizes that have the same answer.
fn stretches_of<T: Equal + Copy + Owned>(answers: [T]) -> List<Stretch<T>> {
  claim tiles(result, answers.size)
  claim every stretch in result {
    every size in stretch.first..=stretch.last { answers[size] == stretch.answer }
  }

  var stretches = List<Stretch<T>>()
  for size, answer in answers {
    if not stretches.is_empty() and stretches[stretches.size - 1].answer == answer {
      stretches[stretches.size - 1].last = size
    } else {
      stretches.push(Stretch { first: size, last: size, answer })
    }
  }

  stretches
}

// The side that earns more from the newest deal than from the previous one, or none for a tie.
pub fn who_gains(newest: Deal, previous: Deal, room: Room, audience: Audience) -> Side? {
  claim every side: Side {
    (result == some(side))
      == (newest.split(room, audience).share(side) > previous.split(room, audience).share(side))
  }

  (now, before) = (newest.split(room, audience), previous.split(room, audience))
  if now.house == before.house { return none }
  if now.house > before.house { :house } else { :company }
}

// Who gains by the newest deal, from an empty room to a full one.
pub fn gains(newest: Deal, previous: Deal, room: Room) -> List<Stretch<Side?>> {
  claim tiles(result, room.seats + 1)
  claim every stretch in result {
    every size in stretch.first..=stretch.last {
      (stretch.answer == some(:house))
          == (newest.split(room, size).house > previous.split(room, size).house)
        and (stretch.answer == some(:company))
          == (newest.split(room, size).company > previous.split(room, size).company)
    }
  }

  stretches_of(List.filled_by(room.seats + 1, size => who_gains(newest, previous, room, size)))
}

// The positions of the deals that pay the house the most. There's more than one if they tie.
pub fn best_for_house(deals: [Deal], room: Room, audience: Audience) -> List<Int> {
  claim every i in result { 0 <= i < deals.size }
  claim every i in 0..deals.size {
    result.has(i) == every other in deals {
      other.split(room, audience).house <= deals[i].split(room, audience).house
    }
  }

  amounts = deals.map(deal => deal.split(room, audience).house)
  most = amounts.max() else return []
  List.filled_by(deals.size, i => i).filter(i => amounts[i] == most)
}

// Which deals pay the house the most, from an empty room to a full one.
pub fn leaders(deals: [Deal], room: Room) -> List<Stretch<List<Int>>> {
  claim tiles(result, room.seats + 1)
  claim every stretch in result {
    every size in stretch.first..=stretch.last {
      stretch.answer == best_for_house(deals, room, size)
    }
  }

  stretches_of(List.filled_by(room.seats + 1, size => best_for_house(deals, room, size)))
}
