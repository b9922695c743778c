// How full past shows were, and so where a chart's marker starts.
import ./deal { Audience }
import ./listing { Room }
import ./settlement { Show }

// How many shows are counted, the tickets that they sold, and the seats that they had.
pub data Turnout { shows: Int = 0, tickets: Int = 0, seats: Int = 0 }
  where 0 <= tickets <= seats and shows >= 0 and (shows == 0) == (seats == 0)

// The shows have to fit the room, as saved ones do.
pub fn of_run(shows: [Show], room: Room) -> Turnout {
  claim result.shows == shows.count(show => show.outcome is :counted(_))
  claim result.tickets == shows.sum(audience_of)
  claim result.seats == result.shows * room.seats

  var counted = 0, tickets = 0
  for show in shows {
    sales = show.sales() else continue
    counted += 1
    tickets += sales.audience()
  }

  Turnout { shows: counted, tickets, seats: counted * room.seats }
}

spec fn audience_of(show: Show) -> Int {
  :counted(sales) = show.outcome else return 0
  sales.by_house + sales.by_company
}

// This adds up seats and doesn't average percentages, so a larger room counts for more.
pub fn total(runs: [Turnout]) -> Turnout {
  claim result.shows == runs.sum(run => run.shows)
  claim result.tickets == runs.sum(run => run.tickets)
  claim result.seats == runs.sum(run => run.seats)

  Turnout {
    shows: runs.sum(run => run.shows),
    tickets: runs.sum(run => run.tickets),
    seats: runs.sum(run => run.seats),
  }
}

// The audience size that's chosen until someone moves the chart's marker.
pub fn Turnout.start(self, room: Room) -> Audience {
  claim 0 <= result <= room.seats
  claim if @shows == 0 {
    result * 3 <= 2 * room.seats < (result + 1) * 3
  } else {
    result * @seats <= @tickets * room.seats < (result + 1) * @seats
  }

  if @shows == 0 { room.seats * 2 / 3 } else { @tickets * room.seats / @seats }
}

// The whole percentage of their seats that past shows sold, if there were any.
pub fn Turnout.percent(self) -> Int? {
  claim (result is none) == (@shows == 0)
  claim if result is some(sold) { sold * @seats <= @tickets * 100 < (sold + 1) * @seats }

  if @shows == 0 { none } else { @tickets * 100 / @seats }
}
