// What past shows drew, which is where each chart's marker starts.
import server/backend { User }
import ../share/turnout { Turnout }
import ./access
import ./state { State }

// Even a total would give away a rival's counts, so a company's is of its own shows alone.
export query past(user: User, db: State) -> Turnout {
  bookings = access.all_bookings(db, user)
  turnout.total(bookings.map(it => turnout.of_run(it.ledger.shows, it.listing.room)))
}
