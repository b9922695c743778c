// Who may see and do what. Queries and mutations get their rows from these functions, and don't
// test the user themselves. The exports that only the house may call take `Staff`.
import calls
import ./state { Run, State }

// Everyone who is signed in may see every run.
pub fn run(db: State, id: Str) -> Run {
  db.runs.get(id) else fail calls.not_found("There's no such run.")
}

// Returns a run that can still be changed or bid for, and otherwise says why it can't.
pub fn open_run(db: State, id: Str, now: Moment) -> Run {
  saved = run(db, id)
  match db.status(id, saved, now) {
    :open => saved
    :booked => fail calls.invalid("This run has been booked.")
    :taken_down => fail calls.invalid("The house has taken this run down.")
    :expired => fail calls.invalid("This run's opening day has passed.")
  }
}
