// Who may see and do what. Queries and mutations get their rows from these functions, and don't
// test the user themselves. The exports that only the house may call take `Staff`.
import calls
import ./state { Run, State }

// Everyone who is signed in may see every run.
pub fn run(db: State, id: Str) -> Run {
  db.runs.get(id) else fail calls.not_found("There's no such run.")
}
