// The saved data. Other modules can read it, but can only change it through the methods here, and
// each of those makes its own checks.
import server/saved_state
import server/store
import ./rejection { Rejection }
import ./values { Name, RestMinutes }

const max_interpreters = 2_000

pub data Interpreter {
  skills: List<Name>,
  rest: RestMinutes,  // The break that they need between two jobs, on top of the travel.
}

pub type Roster { pub readonly interpreters: store.Table<Name, Interpreter> = store.Table() }

pub Roster is store.Tables

pub const database = saved_state.Database<Roster>.new()

pub Roster is saved_state.Stored {
  fn rules(_before: Roster, _after: Roster, edit _tx: saved_state.Tx) {}
}

pub fn Roster.new() -> Roster { Roster {} }

// Adds an interpreter, or replaces the skills and rest time of one who is already known.
pub fn Roster.set_interpreter(edit self, name: Name, skills: List<Name>, rest: RestMinutes) {
  if @interpreters.size() >= max_interpreters and not @interpreters.has(name) {
    fail Rejection(:full, "interpreters")
  }

  @interpreters.put(name, Interpreter { skills, rest })
}
