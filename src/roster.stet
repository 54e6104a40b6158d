// The saved data. Other modules can read it, but can only change it through the methods here, and
// each of those makes its own checks.
import server/saved_state
import server/store
import ./jobs { Job }
import ./rejection { Rejection }
import ./spans { Minute }
import ./values { Name, RestMinutes }

const max_interpreters = 2_000
const max_clients = 100_000
const max_jobs = 500_000

pub data Interpreter {
  skills: List<Name>,
  rest: RestMinutes,  // The break that they need between two jobs, on top of the travel.
}

// Clients have to be added before they're named, so that a misspelled name is noticed.
pub data Client {}

pub data JobIndexes {
  vacant: store.Index<Minute>,  // The jobs that aren't covered, by their start.
}

pub JobIndexes is store.Indexes<Name, Job> {
  fn add_keys(edit self, _name: Name, job: Job) {
    if not job.is_covered() { @vacant.add(job.span.start) }
  }
}

pub type Roster {
  pub readonly interpreters: store.Table<Name, Interpreter> = store.Table(),
  clients: store.Table<Name, Client> = store.Table(),
  pub readonly jobs: store.Table<Name, Job, store.InMemory, JobIndexes> = store.Table(),
}

pub Roster is store.Tables

pub const database = saved_state.Database<Roster>.new()

pub Roster is saved_state.Stored {
  fn rules(_before: Roster, _after: Roster, edit _tx: saved_state.Tx) {}
}

pub fn Roster.new() -> Roster { Roster {} }

// ## People

// Adds an interpreter, or replaces the skills and rest time of one who is already known.
pub fn Roster.set_interpreter(edit self, name: Name, skills: List<Name>, rest: RestMinutes) {
  if @interpreters.size() >= max_interpreters and not @interpreters.has(name) {
    fail Rejection(:full, "interpreters")
  }

  @interpreters.put(name, Interpreter { skills, rest })
}

pub fn Roster.add_client(edit self, name: Name) {
  if @clients.size() >= max_clients and not @clients.has(name) { fail Rejection(:full, "clients") }
  @clients.put(name, Client {})
}

fn Roster.check_client(self, name: Name) {
  if not @clients.has(name) { fail Rejection(:missing, name) }
}

// ## Jobs

pub fn Roster.job(self, name: Name) -> Job { @jobs.get(name) else fail Rejection(:missing, name) }

pub fn Roster.add_job(edit self, name: Name, job: Job) {
  require job.team.is_empty()

  if @jobs.has(name) { fail Rejection(:exists, name) }
  if @jobs.size() >= max_jobs { fail Rejection(:full, "jobs") }
  for client in job.clients { @check_client(client) }
  @jobs.insert(name, job)
}

pub fn Roster.cancel_job(edit self, name: Name) {
  if not @jobs.has(name) { fail Rejection(:missing, name) }
  @jobs.remove(name)
}
