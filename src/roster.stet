// The saved data. Other modules can read it, but can only change it through the methods here, and
// each of those makes its own checks. One that fails may have made some of its edits, so discard
// the draft that it was called on.
part retiming, soundness, staffing, waits

import server/saved_state
import server/store
import ./jobs { earliest_start, Job, JobSpan, Seats }
import ./rejection { Reason, Rejection }
import ./spans { Minute, Span }
import ./values { max_travel_minutes, Name, RestMinutes, Revision, Stance, TravelMinutes }

const max_interpreters = 2_000
const max_absences = 1_000  // For each interpreter.
const max_clients = 100_000
const max_stances = 1_000_000
const max_jobs = 500_000
const max_routes = 1_000_000

// Someone came off a job that had begun, or it was moved to another time, so they have to travel
// from there and rest before their next. The job may since have been canceled.
pub data Wait {
  job_name: Name,
  place: Name,
  job_start: Minute,
  left_at: Minute,  // When they came off it, or its end if that's earlier.
}

pub data Interpreter {
  skills: List<Name>,
  rest: RestMinutes,  // The break that they need between two jobs, on top of the travel.
  absences: List<Span> = [],
  changed_at: Revision = 0,  // When their jobs or absences last changed.
  wait: Wait? = none,        // Only the latest counts.
}

pub Interpreter is store.Row { wait as "departure" }  // That's its name in the saved data.

// Clients have to be added before they're named, so that a misspelled name is noticed.
pub data Client {}

pub data JobIndexes {
  vacant: store.Index<Minute>,       // The jobs that aren't covered, by their start.
  booked: store.Index<(Name, Int)>,  // By each member of the team, and then by start.

  // By each member of the team, then by place, and then by end.
  located: store.Index<(Text, Int)>,
}

pub JobIndexes is store.Indexes<Name, Job> {
  fn add_keys(edit self, _name: Name, job: Job) {
    if not job.is_covered() { @vacant.add(job.span.start) }

    // If this were a loop, the prover wouldn't know which jobs a range of keys has.
    if job.team.size >= 1 { @add_member(job.team[0], job) }
    if job.team.size == 2 { @add_member(job.team[1], job) }
  }
}

fn JobIndexes.add_member(edit self, name: Name, job: Job) {
  @booked.add((name, job.span.start))
  @located.add((person_at(name, job.place), job.span.end))
}

// The two names are joined, because the prover can't follow a range of keys that have three parts.
fn person_at(name: Name, place: Name) -> Text { name + " " + place }

pub type Roster {
  pub readonly revision: Revision = 0,
  pub readonly interpreters: store.Table<Name, Interpreter> = store.Table(),
  clients: store.Table<Name, Client> = store.Table(),

  // By client, and then by interpreter. There's no row for :neutral.
  stances: store.Table<(Name, Name), Stance> = store.Table(),

  pub readonly jobs: store.Table<Name, Job, store.InMemory, JobIndexes> = store.Table(),
  // Has a row for each direction.
  routes: store.Table<(Name, Name), TravelMinutes> = store.Table(),
}

pub Roster is store.Tables

pub const database = saved_state.Database<Roster>.new()

pub Roster is saved_state.Stored {
  fn rules(before: Roster, after: Roster, edit tx: saved_state.Tx) {
    // A chain is known to be stale by these marks, so no change may leave them out.
    kept_revision = tx.keeps_rule("the revision never goes back", after.revision >= before.revision)
    proved require kept_revision
    kept_job_marks = tx.keeps_rule(
      "a change to a job is marked on it, and on whoever joins it, leaves it or has new times",
      after.jobs.all_changes(
        before.jobs,
        (_, was, job) => after.marks_job_change(before, was, job),
      ),
    )
    proved require kept_job_marks
    kept_absence_marks = tx.keeps_rule(
      "a change to an interpreter's absences is marked on them",
      after.interpreters.all_changes(before.interpreters, (name, was, person) => {
        was is none
          or (was?.absences == person?.absences and was?.changed_at == person?.changed_at)
          or after.is_marked_since(before, name)
      }),
    )
    proved require kept_absence_marks

    // Every change that the server can make keeps the roster sound.
    if not tx.skips_proof {
      spec now = tx.now.seconds() / 60
      proved require if before.is_sound(now) { after.is_sound(now) }

      // And none takes someone off a job that has begun without giving them a wait.
      proved require after.holds_back_leavers(before, now)

      // Or sends someone to a job before their wait is over.
      proved require after.sends_nobody_early(before, now)
    }
  }
}

fn Roster.marks_job_change(self, before: Roster, was: Job?, job: Job?) -> Bool {
  if job is some(saved) and saved.changed_at <= before.revision { return false }
  old_team = was?.team else []
  new_team = job?.team else []
  (old_team + new_team).all(name => {
    (old_team.has(name) == new_team.has(name) and was?.span == job?.span)
      or @is_marked_since(before, name)
  })
}

fn Roster.is_marked_since(self, before: Roster, name: Name) -> Bool {
  @interpreters.get(name) is some(interpreter) and interpreter.changed_at > before.revision
}

pub fn Roster.new() -> Roster { Roster {} }

fn Roster.next_revision(edit self) -> Revision {
  @revision += 1
  @revision
}

// ## Interpreters

pub fn Roster.interpreter(self, name: Name) -> Interpreter {
  @interpreters.get(name) else fail Rejection(:missing, name)
}

pub fn Roster.check_interpreter(self, name: Name) {
  if not @interpreters.has(name) { fail Rejection(:missing, name) }
}

// Adds an interpreter, or replaces the skills and rest time of one who is already known. Fails
// if they could no longer work a job of theirs that hasn't ended.
pub fn Roster.set_interpreter(
  edit self,
  name: Name,
  skills: List<Name>,
  rest: RestMinutes,
  now: Minute,
) {
  claim if succeeds and (old self).is_sound(now) { @is_sound(now) }

  if @interpreters.size() >= max_interpreters and not @interpreters.has(name) {
    fail Rejection(:full, "interpreters")
  }

  known = @interpreters.get(name) else Interpreter { skills, rest }
  interpreter = Interpreter { ..known, skills, rest }
  @interpreters.put(name, interpreter)
  for (job_name, job) in @jobs_ahead(name, now) {
    @check_can_work(name, interpreter, job_name, job, :staying, now)
  }
}

// Takes the interpreter off each job in that time that hasn't ended, and returns those jobs.
pub fn Roster.mark_absent(edit self, name: Name, span: Span, now: Minute) -> List<Name> {
  claim if succeeds and (old self).is_sound(now) { @is_sound(now) }
  claim if succeeds { @has_released(old self, name, result) }
  claim if succeeds { @records_waits(old self, now) }
  claim if succeeds {
    every job_name: Name {
      result.has(job_name)
        == ((old self).is_on(name, job_name) and (old self).is_ahead_in(job_name, span, now))
    }
  }

  claim if succeeds {
    every who: Name, minute: Int {
      @is_absent(who, minute)
        == ((old self).is_absent(who, minute) or (who == name and span.has(minute)))
    }
  }

  claim if succeeds { @has_same_terms(old self) and @has_same_bookings(old self) }
  claim if succeeds { @marks_changes(old self) }

  missed = @jobs_between(name, max(span.start, now), span.end).map(found => found.0)
  @release(name, missed, now)
  @set_absences(name, @absences_outside(name, span) + [span])
  missed
}

// If the span has the start of the job that they last left, they never went, and have no wait.
pub fn Roster.mark_present(edit self, name: Name, span: Span) {
  claim if succeeds {
    every now: Int {
      if (old self).is_sound(now) { @is_sound(now) }
    }
  }

  claim if succeeds {
    every who: Name, minute: Int {
      @is_absent(who, minute)
        == ((old self).is_absent(who, minute) and not (who == name and span.has(minute)))
    }
  }

  @set_absences(name, @absences_outside(name, span))
  interpreter = @interpreter(name)
  if interpreter.wait is some(wait) and span.start <= wait.job_start < span.end {
    @interpreters.put(name, Interpreter { ..interpreter, wait: none })
  }
}

fn Roster.absences_outside(self, name: Name, span: Span) -> List<Span> {
  claim if succeeds {
    every minute: Int {
      spans.any_has(result, minute) == (@is_absent(name, minute) and not span.has(minute))
    }
  }

  claim if succeeds {
    @interpreters.row(name) is some(interpreter) and every part in result {
      any whole in interpreter.absences { whole.start <= part.start and part.end <= whole.end }
    }
  }

  @interpreter(name).absences.flat_map(absence => absence.without(span))
}

fn Roster.set_absences(edit self, name: Name, absences: List<Span>) {
  if absences.size > max_absences { fail Rejection(:full, "absences") }
  @interpreters.put(name, Interpreter { ..@interpreter(name), absences })
  @note_schedule_change(name)
}

fn Roster.note_schedule_change(edit self, name: Name) {
  changed_at = @next_revision()
  @interpreters.put(name, Interpreter { ..@interpreter(name), changed_at })
}

// ## Clients

pub fn Roster.add_client(edit self, name: Name) {
  if @clients.size() >= max_clients and not @clients.has(name) { fail Rejection(:full, "clients") }
  @clients.put(name, Client {})
}

fn Roster.check_client(self, name: Name) {
  if not @clients.has(name) { fail Rejection(:missing, name) }
}

pub fn Roster.stance(self, client: Name, interpreter: Name) -> Stance {
  @stances.get((client, interpreter)) else :neutral
}

// Returns each interpreter whom the client prefers or has excluded.
pub fn Roster.stances_of(self, client: Name) -> List<(Name, Stance)> {
  @check_client(client)
  @stances.all().under(client).map(row => (row.key().1, row.value()))
}

// An exclusion takes the interpreter off each of the client's jobs that hasn't ended. Returns those
// jobs.
pub fn Roster.set_stance(
  edit self,
  client: Name,
  name: Name,
  stance: Stance,
  now: Minute,
) -> List<Name> {
  claim if succeeds and (old self).is_sound(now) { @is_sound(now) }
  claim if succeeds { @has_released(old self, name, result) }
  claim if succeeds { @records_waits(old self, now) }
  claim if succeeds {
    every job_name: Name {
      result.has(job_name)
        == (stance is :excluded
          and (old self).is_on(name, job_name)
          and (old self).is_ahead_for(job_name, client, now))
    }
  }

  @check_client(client)
  @check_interpreter(name)
  if stance is :neutral {
    @stances.remove((client, name))
    return []
  }

  if @stances.size() >= max_stances and not @stances.has((client, name)) {
    fail Rejection(:full, "preferences")
  }

  at_risk: List<(Name, Job)> = if stance is :excluded { @jobs_ahead(name, now) } else { [] }
  lost = at_risk.filter(found => found.1.clients.has(client)).map(found => found.0)
  @release(name, lost, now)
  @stances.put((client, name), stance)
  lost
}

// ## Travel

// A route that hasn't been loaded counts as the longest that could be.
pub fn Roster.travel_minutes(self, from: Name, to: Name) -> TravelMinutes {
  if from == to { 0 } else { @routes.get((from, to)) else max_travel_minutes }
}

// Sets the time in both directions. Fails if someone could then no longer reach a job that hasn't
// ended.
pub fn Roster.set_travel(edit self, one: Name, other: Name, minutes: TravelMinutes, now: Minute) {
  claim if succeeds and (old self).is_sound(now) { @is_sound(now) }

  if one == other { fail Rejection(:bad, "route") }
  if @routes.size() >= 2 * max_routes and not @routes.has((one, other)) {
    fail Rejection(:full, "routes")
  }

  is_slower = minutes > min(@travel_minutes(one, other), @travel_minutes(other, one))
  @routes.put((one, other), minutes)
  @routes.put((other, one), minutes)
  if is_slower {
    for (name, interpreter) in @interpreters.all().to_list() {
      @check_trips(name, interpreter, one, other, minutes, now)
      @check_trips(name, interpreter, other, one, minutes, now)
    }
  }
}

// Fails if a job of the interpreter's at `to` starts too soon after one at `from`, or after the job
// that they left. Other writes wait for this, so it doesn't read the rest of their schedule for
// each job.
fn Roster.check_trips(
  self,
  name: Name,
  interpreter: Interpreter,
  from: Name,
  to: Name,
  minutes: TravelMinutes,
  now: Minute,
) {
  proved require @interpreters.row(name) == some(interpreter)
  claim if succeeds {
    every first_name: Name, second_name: Name {
      if @jobs.row(first_name) is some(first)
          and @jobs.row(second_name) is some(second)
          and first.team.has(name)
          and second.team.has(name)
          and first.place == from
          and second.place == to
          and first.span.end <= second.span.start
          and now < second.span.end {
        first.span.end + minutes + interpreter.rest <= second.span.start
      }
    }
  }

  claim if succeeds {
    every job_name: Name {
      if @jobs.row(job_name) is some(job)
          and job.team.has(name)
          and job.place == to
          and now < job.span.end {
        @may_stay(name, job_name, job)
      }
    }
  }

  gap = minutes + interpreter.rest
  for second in @jobs_at(name, to, now + 1, Int.max_value()) {
    job = @job(second)
    start = job.span.start
    if @jobs_at(name, from, start - gap + 1, start + 1).first() is some(first) {
      fail Rejection(:clash, "{name} {second} {first}")
    }

    @check_wait(name, interpreter, second, job, :staying, now)
  }
}

// Returns the interpreter's jobs at the place that end in this range of minutes.
fn Roster.jobs_at(self, name: Name, place: Name, from: Int, before: Int) -> List<Name> {
  claim every job_name: Name {
    if @jobs.row(job_name) is some(job)
        and job.team.has(name)
        and job.place == place
        and from <= job.span.end < before {
      result.has(job_name)
    }
  }

  key = person_at(name, place)
  @jobs.all_by(it => it.located).from((key, from)).before((key, before)).keys()
}

// ## Jobs

pub fn Roster.job(self, name: Name) -> Job { @jobs.get(name) else fail Rejection(:missing, name) }

pub fn Roster.add_job(edit self, name: Name, job: Job) {
  require job.team.is_empty()
  claim if succeeds {
    every now: Int {
      if (old self).is_sound(now) { @is_sound(now) }
    }
  }

  if @jobs.has(name) { fail Rejection(:exists, name) }
  if @jobs.size() >= max_jobs { fail Rejection(:full, "jobs") }
  for client in job.clients { @check_client(client) }
  @save_job(name, job)
}

pub fn Roster.cancel_job(edit self, name: Name, now: Minute) {
  claim if succeeds and (old self).is_sound(now) { @is_sound(now) }
  claim if succeeds {
    @jobs.row(name) is none and @jobs.differs_only_at(old @jobs, name)
  }

  claim if succeeds { @has_same_terms(old self) and @has_same_absences(old self) }
  claim if succeeds { @records_waits(old self, now) }
  claim if succeeds { @marks_changes(old self) }

  job = @job(name)
  for member in job.team { @note_leaving(member, name, job, now) }
  @jobs.remove(name)
}

fn Roster.save_job(edit self, name: Name, job: Job) {
  changed_at = @next_revision()
  @jobs.put(name, Job { ..job, changed_at })
}
