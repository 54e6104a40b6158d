// Finds who could take a seat on a job, and what they'd have to give up for it.
import ./declines { Decline, Declines }
import ./jobs { Job }
import ./roster { Interpreter, Roster }
import ./spans { Minute }
import ./values { max_depth, Name, RestMinutes }

const max_cached_names = 200_000

// Reading someone's schedule counts as this many units of a search's work.
pub const work_per_schedule = 50

pub data Candidate {
  interpreter: Name,
  rest: RestMinutes,
  clashes: List<Name>,  // Their jobs that are in the way, in order of time.
}

// The people that one search can call on, in a roster that never changes.
pub type Pool {
  pub readonly roster: Frozen<Roster>,
  pub readonly now: Minute,
  pub readonly declined: Declines,
  pub readonly interpreters: List<(Name, Interpreter)>,  // Those who haven't declined every move.
  cache: Map<Name, Frozen<List<Candidate>>> = Map(),
  cached_names: Int = 0,
  pub readonly schedules_read: Int = 0,
}
  claim every job_name, known in @cache {
    every candidate in known {
      @may_move(candidate.interpreter, job_name, candidate.clashes)
    }
  }
  claim every job_name, known in @cache { is_best_first(@roster, job_name, known) }

  // What a session remembers is limited, whatever the roster holds.
  claim @cache.values().sum(known => names_in(known)) == @cached_names <= 200_000

// Counts the job's own name too.
spec fn names_in(found: [Candidate]) -> Int {
  1 + found.sum(candidate => 1 + candidate.clashes.size)
}

spec fn votes(roster: Roster, name: Name, job: Job) -> Int {
  job.clients.count(client => roster.stance_on(client, name) is :preferred)
}

// Nobody comes before someone whom more of the job's clients prefer.
spec fn is_best_first(roster: Roster, job_name: Name, found: [Candidate]) -> Bool {
  roster.jobs.row(job_name) is some(job) and every i in 1..found.size {
    votes(roster, found[i - 1].interpreter, job) >= votes(roster, found[i].interpreter, job)
  }
}

// The move hasn't been declined, and none of the jobs that they'd leave has begun.
pub spec fn Pool.may_move(self, name: Name, takes: Name, leaves: [Name]) -> Bool {
  not @declined.rules_out(name, takes)
    and every job_name in leaves { @roster.starts_after(job_name, @now) }
}

pub fn Pool.new(roster: Frozen<Roster>, now: Minute, declined: Declines) -> Pool {
  interpreters =
    roster.interpreters.all().to_list().filter(((name, _)) => not declined.rules_out_person(name))
  Pool { roster, now, declined, interpreters }
}

pub fn Pool.job(self, name: Name) -> Job {
  @roster.jobs.get(name) else panic("a search only names jobs that are in its roster")
}

// These two take a position in `interpreters`.
pub fn Pool.name_of(self, person: Int) -> Name { @interpreters[person].0 }

pub fn Pool.rest_of(self, person: Int) -> RestMinutes { @interpreters[person].1.rest }

pub fn Pool.rule_out(edit self, decline: Decline) {
  _ = @declined.add(decline)
  @interpreters.retain(((name, _)) => not @declined.rules_out_person(name))
  @cache.clear()
  @cached_names = 0
}

// Those whom more of the job's clients prefer come first, and ties are in order of name.
pub fn Pool.candidates(edit self, job_name: Name) -> Frozen<List<Candidate>> {
  claim every candidate in result {
    @may_move(candidate.interpreter, job_name, candidate.clashes)
  }

  claim is_best_first(@roster, job_name, result)

  if @cache.get(job_name) is some(known) { return known }

  job = @job(job_name)
  found = Frozen.of(
    @interpreters
      .filter_map(((name, interpreter)) => @candidate(name, interpreter, job_name, job))
      .sorted_by(candidate => -@times_preferred(candidate.interpreter, job))
  )
  @schedules_read += @interpreters.size

  names = 1 + found.sum(candidate => 1 + candidate.clashes.size)
  if names <= max_cached_names - @cached_names {
    @cache[job_name] = found
    @cached_names += names
  }

  found
}

// Whether the interpreter could join the job's team if they had no other jobs.
pub fn Pool.is_eligible(
  self,
  name: Name,
  interpreter: Interpreter,
  job_name: Name,
  job: Job,
) -> Bool {
  not job.team.has(name)
    and not @declined.rules_out(name, job_name)
    and @roster.obstacle(name, interpreter, job) is none
    and @roster.wait_clash(interpreter, job_name, job, @now) is none
}

fn Pool.candidate(
  self,
  name: Name,
  interpreter: Interpreter,
  job_name: Name,
  job: Job,
) -> Candidate? {
  claim if result is some(found) {
    found.interpreter == name and @may_move(name, job_name, found.clashes)
  }

  // The search also holds a list of candidates for each move, which may not be in the cache.
  claim if result is some(found) { found.clashes.size < 16 }

  if not @is_eligible(name, interpreter, job_name, job) { return none }
  clashes = @roster.clashes(name, interpreter.rest, job)
  if clashes.any(((_, other)) => other.has_begun(@now)) { return none }

  // Each of those jobs would need a move of its own, besides this one.
  if clashes.size >= max_depth { return none }
  Candidate {
    interpreter: name,
    rest: interpreter.rest,
    clashes: clashes.map(((other_name, _)) => other_name),
  }
}

fn Pool.times_preferred(self, name: Name, job: Job) -> Int {
  claim result == votes(@roster, name, job)

  job.clients.count(client => @roster.stance(client, name) is :preferred)
}
