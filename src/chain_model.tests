// A slow, plain model of which chains exist and in what order, written from the rules in README.md
// and NOTES.md. It tries every set of placements in a small world, and calls nothing of the
// server's.
import random
import ./wording { list_word, skill_word, span_words }

pub const people = 4
const places = 3
const clients = 3
pub const job_count = 7
const unloaded_travel = 720

// The model's times are minutes after midnight, and its people, clients, places and jobs are
// numbers.
pub const now = 6 * 60

pub type Opinion = preferred | neutral | excluded

// Someone came off a job that had begun. It was canceled, so another may have its number.
pub data Wait { job: Int, place: Int, minute: Int }

pub data Person {
  rest: Int,
  is_certified: Bool,
  opinions: List<Opinion>,  // What each client thinks of them.
  away_at: Int,
  wait: Wait? = none,
}

pub data Task {
  place: Int,
  start: Int,
  end: Int,
  needs_certificate: Bool,
  clients: List<Int>,
  team: List<Int> = [],
}

// A person, and a job that they're given.
pub type Placement = (Int, Int)

// Job 0 starts out as a vacancy.
pub data World { people: List<Person>, tasks: List<Task>, travel: Map<(Int, Int), Int> }

fn seats(task: Task) -> Int {
  if task.end - task.start > 60 { 2 } else { 1 }
}

pub fn World.open_seats(self, job: Int) -> Int { seats(@tasks[job]) - @tasks[job].team.size }

pub fn World.jobs_of(self, who: Int) -> List<Int> {
  List.filled_by(job_count, job => job).filter(job => @tasks[job].team.has(who))
}

fn World.trip(self, from: Int, to: Int) -> Int {
  if from == to {
    0
  } else {
    @travel.get((min(from, to), max(from, to))) else unloaded_travel
  }
}

fn World.has_waited(self, who: Int, job: Int, wait: Wait) -> Bool {
  task = @tasks[job]
  (wait.job == job and wait.place == task.place)
    or task.start >= wait.minute + @trip(wait.place, task.place) + @people[who].rest
}

fn World.is_allowed(self, who: Int, job: Int) -> Bool {
  (person, task) = (@people[who], @tasks[job])
  (person.is_certified or not task.needs_certificate)
    and task.clients.all(client => person.opinions[client] != :excluded)
    and not (task.start <= person.away_at < task.end)
    and (if person.wait is some(wait) { @has_waited(who, job, wait) } else { true })
}

fn World.is_too_close(self, who: Int, one: Int, other: Int) -> Bool {
  (a, b) = (@tasks[one], @tasks[other])
  max(a.start, b.start) - min(a.end, b.end) < @trip(a.place, b.place) + @people[who].rest
}

// Everyone who is placed drops the jobs that are in the way. Is every seat then filled?
fn World.is_covered_by(self, vacancy: Int, placements: [Placement]) -> Bool {
  for i, (who, job) in placements {
    if placements[..i].any(((other, its)) => other == who and @is_too_close(who, job, its)) {
      return false
    }
  }

  for job, task in @tasks {
    leaving = task.team.count(member => {
      placements.any(((who, its)) => who == member and @is_too_close(who, job, its))
    })

    if leaving > 0 and task.start <= now { return false }

    wanted = if job == vacancy { seats(task) } else { task.team.size }
    if task.team.size - leaving + placements.count(((_, its)) => its == job) != wanted {
      return false
    }
  }

  true
}

// Returns each set of placements that covers the vacancy and has no needless part, sorted.
pub fn World.solutions(self, depth: Int, vacancy: Int = 0) -> List<List<Placement>> {
  var sets: List<List<Placement>> = [[]]
  for who in 0..people {
    for job in 0..job_count {
      if @tasks[job].team.has(who) or not @is_allowed(who, job) { continue }
      sets.append(sets.filter(set => set.size < depth).map(set => set + [(who, job)]))
    }
  }

  covers = sets.filter(set => @is_covered_by(vacancy, set))
  covers
    .filter(set => {
      not covers.any(smaller => smaller.size < set.size and smaller.all(item => set.has(item)))
    })
    .sorted()
}

// ## The order of the chains

pub data Step { who: Int, job: Int, leaves: List<Int> }

// Whoever has the lower rank is offered a seat first.
fn World.rank(self, who: Int, job: Int) -> (Int, Int) {
  (-@tasks[job].clients.count(client => @people[who].opinions[client] == :preferred), who)
}

// Fills each seat in the order that it opens, with the best of those who are placed on its job.
fn World.steps(self, vacancy: Int, placements: List<Placement>) -> List<Step> {
  var steps = List<Step>(), waiting = copy placements
  var open = List.filled(@open_seats(vacancy), vacancy)
  while not open.is_empty() {
    job = open.remove(0)
    (who, _) = waiting.filter(((_, its)) => its == job).min_by(((one, _)) => @rank(one, job))
      else panic("a solution fills every seat")
    waiting.retain(placement => placement != (who, job))

    leaves = List
      .filled_by(job_count, other => other)
      .filter(other => @tasks[other].team.has(who) and @is_too_close(who, job, other))
      .filter(other => not steps.any(step => step.who == who and step.leaves.has(other)))
      .sorted_by(other => @tasks[other].start)
    open.extend(leaves)
    steps.push(Step { who, job, leaves })
  }

  steps
}

pub fn steps_text(steps: [Step]) -> Text {
  steps.map(step => "{step.who}:{step.job}:{list_word(step.leaves)}").join(" ")
}

// Returns these solutions in the order that a cursor has to offer them.
pub fn World.ranked(self, solutions: [List<Placement>], vacancy: Int) -> List<List<Step>> {
  solutions
    .map(solution => @steps(vacancy, solution))
    .sorted_by(steps => (steps.size, steps.map(step => @rank(step.who, step.job))))
}

pub fn World.offers(self, solutions: [List<Placement>]) -> List<Text> {
  @ranked(solutions, 0).map(steps => steps_text(steps))
}

// ## Making a chain's moves

pub fn World.is_sound(self) -> Bool {
  List.filled_by(people, who => who).all(who => {
    own = @jobs_of(who)
    own.all(job => {
      @is_allowed(who, job) and own.all(other => other == job or not @is_too_close(who, job, other))
    })
  })
}

// Returns none if the moves can't be made as they're written.
pub fn World.after(self, vacancy: Int, steps: [Step]) -> World? {
  var world = copy self
  for step in steps {
    for job in step.leaves {
      if not world.tasks[job].team.has(step.who) or @tasks[job].start <= now { return none }
      world.tasks[job].team.retain(member => member != step.who)
    }
  }

  for step in steps {
    if world.tasks[step.job].team.has(step.who) { return none }
    world.tasks[step.job].team.push(step.who)
  }

  for job in 0..job_count {
    if not (0 <= world.open_seats(job) <= @open_seats(job)) { return none }
  }

  if world.open_seats(vacancy) == 0 and world.is_sound() { world } else { none }
}

// ## Making worlds

fn draw_opinion(edit rng: random.Rng) -> Opinion {
  match rng.below(12) {
    0 => :excluded
    1..=6 => :preferred
    else => :neutral
  }
}

pub fn World.new(seed: Int) -> World {
  var rng = random.new(seed), world = World { people: [], tasks: [], travel: Map() }
  for _ in 0..people {
    world.people.push(Person {
      rest: 15 * rng.below(3) / 2,
      is_certified: rng.below(2) == 0,
      opinions: List.filled_by(clients, _ => draw_opinion(edit rng)),
      away_at: now + 15 * rng.below(80),
    })
  }

  for route in [(0, 1), (0, 2), (1, 2)] {
    if rng.below(8) > 0 { world.travel[route] = 15 * rng.below(3) }
  }

  for job in 0..job_count {
    start = now + 15 * rng.below(14)
    world.tasks.push(Task {
      place: rng.below(places),
      start,
      end: start + 15 * (1 + rng.below(5)),
      needs_certificate: rng.below(if job == 0 { 2 } else { 5 }) == 0,
      clients: List.filled_by(clients, client => client).filter(_ => rng.below(2) == 0),
    })
  }

  for _ in 0..40 { world.try_to_book(rng.below(people), rng.below(job_count)) }
  for who in 0..people {
    wait = Wait {
      job: rng.below(job_count),
      place: rng.below(places),
      minute: now - 15 * rng.below(2),
    }

    if rng.below(2) == 0 { world.try_to_add_wait(who, wait) }
  }

  world
}

fn World.try_to_add_wait(edit self, who: Int, wait: Wait) {
  for job, task in @tasks {
    if task.team.has(who) and not @has_waited(who, job, wait) { return }
  }

  @people[who].wait = wait
}

fn World.try_to_book(edit self, who: Int, job: Int) {
  room = seats(@tasks[job]) - @tasks[job].team.size
  if room == 0 or (job == 0 and room == 1) or not @is_allowed(who, job) { return }
  for other, task in @tasks {
    if task.team.has(who) and @is_too_close(who, job, other) { return }
  }

  @tasks[job].team.push(who)
}

pub fn World.person_request(self, who: Int) -> Text {
  "INTERPRETER {who} {skill_word(@people[who].is_certified)} {@people[who].rest}"
}

pub fn World.terms(self, job: Int) -> Text {
  task = @tasks[job]
  "{job} {list_word(task.clients)} {task.place} {span_words(task.start, task.end)}"
}

pub fn World.job_request(self, job: Int) -> Text {
  "JOB {@terms(job)} {skill_word(@tasks[job].needs_certificate)}"
}

pub fn World.shown(self, job: Int) -> Text {
  task = @tasks[job]
  team = "{task.team.size}/{seats(task)} {list_word(task.team)}"
  "OK {@terms(job)} {skill_word(task.needs_certificate)} {team}"
}

// Returns the requests that load this world. People, clients and jobs are named by their numbers.
pub fn World.requests(self) -> List<Text> {
  var lines = List.filled_by(clients, client => "CLIENT {client}")
  for (one, other), minutes in @travel { lines.push("TRAVEL {one} {other} {minutes}") }
  for who, person in @people {
    lines.push(@person_request(who))
    if person.wait is some(wait) {
      // They leave a job that's under way now, and one that has ended at its end.
      span = span_words(now - 30, if wait.minute == now { now + 30 } else { wait.minute })
      lines.push("JOB {wait.job} - {wait.place} {span} -")
      lines.extend(["ASSIGN {wait.job} {who}", "CANCEL {wait.job}"])
    }

    for client, opinion in person.opinions {
      lines.push("PREFERENCE {client} {who} {opinion.name}")
    }

    if person.away_at < 23 * 60 {
      lines.push("ABSENT {who} {span_words(person.away_at, person.away_at + 1)}")
    }
  }

  for job, task in @tasks {
    lines.push(@job_request(job))
    for who in task.team { lines.push("ASSIGN {job} {who}") }
  }

  lines
}
