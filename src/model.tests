// A slow, plain model of which chains exist, written from the rules in README.md. It tries every
// set of placements in a small world, and calls nothing of the server's.
import random

const people = 4
const places = 3
const job_count = 7
const unloaded_travel = 720

// The model's times are minutes after midnight, and its people, places and jobs are numbers.
const now = 6 * 60

data Person { rest: Int, is_certified: Bool, is_excluded: Bool, away_at: Int }

data Task {
  place: Int,
  start: Int,
  end: Int,
  needs_certificate: Bool,
  has_client: Bool,
  team: List<Int> = [],
}

// A person, and a job that they're given.
pub type Placement = (Int, Int)

// Job 0 is the vacancy.
pub type World { people: List<Person>, tasks: List<Task>, travel: Map<(Int, Int), Int> }

fn seats(task: Task) -> Int {
  if task.end - task.start > 60 { 2 } else { 1 }
}

fn World.is_allowed(self, who: Int, job: Int) -> Bool {
  (person, task) = (@people[who], @tasks[job])
  (person.is_certified or not task.needs_certificate)
    and not (person.is_excluded and task.has_client)
    and not (task.start <= person.away_at < task.end)
}

fn World.is_too_close(self, who: Int, one: Int, other: Int) -> Bool {
  (a, b) = (@tasks[one], @tasks[other])
  route = (min(a.place, b.place), max(a.place, b.place))
  travel = if a.place == b.place { 0 } else { @travel.get(route) else unloaded_travel }
  max(a.start, b.start) - min(a.end, b.end) < travel + @people[who].rest
}

// Everyone who is placed drops the jobs that are in the way. Is every seat then filled?
fn World.is_covered_by(self, placements: [Placement]) -> Bool {
  for i, (who, job) in placements {
    if placements[..i].any(((other, its)) => other == who and @is_too_close(who, job, its)) {
      return false
    }
  }

  for job, task in @tasks {
    leaving = task.team.count(member => {
      placements.any(((who, its)) => who == member and @is_too_close(who, job, its))
    })

    if leaving > 0 and task.start <= now { return false }

    wanted = if job == 0 { seats(task) } else { task.team.size }
    if task.team.size - leaving + placements.count(((_, its)) => its == job) != wanted {
      return false
    }
  }

  true
}

// Returns each set of placements that covers the vacancy and has no needless part, sorted.
pub fn World.solutions(self, depth: Int) -> List<List<Placement>> {
  var sets: List<List<Placement>> = [[]]
  for who in 0..people {
    for job in 0..job_count {
      if @tasks[job].team.has(who) or not @is_allowed(who, job) { continue }
      sets.append(sets.filter(set => set.size < depth).map(set => set + [(who, job)]))
    }
  }

  covers = sets.filter(set => @is_covered_by(set))
  covers
    .filter(set => {
      not covers.any(smaller => smaller.size < set.size and smaller.all(item => set.has(item)))
    })
    .sorted()
}

// ## Making worlds

pub fn World.new(seed: Int) -> World {
  var rng = random.new(seed), world = World { people: [], tasks: [], travel: Map() }
  for _ in 0..people {
    world.people.push(Person {
      rest: 15 * rng.below(3) / 2,
      is_certified: rng.below(2) == 0,
      is_excluded: rng.below(3) == 0,
      away_at: now + 15 * rng.below(80),
    })
  }

  for route in [(0, 1), (0, 2), (1, 2)] {
    if rng.below(8) > 0 { world.travel[route] = 15 * rng.below(3) }
  }

  for job in 0..job_count {
    start = now + 15 * rng.below(14)
    world.tasks.push(Task {
      place: rng.below(places),
      start,
      end: start + 15 * (1 + rng.below(5)),
      needs_certificate: rng.below(if job == 0 { 2 } else { 5 }) == 0,
      has_client: rng.below(3) == 0,
    })
  }

  for _ in 0..40 { world.try_to_book(rng.below(people), rng.below(job_count)) }
  world
}

fn World.try_to_book(edit self, who: Int, job: Int) {
  room = seats(@tasks[job]) - @tasks[job].team.size
  if room == 0 or (job == 0 and room == 1) or not @is_allowed(who, job) { return }
  for other, task in @tasks {
    if task.team.has(who) and @is_too_close(who, job, other) { return }
  }

  @tasks[job].team.push(who)
}

fn span_words(start: Int, end: Int) -> Text {
  [start, end].map(time => "@{(time / 60).zero_pad(2)}:{(time % 60).zero_pad(2)}").join(" ")
}

// Returns the requests that load this world. People and jobs are named by their numbers.
pub fn World.requests(self) -> List<Text> {
  var lines: List<Text> = ["CLIENT kim"]
  for (one, other), minutes in @travel { lines.push("TRAVEL {one} {other} {minutes}") }
  for who, person in @people {
    lines.push("INTERPRETER {who} {if person.is_certified { "legal" } else { "-" }} {person.rest}")
    lines.push("PREFERENCE kim {who} {if person.is_excluded { "excluded" } else { "preferred" }}")
    if person.away_at < 23 * 60 {
      lines.push("ABSENT {who} {span_words(person.away_at, person.away_at + 1)}")
    }
  }

  for job, task in @tasks {
    client = if task.has_client { "kim" } else { "-" }
    skill = if task.needs_certificate { "legal" } else { "-" }
    lines.push("JOB {job} {client} {task.place} {span_words(task.start, task.end)} {skill}")
    for who in task.team { lines.push("ASSIGN {job} {who}") }
  }

  lines
}
