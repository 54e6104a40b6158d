// A lower bound on the length of a vacancy's chains. Without it, a fully booked hour would have the
// search shuffle everyone in every order before it could say that there's no chain.
//
// It looks at just one group of jobs, which has the vacancy, and of which nobody can work two. A
// seat in the group can only be filled by someone who has none of its jobs, and so is free, or by
// someone whose own seat is filled in turn. A job's distance is the fewest such moves that reach a
// free person. This ignores the other jobs that are in someone's way, which can only add moves.
import ./candidates { Pool }
import ./chains { Move }
import ./jobs { Job }
import ./spans { Minute, Span }
import ./values { Depth, Name }

pub type Bottleneck {
  pub readonly fewest_moves: Int,  // In any chain that has the moves that have been counted.

  // For each job in the group. One that's past the depth is depth + 1.
  distances: Map<Name, Int>,

  // The moves that it takes to release each interpreter. Most free people have no entry.
  costs: Map<Name, Int>,
}

// The vacancy's position in a group.
const vacancy_job = 0

// The group's first job is the vacancy. `could_take` gets a person's position in the pool, and a
// job's in the group.
pub fn Bottleneck.new(
  pool: Pool,
  group: [(Name, Job)],
  depth: Depth,
  could_take: fn(Int, Int) -> Bool,
) -> Bottleneck {
  var positions = Map<Name, Int>()
  for position, (_, job) in group {
    for name in job.team { positions[name] = position }
  }

  busy_with = pool.interpreters.map(((name, _)) => positions.get(name))
  var distances = measure_distances(group.size, busy_with, depth, could_take)
  var fewest_moves = distances[vacancy_job], costs = Map<Name, Int>()

  (_, vacancy) = group[vacancy_job]
  if vacancy.open_seats() == 2 and fewest_moves <= depth {
    pair = correct_for_pair(distances, busy_with, depth, could_take)
    costs[pool.name_of(pair.scarcest)] = pair.saving
    distances = pair.distances
    fewest_moves = 2 * distances[vacancy_job] - pair.saving
  }

  for name, job in positions { costs.get_or_insert(name, 0) += distances[job] }
  var by_name = Map<Name, Int>()
  for job, (name, _) in group { by_name[name] = distances[job] }
  Bottleneck { fewest_moves, distances: by_name, costs }
}

// The group is the jobs that are under way in the vacancy's busiest minute.
pub fn Bottleneck.at_busiest_minute(pool: Pool, vacancy: Name, depth: Depth) -> Bottleneck {
  vacant = pool.job(vacancy)
  minute = busiest_minute(pool, vacant.span)
  var group: List<(Name, Job)> = [(vacancy, vacant)], names = Set.of([vacancy])
  for (name, _) in pool.interpreters {
    running = pool.roster.jobs_during(name, Span { start: minute, end: minute + 1 })
    for (job_name, job) in take running {
      if names.add(job_name) { group.push((job_name, job)) }
    }
  }

  Bottleneck(pool, group, depth, (person, position) => {
    (name, interpreter) = pool.interpreters[person]
    (job_name, job) = group[position]
    pool.is_eligible(name, interpreter, job_name, job)
  })
}

// What the move adds to `fewest_moves`, which is never negative. It's 0 for one that gets a step
// closer to a free person. A seat outside the group counts when it opens, and not when it's filled.
pub fn Bottleneck.detour(self, move: Move) -> Int {
  outside = move.leaves.count(job_name => not @distances.has(job_name))
  distance = @distances.get(move.takes) else return outside
  outside + 1 + (@costs.get(move.interpreter) else 0) - distance
}

pub fn Bottleneck.fewest_with(self, move: Move) -> Int { @fewest_moves + @detour(move) }

pub fn Bottleneck.count(edit self, move: Move) { @fewest_moves += @detour(move) }

pub fn Bottleneck.forget(edit self, move: Move) { @fewest_moves -= @detour(move) }

fn busiest_minute(pool: Pool, span: Span) -> Minute {
  var booked = List.filled(span.minutes(), 0)
  for (name, _) in pool.interpreters {
    for (_, job) in pool.roster.jobs_during(name, span) {
      for minute in max(job.span.start, span.start)..min(job.span.end, span.end) {
        booked[minute - span.start] += 1
      }
    }
  }

  span.start + (booked.find_max_by(count => count) else panic("a span isn't empty"))
}

// ## Distances

// Works outward from the free people, one move at a time.
fn measure_distances(
  job_count: Size,
  busy_with: [Int?],
  depth: Depth,
  could_take: fn(Int, Int) -> Bool,
) -> List<Int> {
  var distances = List.filled(job_count, depth + 1)
  for distance in 1..=depth {
    available = released_by(distance - 1, distances, busy_with)
    if available.is_empty() { break }
    for job in 0..job_count {
      if distances[job] > distance and available.any(person => could_take(person, job)) {
        distances[job] = distance
      }
    }
  }

  distances
}

// Returns the people whom it takes just this many moves to release.
fn released_by(moves: Int, distances: [Int], busy_with: [Int?]) -> List<Int> {
  List
    .filled_by(busy_with.size, person => person)
    .filter(person => (busy_with[person].map(job => distances[job]) else 0) == moves)
}

// ## The two seats of a pair

// Nobody can help to fill both of a pair's seats, so one seat has to do without whoever is hardest
// to spare. Both are measured as that one is, and the moves that this person saves are taken off
// the total once and added to their cost.
data PairCorrection {
  scarcest: Int,         // That person's position in the pool.
  saving: Int,           // The moves that they save the seat that they help to fill.
  distances: List<Int>,  // For each job in the group.
}

fn correct_for_pair(
  distances: [Int],
  busy_with: [Int?],
  depth: Depth,
  could_take: fn(Int, Int) -> Bool,
) -> PairCorrection {
  corrections = shortest_way(distances, busy_with, could_take).map(spared => {
    without = measure_distances(distances.size, busy_with, depth, (person, job) => {
      person != spared and could_take(person, job)
    })

    saving = without[vacancy_job] - distances[vacancy_job]
    corrected = List.filled_by(distances.size, job => min(distances[job] + saving, without[job]))
    PairCorrection { scarcest: spared, saving, distances: corrected }
  })

  corrections.max_by(correction => correction.saving) else panic("a way has a move")
}

// Returns the people who move on one of the shortest ways from the vacancy to a free person.
fn shortest_way(
  distances: [Int],
  busy_with: [Int?],
  could_take: fn(Int, Int) -> Bool,
) -> List<Int> {
  var way = List<Int>(), job = vacancy_job
  loop {
    person = released_by(distances[job] - 1, distances, busy_with)
        .first_where(person => could_take(person, job))
      else panic("someone gave it its distance")
    way.push(person)
    job = busy_with[person] else return way
  }
}
