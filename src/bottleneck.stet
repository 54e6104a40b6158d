// A lower bound on the length of a vacancy's chains. Without it, a fully booked hour would have the
// search shuffle everyone in every order before it could say that there's no chain.
//
// It looks at just one minute of the vacancy, the busiest. Nobody can work two jobs in that minute,
// so a seat can only be filled by someone who is free then, or by someone whose own seat is filled
// in turn. A job's distance is the fewest such moves that reach a free person. This ignores travel
// and rest between the jobs that someone is on, which can only add moves.
import ./candidates { Pool }
import ./jobs { Job }
import ./roster { Interpreter }
import ./spans { Minute, Span }
import ./values { Depth, Name }

pub type Bottleneck {
  pub readonly fewest_moves: Int,
  // For each job in that minute. One that's past the depth is depth + 1.
  distances: Map<Name, Int>,
  busy_with: Map<Name, Name>,  // The job that each interpreter has in that minute, if any.
}

pub fn Bottleneck.new(pool: Pool, vacancy: Name, depth: Depth) -> Bottleneck {
  target = pool.job(vacancy)
  minute = busiest_minute(pool, target.span)
  var running = Map.of_pairs([(vacancy, target)]), busy_with = Map<Name, Name>()
  for (name, _) in pool.interpreters {
    for (job_name, job) in pool.roster.jobs_during(name, Span { start: minute, end: minute + 1 }) {
      busy_with[name] = job_name
      running[job_name] = job
    }
  }

  free = pool.interpreters.filter(((name, _)) => not busy_with.has(name))
  distances = measure_distances(pool, running, busy_with, free, depth)

  // Each open seat needs a free person of its own.
  open_seats = target.open_seats()
  useful = free.count(((name, interpreter)) => {
    running.any((job_name, job) => pool.is_eligible(name, interpreter, job_name, job))
  })

  fewest_moves = if useful < open_seats { depth + 1 } else { open_seats * distances[vacancy] }
  Bottleneck { fewest_moves, distances, busy_with }
}

// A chain has at least `fewest_moves` plus the detours of its moves, and no detour is negative.
// It's 0 for a move that gets one step closer to a free person.
pub fn Bottleneck.detour(self, interpreter: Name, job_name: Name) -> Int {
  before = @distances.get(job_name) else return 1
  after = if @busy_with.get(interpreter) is some(given_up) { @distances[given_up] } else { 0 }
  1 + after - before
}

fn busiest_minute(pool: Pool, span: Span) -> Minute {
  var booked = List.filled(span.minutes(), 0)
  for (name, _) in pool.interpreters {
    for (_, job) in pool.roster.jobs_during(name, span) {
      for minute in max(job.span.start, span.start)..min(job.span.end, span.end) {
        booked[minute - span.start] += 1
      }
    }
  }

  span.start + (booked.find_max_by(count => count) else panic("a span isn't empty"))
}

// Works outward from the free people, one move at a time.
fn measure_distances(
  pool: Pool,
  running: Map<Name, Job>,
  busy_with: Map<Name, Name>,
  free: List<(Name, Interpreter)>,
  depth: Depth,
) -> Map<Name, Int> {
  var distances = Map.of(running.keys(), name => (name, depth + 1)), available = copy free
  for distance in 1..=depth {
    for job_name, job in running {
      if distances[job_name] < distance { continue }
      if available.any(
        ((name, interpreter)) => pool.is_eligible(name, interpreter, job_name, job)
      ) {
        distances[job_name] = distance
      }
    }

    available = pool.interpreters.filter(((name, _)) => {
      busy_with.get(name) is some(job_name) and distances[job_name] == distance
    })
  }

  distances
}
