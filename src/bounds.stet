// The bottlenecks that a search knows of. Each counts the moves of the chain that it's building.
import ./bottleneck { Bottleneck }
import ./candidates { Pool }
import ./chains { Move }
import ./values { Depth, Name }

// Each one takes memory, and slows every move.
const max_surveyed = 7

pub type Bounds {
  busiest: Bottleneck,              // The one at the vacancy's busiest minute.
  surveyed: List<Bottleneck> = [],  // The latest that surveys have found, oldest first.
}

pub fn Bounds.new(pool: Pool, vacancy: Name, depth: Depth) -> Bounds {
  Bounds { busiest: Bottleneck.at_busiest_minute(pool, vacancy, depth) }
}

pub fn Bounds.add(edit self, take found: Bottleneck) {
  if @surveyed.size == max_surveyed { _ = @surveyed.remove(0) }
  @surveyed.push(found)
}

// Whether every chain that goes on with this move has over `length` moves.
pub fn Bounds.rules_out(self, move: Move, length: Int) -> Bool {
  @busiest.fewest_with(move) > length or @surveyed.any(other => other.fewest_with(move) > length)
}

pub fn Bounds.count(edit self, move: Move) {
  @busiest.count(move)
  for edit other in @surveyed { other.count(move) }
}

pub fn Bounds.forget(edit self, move: Move) {
  @busiest.forget(move)
  for edit other in @surveyed { other.forget(move) }
}
