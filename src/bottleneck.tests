import ./declines { Declines }
import ./helpers { name_of, now, roster_of }
import ./chain_model { World }
import ./survey { Survey }

// Returns how many of the world's chains are just as long as a bottleneck says.
fn check_bounds(world: World) -> Int {
  var pool = Pool(Frozen.of(roster_of(world)), now(), Declines())
  var bottlenecks: List<Bottleneck> = [Bottleneck.at_busiest_minute(pool, "0", 4)]
  for hours in 0..4 {
    var survey = Survey(edit pool, "0", now() + 60 * hours)
    while not survey.is_finished() { survey.follow_lead(edit pool) }
    bottlenecks.push(survey.bottleneck(pool, 4))
  }

  var exact = 0
  for steps in world.ranked(world.solutions(4), 0) {
    for bottleneck in bottlenecks {
      var counted = copy bottleneck
      for step in steps {
        leaves = step.leaves.map(name_of)
        move = Move { interpreter: name_of(step.who), takes: name_of(step.job), leaves }
        expect counted.detour(move) >= 0
        counted.count(move)
      }

      expect counted.fewest_moves <= steps.size
      if bottleneck.fewest_moves == steps.size > world.open_seats(0) { exact += 1 }
    }
  }

  exact
}

test "a bottleneck never rules out a chain of the model's, after any of its moves" {
  set_time_limit(120s)
  expect List.filled_by(1_000, seed => check_bounds(World(seed))).sum() >= 20
}
