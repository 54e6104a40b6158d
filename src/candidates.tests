import ./helpers { now, roster_after }
import ./spans { Span }

// Everyone has this many short jobs, and each of them is in the way of every open job.
fn roster_with_short_jobs(people: Int, jobs_each: Int, open_jobs: Int) -> Roster {
  var lines = List.filled_by(open_jobs, i => "JOB open{i} - court @09:00 @10:00 -")
  for who in 0..people {
    lines.push("INTERPRETER p{who} - 0")
    for i in 0..jobs_each {
      span = Span { start: now() + i + 1, end: now() + i + 2 }
      lines.extend(["JOB j{who}.{i} - hall {span.text()} -", "ASSIGN j{who}.{i} p{who}"])
    }
  }

  roster_after(lines)
}

test "a search remembers only so many names, however many jobs are in each candidate's way" {
  set_time_limit(120s)
  (people, jobs_each) = each((10, 100), (70, 15))
  var pool = Pool(Frozen.of(roster_with_short_jobs(people, jobs_each, 250)), now(), Declines())
  for i in 0..250 {
    _ = pool.candidates(Name.of("open{i}") else panic("it's a name"))
  }

  remembered = pool.cache.values().sum(known => known.sum(one => 1 + one.clashes.size))
  expect remembered <= 200_000
}
