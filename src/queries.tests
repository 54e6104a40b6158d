import tasks
import ./helpers { now, roster_after }

test "a listing that's too long is refused before all of its jobs are copied" {
  set_time_limit(120s)
  var roster = roster_after(["INTERPRETER ann - 0"])
  for day in 0..80_000 {
    name = Name.of("j{day}") else panic("it's a name")
    span = Span { start: now() + day * 1_440, end: now() + day * 1_440 + 90 }
    roster.add_job(name, Job { clients: [], place: "hall", span, skills: [], seats: 2 })
    roster.assign(name, "ann", now())
  }

  always = Span { start: 0, end: now() + 80_000 * 1_440 }
  query = each(Query.vacancies(always), Query.schedule("ann", always))
  limits = tasks.Limits { memory: 8 << 20 }
  expect tasks.isolated(limits: limits, () => run(roster, query)) fails Rejection {
    reason: :long,
    ..,
  }
}
