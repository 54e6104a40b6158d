// These tests break the store's rules on purpose, which the commands never do.
import ./helpers { keeps_rules, ladder_roster, now }

fn is_saved(make_edit: fn(edit Roster) fails Rejection) -> Bool {
  before = ladder_roster()
  var after = copy before
  make_edit(edit after)
  keeps_rules(before, after)
}

test "a change to a team has to be marked on both the job and the interpreter" {
  expect is_saved(roster => roster.unassign("exam", "ann", now()))
  expect not is_saved(roster => roster.save_job("exam", Job { ..roster.job("exam"), team: [] }))
  expect not is_saved(roster => roster.save_job("trial", Job {
    ..roster.job("trial"),
    team: ["cy"],
  }))

  expect not is_saved(roster => roster.jobs.remove("exam"))
  expect not is_saved(roster => {
    roster.note_schedule_change("ann")
    roster.jobs.put("exam", Job { ..roster.job("exam"), team: [] })
  })
}

test "a job's new times have to be marked on its team" {
  span = Span { start: now() + 60, end: now() + 90 }
  expect is_saved(roster => roster.retime_job("exam", span, 1, now()))
  expect not is_saved(roster => roster.save_job("exam", Job { ..roster.job("exam"), span }))
}

test "a change to absences has to be marked, and a mark can't be taken back" {
  absences: List<Span> = [Span { start: 0, end: 1 }]
  expect is_saved(roster => roster.set_absences("ann", absences))
  expect not is_saved(roster => {
    roster.interpreters.put("ann", Interpreter { ..roster.interpreter("ann"), absences })
  })

  expect not is_saved(roster => {
    roster.interpreters.put("ann", Interpreter { ..roster.interpreter("ann"), changed_at: 0 })
  })

  expect not is_saved(roster => { roster.revision = 0 })
}
