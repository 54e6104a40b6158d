import server/scenarios
import ./helpers { at, now, roster_after, send }
import ./scenes {
  ask, connect, cut_power_and_connect, expect_replies, send_all, set_clock, teams, with_server,
}
import ./setups { job_line, with_ann_and_bob, with_hearing }

with scenarios

// Ann's hearing is under way, and no route is loaded, so a wait is 12 hours to anywhere else.
fn roster_with_hearing() -> Roster {
  roster_after([
    "INTERPRETER ann - 0",
    "JOB hearing - court @05:30 @06:30 -",
    "JOB exam - clinic @09:00 @10:00 -",
    "ASSIGN hearing ann",
  ])
}

// ## How long it lasts, and what it stops

test "someone who comes off a job isn't sent to one that they can't reach, even after a restart" {
  with_hearing("10:00:00", () => {
    expect_replies("desk", [
      each(
        ("CANCEL hearing", "OK"),
        ("UNASSIGN hearing ann", "OK"),
        ("ABSENT ann @10:00 @10:01", "OK 1\nhearing"),
        ("PREFERENCE kim ann excluded", "OK 1\nhearing"),
      ),
    ])
    exchanges = [
      ("COVER checkup 3", "OK"),
      ("FETCH 10", "OK 1 end\n1 bob:checkup:-"),
      ("ASSIGN checkup ann", "ERR clash ann checkup hearing"),
    ]
    expect_replies("desk", exchanges)

    cut_power_and_connect("after")
    expect_replies("after", exchanges)
  })
}

test "there's no wait after a job that hasn't begun" {
  (time_of_day, reply) = each(("09:29:00", "OK"), ("09:30:00", "ERR clash ann checkup hearing"))
  with_hearing(time_of_day, () => {
    expect_replies("desk", [("CANCEL hearing", "OK"), ("ASSIGN checkup ann", reply)])
  })
}

test "the wait is the travel and the rest, to the minute, and neither may then grow" {
  with_hearing("10:00:00", () => expect_replies("desk", [
    ("CANCEL hearing", "OK"),
    ("JOB early - clinic @10:44 @11:00 asl", "OK 1"),
    ("JOB late - clinic @10:45 @11:00 asl", "OK 1"),
    ("ASSIGN early ann", "ERR clash ann early hearing"),
    ("ASSIGN late ann", "OK"),
    ("TRAVEL court clinic 31", "ERR clash ann late hearing"),
    ("TRAVEL clinic court 31", "ERR clash ann late hearing"),
    ("INTERPRETER ann asl 16", "ERR clash ann late hearing"),
  ]))
}

test "after a job that has ended, the wait runs from its end" {
  with_hearing("10:40:00", () => expect_replies("desk", [
    ("CANCEL hearing", "OK"),
    ("JOB early - clinic @11:14 @11:30 asl", "OK 1"),
    ("JOB late - clinic @11:15 @11:30 asl", "OK 1"),
    ("ASSIGN early ann", "ERR clash ann early hearing"),
    ("ASSIGN late ann", "OK"),
  ]))
}

test "the wait holds for a later move of a chain too" {
  with_hearing("10:00:00", () => expect_replies("desk", [
    ("ASSIGN checkup bob", "OK"),
    ("JOB plea - clinic @10:10 @10:40 legal", "OK 1"),
    ("CANCEL hearing", "OK"),
    ("COVER plea 3", "OK"),
    ("FETCH 10", "OK 0 end"),
  ]))
}

test "a chain is checked against a wait that has grown since it was found" {
  with_hearing("10:00:00", () => expect_replies("desk", [
    ("CANCEL hearing", "OK"),
    ("JOB late - clinic @10:45 @11:00 asl", "OK 1"),
    ("COVER late 1", "OK"),
    ("FETCH 1", "OK 1 more 1\n1 ann:late:-"),
    ("TRY 1", "OK ann"),
    ("AGREE ann", "OK -"),
    ("TRAVEL court clinic 31", "OK"),
    ("COMMIT", "ERR clash ann late hearing"),
  ]))
}

test "only the latest minute that someone left counts, and the newer one on a tie" {
  (end, reply) = each(("05:59", "ERR clash ann exam hearing"), ("06:00", "OK"))
  var roster = roster_with_hearing()
  for request in [
    "CANCEL hearing",
    "JOB visit - clinic @05:00 @{end} -",
    "ASSIGN visit ann",  // It has ended, so the wait doesn't apply to it.
    "CANCEL visit",
  ] {
    expect send(edit roster, request).starts_with("OK")
  }

  expect send(edit roster, "ASSIGN exam ann") == reply
}

test "a wait shows in no listing" {
  var left = roster_with_hearing(), never_began = roster_with_hearing()
  expect send(edit left, "UNASSIGN hearing ann") == "OK"
  expect send(edit never_began, "UNASSIGN hearing ann", at("05:00")) == "OK"
  query = each(
    "INTERPRETERS",
    "ABSENCES ann",
    "SCHEDULE ann @00:00 @23:00",
    "VACANCIES @00:00 @23:00",
    "SHOW hearing",
  )
  expect send(edit left, query) == send(edit never_began, query)
}

// ## Going back

test "someone can go straight back on a job of the same name at the same place" {
  with_hearing("10:00:00", () => expect_replies("desk", [
    ("UNASSIGN hearing ann", "OK"),
    ("ASSIGN hearing ann", "OK"),
    ("CANCEL hearing", "OK"),
    ("JOB hearing kim court @09:30 @10:45 asl", "OK 2"),
    ("ASSIGN hearing ann", "OK"),
  ]))
}

test "going back needs both the name and the place, and doesn't end the wait" {
  (name, place, reply) = each(
    ("hearing", "court", "OK"),
    ("hearing", "clinic", "ERR clash ann hearing hearing"),
    ("plea", "court", "ERR clash ann plea hearing"),
  )
  var roster = roster_with_hearing()
  for request in [
    "INTERPRETER ann - 15",
    "CANCEL hearing",
    "JOB {name} - {place} @06:10 @06:30 -",
  ] {
    expect send(edit roster, request).starts_with("OK")
  }

  expect send(edit roster, "ASSIGN {name} ann") == reply
  expect send(edit roster, "CANCEL {name}") == "OK"
  expect send(edit roster, "ASSIGN exam ann") == "ERR clash ann exam hearing"
}

// ## PRESENT

test "a PRESENT that includes the job's start says that they never went" {
  with_hearing("10:00:00", () => expect_replies("desk", [
    ("CANCEL hearing", "OK"),
    ("PRESENT ann @09:31 @12:00", "OK"),
    ("PRESENT ann @09:00 @09:30", "OK"),
    ("ASSIGN checkup ann", "ERR clash ann checkup hearing"),
    ("PRESENT ann @09:30 @09:31", "OK"),
    ("ASSIGN checkup ann", "OK"),
  ]))
}

test "both of a pair have a wait, and a PRESENT ends just its own person's" {
  var roster = roster_after([
    "INTERPRETER ann - 0",
    "INTERPRETER bob - 0",
    "JOB trial - court @05:00 @08:00 -",
    "JOB exam - clinic @09:00 @12:00 -",
    "ASSIGN trial ann",
    "ASSIGN trial bob",
    "CANCEL trial",
  ])
  expect send(edit roster, "ASSIGN exam ann") == "ERR clash ann exam trial"
  expect send(edit roster, "PRESENT ann @05:00 @05:01") == "OK"
  expect send(edit roster, "ASSIGN exam ann") == "OK"
  expect send(edit roster, "ASSIGN exam bob") == "ERR clash bob exam trial"
}

test "a PRESENT for the latest job that someone left doesn't bring back an earlier wait" {
  var roster = roster_with_hearing()
  for request in ["CANCEL hearing", "JOB plea - court @06:10 @06:30 -", "ASSIGN plea ann"] {
    expect send(edit roster, request).starts_with("OK")
  }

  for (request, reply) in [
    ("UNASSIGN plea ann", "OK"),
    ("PRESENT ann @05:30 @05:31", "OK"),
    ("ASSIGN exam ann", "ERR clash ann exam plea"),
    ("PRESENT ann @06:10 @06:11", "OK"),
    ("ASSIGN exam ann", "OK"),
  ] {
    expect send(edit roster, request, at("06:11")) == reply
  }
}

// ## RETIME

test "a job can't be moved into someone's wait" {
  var roster = roster_with_hearing()
  for request in ["TRAVEL court clinic 30", "ASSIGN exam ann", "CANCEL hearing"] {
    expect send(edit roster, request) == "OK"
  }

  expect send(edit roster, "RETIME exam @06:29 @07:00") == "ERR clash ann exam hearing"
  expect send(edit roster, "RETIME exam @06:30 @07:00") == "OK 1"
}

test "a job that has begun gives its team a wait only if it's moved clear of the time spent on it" {
  (times, has_wait) = each(
    ("@06:01 @06:30", true),
    ("@06:00 @06:30", false),
    ("@05:30 @07:30", false),
    ("@05:30 @05:45", false),
    ("@05:00 @05:31", false),
    ("@05:00 @05:30", true),
  )
  var roster = roster_with_hearing()
  expect send(edit roster, "RETIME hearing {times}").starts_with("OK")
  expect roster.interpreter("ann").wait?.left_at == if has_wait { some(now()) } else { none }
}

test "when a job is put off after it began, its team can't be sent where they can't get to" {
  with_hearing("10:00:00", () => {
    expect ask("desk", "RETIME hearing @15:00 @16:00") == "OK 1"
    cut_power_and_connect("after")
    expect teams("after", jobs: ["hearing"]) == "ann"
    expect_replies("after", [
      ("COVER checkup 3", "OK"),
      ("FETCH 10", "OK 1 end\n1 bob:checkup:-"),
      ("ASSIGN checkup ann", "ERR clash ann checkup hearing"),
      ("PRESENT ann @09:30 @09:31", "OK"),
      ("ASSIGN checkup ann", "OK"),
    ])
  })
}

test "a job that's moved before it begins, or is cut short, frees its team by its new times" {
  (time_of_day, times) = each(("09:29:00", "@15:00 @16:00"), ("10:00:00", "@09:30 @09:35"))
  with_hearing(time_of_day, () => expect_replies("desk", [
    ("TRAVEL court clinic 15", "OK"),
    ("RETIME hearing {times}", "OK 1"),
    ("COVER checkup 3", "OK"),
    ("FETCH 10", "OK 2 end\n1 ann:checkup:-\n2 bob:checkup:-"),
    ("ASSIGN checkup ann", "OK"),
  ]))
}

test "a RETIME doesn't alter the wait of someone who has already come off the job" {
  var roster = roster_with_hearing()
  for (request, reply) in [
    ("UNASSIGN hearing ann", "OK"),
    ("RETIME hearing @05:40 @05:50", "OK 1"),
    ("PRESENT ann @05:40 @05:41", "OK"),
    ("ASSIGN exam ann", "ERR clash ann exam hearing"),
    ("PRESENT ann @05:30 @05:31", "OK"),
    ("ASSIGN exam ann", "OK"),
  ] {
    expect send(edit roster, request) == reply
  }
}

test "a wrong RETIME can replace a longer wait, and undoing it doesn't bring that back" {
  with_ann_and_bob(() => {
    set_clock("12:00:00")
    send_all("desk", [
      "TRAVEL prison clinic 240",
      "JOB visit kim prison @11:50 @12:50 asl",
      "JOB scan kim clinic @20:00 @20:30 asl",
      "JOB exam kim clinic @12:20 @12:50 asl",
      "ASSIGN visit ann",
      "ASSIGN scan ann",
    ])
    expect_replies("desk", [
      ("CANCEL visit", "OK"),
      ("ASSIGN exam ann", "ERR clash ann exam visit"),
      ("RETIME scan @11:30 @12:00", "OK 1"),
      ("RETIME scan @20:00 @20:30", "OK 1"),
      ("ASSIGN exam ann", "OK"),
    ])
  })
}

// ## Overruns

// Runs a scene at noon. Ann is booked on a hearing that's due to have ended, and on a checkup that
// began ten minutes ago.
fn with_overrun(hearing_times: Str, checkup_place: Str, scenario: fn()) {
  with_server(() => {
    set_clock("12:00:00")
    connect("desk")
    send_all("desk", [
      "INTERPRETER ann asl 15",
      "CLIENT kim",
      "TRAVEL court clinic 30",
      "TRAVEL prison court 240",
      "TRAVEL prison clinic 240",
      "JOB hearing kim court {hearing_times} asl",
      "JOB checkup kim {checkup_place} @11:50 @12:50 asl",
      "ASSIGN hearing ann",
      "ASSIGN checkup ann",
    ])
    scenario()
  })
}

test "an overrun is recorded once the next job is out of its way, and then keeps that person busy" {
  with_overrun("@10:30 @11:30", "court", () => {
    expect_replies("desk", [
      ("RETIME hearing @10:30 @12:30", "ERR clash ann hearing checkup"),
      each(("UNASSIGN checkup ann", "OK"), ("RETIME checkup @15:00 @16:00", "OK 1")),
      ("RETIME hearing @10:30 @12:30", "OK 2"),
      ("INTERPRETER ann asl,legal 20", "OK"),
    ])

    cut_power_and_connect("after")
    expect_replies("after", [
      ("SHOW hearing", "OK {job_line("hearing", "@10:30 @12:30", "1/2 ann")}"),
      ("TRAVEL court clinic 31", "OK"),
      ("JOB plea kim court @12:25 @13:00 asl", "OK 1"),
      ("COVER plea 3", "OK"),
      ("FETCH 10", "OK 0 end"),
    ])
  })
}

test "an overrun leaves the wait in force for a new start, for ASSIGN and for chains" {
  with_overrun("@06:00 @07:00", "prison", () => expect_replies("desk", [
    ("UNASSIGN checkup ann", "OK"),
    ("RETIME hearing @06:01 @12:30", "ERR clash ann hearing checkup"),
    ("RETIME hearing @06:00 @12:30", "OK 2"),
    ("RETIME hearing @06:01 @12:30", "ERR clash ann hearing checkup"),
    ("RETIME hearing @06:00 @07:00", "OK 1"),
    ("JOB scan kim clinic @14:00 @15:00 asl", "OK 1"),
    ("ASSIGN scan ann", "ERR clash ann scan checkup"),
    ("JOB plea kim court @11:30 @12:30 asl", "OK 1"),
    ("ASSIGN plea ann", "ERR clash ann plea checkup"),
    ("COVER plea 3", "OK"),
    ("FETCH 10", "OK 0 end"),
  ]))
}
