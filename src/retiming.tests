// waits.tests has what a RETIME does to a wait.
import server/scenarios
import ./helpers { at, roster_after, roster_with_tight_gap, send }
import ./scenes { ask, cut_power_and_connect, expect_replies, send_all, set_clock }
import ./setups { job_line, with_checkup }

with scenarios

// ## What changes

test "a job that's given a new time keeps all the rest, even after a restart" {
  with_checkup(() => {
    expect ask("desk", "RETIME checkup @09:30 @10:30") == "OK 1"
    moved = job_line("checkup", "@09:30 @10:30", "1/1 ann")
    exchanges: List<(Str, Str)> = [
      ("SHOW checkup", "OK {moved}"),
      ("SCHEDULE ann @09:00 @09:30", "OK 0"),
      ("SCHEDULE ann @10:15 @11:00", "OK 1\n{moved}"),
    ]
    expect_replies("desk", exchanges)

    cut_power_and_connect("after")
    expect_replies("after", exchanges)
  })
}

test "a vacancy is listed at its new time" {
  next_day = "2040-03-02T14:00Z 2040-03-02T15:00Z"
  with_checkup(() => expect_replies("desk", [
    ("JOB lesson kim court @14:00 @15:00 asl", "OK 1"),
    ("RETIME lesson {next_day}", "OK 1"),
    ("VACANCIES @00:00 @23:59", "OK 0"),
    (
      "VACANCIES 2040-03-02T00:00Z 2040-03-03T00:00Z",
      "OK 1\n{job_line("lesson", next_day, "0/1 -")}",
    ),
  ]))
}

test "a job that has begun or ended can run over" {
  with_checkup(() => {
    set_clock("12:10:00")
    send_all("desk", ["JOB intake kim court @12:00 @12:30 asl", "ASSIGN intake bob"])
    expect_replies("desk", [
      ("RETIME intake @12:00 @12:50", "OK 1"),
      ("SHOW intake", "OK {job_line("intake", "@12:00 @12:50", "1/1 bob")}"),
      ("RETIME checkup @09:00 @10:20", "OK 2"),
      ("SHOW checkup", "OK {job_line("checkup", "@09:00 @10:20", "1/2 ann")}"),
    ])
  })
}

// ## Seats

test "a job that becomes long has a seat to cover" {
  with_checkup(() => expect_replies("desk", [
    ("RETIME checkup @09:00 @10:01", "OK 2"),
    ("VACANCIES @00:00 @23:59", "OK 1\n{job_line("checkup", "@09:00 @10:01", "1/2 ann")}"),
    ("COVER checkup 3", "OK"),
    ("FETCH 10", "OK 1 end\n1 bob:checkup:-"),
  ]))
}

test "a job that becomes short loses its open seat" {
  with_checkup(() => expect_replies("desk", [
    ("RETIME checkup @09:00 @11:00", "OK 2"),
    ("RETIME checkup @09:00 @10:00", "OK 1"),
    ("VACANCIES @00:00 @23:59", "OK 0"),
  ]))
}

test "a job that becomes short keeps its pair, and both seats until the next RETIME" {
  with_checkup(() => expect_replies("desk", [
    ("RETIME checkup @09:00 @11:00", "OK 2"),
    ("ASSIGN checkup bob", "OK"),
    ("RETIME checkup @09:00 @09:45", "OK 2"),
    ("SHOW checkup", "OK {job_line("checkup", "@09:00 @09:45", "2/2 ann,bob")}"),
    ("UNASSIGN checkup ann", "OK"),
    ("SHOW checkup", "OK {job_line("checkup", "@09:00 @09:45", "1/2 bob")}"),
    ("RETIME checkup @09:00 @09:45", "OK 1"),
  ]))
}

// ## Refusals

test "a refused RETIME is told why, and changes nothing" {
  with_checkup(() => {
    send_all("desk", [
      "JOB lesson kim court @14:00 @15:00 asl",
      "ASSIGN lesson ann",
      "ABSENT ann @07:00 @08:00",
    ])
    expect_replies("desk", [
      ("RETIME lunch @12:00 @13:00", "ERR missing lunch"),
      ("RETIME checkup @10:00 @10:00", "ERR bad span"),
      ("RETIME checkup @09:00 2040-03-02T09:01Z", "ERR bad span"),
      ("RETIME checkup soon @10:00", "ERR bad time"),
      ("RETIME checkup @09:30", "ERR args"),
      ("PREVIEW RETIME checkup @09:30 @10:30", "ERR args"),
      ("RETIME checkup @09:00 @14:00", "ERR clash ann checkup lesson"),
      ("RETIME checkup @07:30 @10:00", "ERR absent ann checkup"),
      ("SHOW checkup", "OK {job_line("checkup", "@09:00 @10:00", "1/1 ann")}"),
      ("SHOW lesson", "OK {job_line("lesson", "@14:00 @15:00", "1/1 ann")}"),
    ])
  })
}

test "new times have to suit both of a pair, to the minute" {
  (times, reply) = each(
    ("@09:00 @12:15", "OK 2"),
    ("@09:00 @12:16", "ERR clash bob trial exam"),
    ("@14:45 @15:00", "OK 2"),
    ("@14:44 @15:00", "ERR clash bob trial exam"),
    ("@08:00 @11:00", "OK 2"),
    ("@07:59 @11:00", "ERR absent ann trial"),
    ("@07:59 @12:16", "ERR absent ann trial"),
  )
  var roster = roster_after([
    "INTERPRETER ann - 0",
    "INTERPRETER bob - 15",
    "TRAVEL court clinic 30",
    "JOB trial - court @09:00 @11:00 -",
    "JOB exam - clinic @13:00 @14:00 -",
    "ASSIGN trial ann",
    "ASSIGN trial bob",
    "ASSIGN exam bob",
    "ABSENT ann @07:00 @08:00",
  ])
  expect send(edit roster, "RETIME trial {times}") == reply
}

// ## Jobs that have ended

// Ann's exam has ended, and each of these would now keep her off a job like it.
const later_obstacles: List<(Text, Text)> = [
  ("PREFERENCE kim ann excluded", "ERR excluded ann exam"),
  ("INTERPRETER ann - 0", "ERR unskilled ann exam"),
  ("ABSENT ann @00:00 @23:00", "ERR absent ann exam"),
]

fn roster_with_ended_exam(request: Str) -> Roster {
  roster_after([
    "INTERPRETER ann asl 0",
    "CLIENT kim",
    "JOB exam kim clinic @05:15 @05:45 asl",
    "ASSIGN exam ann",
    request,
  ])
}

test "a job that had ended isn't brought back with someone who may no longer work it" {
  (request, refusal) = each(later_obstacles)
  var roster = roster_with_ended_exam(request)
  expect send(edit roster, "RETIME exam {each("@05:15 @06:01", "@09:00 @10:00")}") == refusal
}

test "a job that's over can be corrected, whatever has become of its team since" {
  var roster = roster_with_ended_exam(each(later_obstacles).0)
  expect send(edit roster, "RETIME exam @05:15 @06:00") == "OK 1"
}

test "a job that's over can't run into the next one, whether or not that has ended" {
  time = at(each("05:40", "06:10", "07:00"))
  var roster = roster_with_tight_gap(("05", "06"))
  expect send(edit roster, "RETIME exam @05:00 @05:31", time) == "ERR clash ann exam talk"
  expect send(edit roster, "RETIME exam @04:50 @05:30", time) == "OK 1"
}

test "two ended jobs that are already too close may stay so, but get no closer" {
  (request, reply) = each(
    ("RETIME talk @05:00 @05:50", "OK 1"),
    ("RETIME exam @04:00 @04:29", "OK 1"),
    ("RETIME exam @04:00 @04:31", "ERR clash ann exam talk"),
    ("RETIME talk @05:00 @06:01", "ERR clash ann talk exam"),  // It would no longer have ended.
  )
  var roster = roster_with_tight_gap(("04", "05"))
  expect send(edit roster, "TRAVEL clinic hall 60") == "OK"
  expect send(edit roster, request) == reply
}
