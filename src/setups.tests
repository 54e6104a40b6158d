// The rosters that scenes begin with, and the steps that many of them take from there.
import ./helpers { ladder, with_dates }
import ./scenes { ask, connect, expect_replies, send_all, set_clock, teams, with_server }

// ## The ladder

// Runs a scene with the ladder's roster loaded, and two coordinators signed in.
pub fn with_ladder(scenario: fn()) {
  with_server(() => {
    for connection in ["desk", "other"] { connect(connection) }
    send_all("desk", ladder)
    scenario()
  })
}

pub const by_cy = "ann:trial:exam bob:exam:talk cy:talk:-"
pub const by_di = "ann:trial:exam bob:exam:talk di:talk:-"

// The teams before any chain.
pub const unchanged = "- ann bob"

// Leaves the connection trying one of the ladder's two chains.
pub fn try_chain(connection: Str, number: Int) {
  expect ask(connection, "COVER trial 3") == "OK"
  expect ask(connection, "FETCH 5") == "OK 2 end\n1 {by_cy}\n2 {by_di}"
  expect ask(connection, "TRY {number}").starts_with("OK")
}

// Leaves the connection ready to commit.
pub fn agree_to_chain(connection: Str, number: Int) {
  try_chain(connection, number)
  for name in ["ann", "bob"] { expect ask(connection, "AGREE {name}").starts_with("OK") }
  expect ask(connection, "AGREE {if number == 1 { "cy" } else { "di" }}") == "OK -"
}

// ## A sick call, for plans

// Runs a scene with Ann on the checkup, and nobody on the hearing or the lesson.
pub fn with_sick_call(scenario: fn()) {
  with_server(() => {
    for connection in ["desk", "other"] { connect(connection) }
    send_all("desk", [
      "INTERPRETER ann asl,legal 15",
      "INTERPRETER bob asl,medical 15",
      "INTERPRETER cy asl 15",
      "CLIENT kim",
      "JOB hearing kim court @09:00 @10:00 legal",
      "JOB checkup kim court @09:00 @10:00 asl",
      "JOB lesson kim court @14:00 @15:00 asl",
      "ASSIGN checkup ann",
    ])
    scenario()
  })
}

pub const first_chain = "ann:hearing:checkup bob:checkup:-"
pub const usual_plan = "OK 2\nhearing ok {first_chain}\nlesson ok bob:lesson:-"

pub fn keep_first_chain(connection: Str = "desk") {
  send_all(connection, ["COVER hearing 3", "FETCH 10", "TRY 1"])
  expect ask(connection, "KEEP") == "OK 1"
}

pub fn keep_usual_plan(connection: Str = "desk") {
  keep_first_chain(connection)
  send_all(connection, ["COVER lesson 3", "FETCH 10"])
  expect_replies(connection, [("TRY 2", "OK ann,bob"), ("KEEP", "OK 2")])
}

pub fn agree_to_usual_plan(connection: Str = "desk") {
  keep_usual_plan(connection)
  expect_replies(connection, [("AGREE ann", "OK bob"), ("AGREE bob", "OK -")])
}

// Returns who is on the hearing, the checkup and the lesson.
pub fn day(connection: Str, request: Str = "SHOW") -> Text {
  teams(connection, request, ["hearing", "checkup", "lesson"])
}

// ## Ann and Bob

// Runs a scene with two interpreters who are alike, a client and no jobs.
pub fn with_ann_and_bob(scenario: fn()) {
  with_server(() => {
    for connection in ["desk", "other"] { connect(connection) }
    send_all("desk", ["INTERPRETER ann asl 15", "INTERPRETER bob asl 15", "CLIENT kim"])
    scenario()
  })
}

// Runs a scene with Ann on a checkup, and Bob free.
pub fn with_checkup(scenario: fn()) {
  with_ann_and_bob(() => {
    send_all("desk", ["JOB checkup kim court @09:00 @10:00 asl", "ASSIGN checkup ann"])
    scenario()
  })
}

// Runs a scene at this time of day. Ann is on a hearing at the court, and nobody is on a checkup at
// the clinic.
pub fn with_hearing(time_of_day: Str, scenario: fn()) {
  with_server(() => {
    set_clock(time_of_day)
    connect("desk")
    send_all("desk", [
      "INTERPRETER ann asl 15",
      "INTERPRETER bob asl,legal 15",
      "CLIENT kim",
      "CLIENT lee",
      "TRAVEL court clinic 30",
      "JOB hearing kim court @09:30 @10:30 asl",
      "JOB checkup lee clinic @10:05 @10:35 asl",
      "ASSIGN hearing ann",
    ])
    scenario()
  })
}

// Returns how one of Kim's jobs at the court is listed.
pub fn job_line(job: Str, times: Str, team: Str) -> Text {
  with_dates("{job} kim court {times} asl {team}")
}
