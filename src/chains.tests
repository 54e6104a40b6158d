import ./draft { Draft }
import ./helpers { at, ladder_roster, now, send }

const ann_to_trial = Move { interpreter: "ann", takes: "trial", leaves: ["exam"] }
const bob_to_exam = Move { interpreter: "bob", takes: "exam", leaves: ["talk"] }
const cy_to_talk = Move { interpreter: "cy", takes: "talk", leaves: [] }

fn chain_of(roster: Roster, moves: List<Move>) -> Chain {
  Chain { vacancy: "trial", moves, found_at: roster.revision }
}

fn whole_chain(roster: Roster) -> Chain {
  chain_of(roster, [ann_to_trial, bob_to_exam, cy_to_talk])
}

// Returns the teams of the three jobs after the chain, or else the rejection.
fn outcome(roster: Roster, chain: Chain, time: Minute) -> Text {
  draft = Draft(roster, time).followed_by(chain) catch rejection { return rejection.reply() }
  after = draft.roster
  teams: List<Name> = after.job("trial").team + after.job("exam").team + after.job("talk").team
  teams.join(" ")
}

test "a chain moves everyone, and can't be applied twice" {
  roster = ladder_roster()
  chain = whole_chain(roster)
  expect outcome(roster, chain, now()) == "ann bob cy"
  expect outcome(applied(roster, chain, now()), chain, now()) == "ERR stale trial"
}

test "a chain that leaves a seat open or breaks a rule is rejected" {
  roster = ladder_roster()
  cases: List<(List<Move>, Text)> = [
    ([], "uncovered trial"),
    ([ann_to_trial], "uncovered exam"),
    ([ann_to_trial, bob_to_exam], "uncovered talk"),
    ([Move { ..ann_to_trial, leaves: [] }], "clash ann trial exam"),
    ([Move { ..cy_to_talk, takes: "trial" }], "unskilled cy trial"),
    ([Move { ..ann_to_trial, leaves: ["talk"] }], "unassigned ann talk"),
  ]
  for (moves, rejection) in cases {
    expect outcome(roster, chain_of(roster, moves), now()) == "ERR {rejection}"
  }
}

test "a change to an affected schedule stops the chain, even if it's harmless or was undone" {
  cases: List<(List<Text>, Text)> = [
    (["JOB late - hall @20:00 @21:00 -", "ASSIGN late cy"], "stale cy"),
    (["ABSENT bob @20:00 @21:00"], "stale bob"),
    (["ABSENT cy @09:00 @10:00", "PRESENT cy @09:00 @10:00"], "stale cy"),
    (["UNASSIGN exam ann", "ASSIGN exam ann"], "stale ann"),
    (["CANCEL talk"], "stale bob"),
    (["CANCEL trial"], "stale trial"),
    (["CANCEL trial", "JOB trial kim court @09:00 @10:00 legal"], "stale trial"),
    (["PREFERENCE kim cy excluded"], "excluded cy talk"),
    (["INTERPRETER bob - 10"], "unskilled bob exam"),
  ]
  for (requests, rejection) in cases {
    var roster = ladder_roster()
    chain = whole_chain(roster)
    for request in requests { expect send(edit roster, request).starts_with("OK") }
    expect outcome(roster, chain, now()) == "ERR {rejection}"
  }
}

test "a new time for any job of someone in the chain stops it, even if it was undone" {
  (requests, expected) = each(
    ("RETIME trial @09:00 @09:59", "ERR stale trial"),
    ("RETIME talk @09:00 @09:59", "ERR stale bob"),
    ("RETIME late @21:00 @22:00", "ERR stale cy"),
    ("RETIME late @21:00 @22:00;RETIME late @20:00 @21:00", "ERR stale cy"),
    ("RETIME late @20:00 @21:00;RETIME trial @09:00 @10:00", "ann bob cy"),
    ("RETIME other @21:00 @22:00", "ann bob cy"),
  )
  var roster = ladder_roster()
  for (job, name) in [("late", "cy"), ("other", "di")] {
    expect send(edit roster, "JOB {job} - hall @20:00 @21:00 -") == "OK 1"
    expect send(edit roster, "ASSIGN {job} {name}") == "OK"
  }

  chain = whole_chain(roster)
  for request in requests.split(';') { expect send(edit roster, request) == "OK 1" }
  expect outcome(roster, chain, now()) == expected
}

test "a change to other schedules doesn't stop the chain" {
  var roster = ladder_roster()
  chain = whole_chain(roster)
  for request in ["JOB late kim hall @20:00 @21:00 -", "ASSIGN late di", "INTERPRETER cy asl 10"] {
    expect send(edit roster, request).starts_with("OK")
  }

  expect outcome(roster, chain, now()) == "ann bob cy"
}

test "new rest, travel or preferences don't make a chain stale, but it has to keep their rules" {
  (request, expected) = each(
    ("INTERPRETER cy - 30", "ann bob cy"),
    ("INTERPRETER cy - 31", "ERR clash cy talk lunch"),
    ("TRAVEL hall cafe 50", "ann bob cy"),
    ("TRAVEL hall cafe 51", "ERR clash cy talk lunch"),
    ("PREFERENCE kim cy preferred", "ann bob cy"),
    ("UNASSIGN lunch di", "ann bob cy"),  // Only Cy's partner has a new schedule.
  )
  var roster = ladder_roster()
  for line in [
    "TRAVEL hall cafe 30",
    "JOB lunch - cafe @11:00 @13:00 -",
    "ASSIGN lunch cy",
    "ASSIGN lunch di",
  ] {
    expect send(edit roster, line).starts_with("OK")
  }

  chain = whole_chain(roster)
  expect send(edit roster, request).starts_with("OK")
  expect outcome(roster, chain, now()) == expected
}

test "nobody is taken off a job that has begun, and a job that has ended can't be covered" {
  roster = ladder_roster()
  expect outcome(roster, whole_chain(roster), at("08:59")) == "ann bob cy"
  expect outcome(roster, whole_chain(roster), at("09:00")) == "ERR begun exam"
  expect outcome(roster, whole_chain(roster), at("10:00")) == "ERR ended trial"
}
