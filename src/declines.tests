// What a DECLINE rules out, and for how long. plan.tests has one that breaks a kept chain.
import server/scenarios
import ./scenes { ask, expect_replies, send_all, teams }
import ./setups {
  by_cy, by_di, keep_first_chain, keep_usual_plan, try_chain, with_ladder, with_sick_call,
}

with scenarios

test "whoever declines is ruled out for that vacancy, in that session only" {
  with_ladder(() => {
    for connection in ["desk", "other"] { expect ask(connection, "COVER trial 3") == "OK" }
    expect ask("desk", "DECLINE cy") == "OK"
    expect ask("desk", "FETCH 5") == "OK 1 end\n1 {by_di}"
    expect ask("other", "FETCH 5") == "OK 2 end\n1 {by_cy}\n2 {by_di}"

    expect ask("desk", "COVER exam 4") == "ERR covered exam"
    expect ask("desk", "COVER trial 4") == "OK"
    expect ask("desk", "FETCH 5") == "OK 1 end\n1 {by_di}"

    expect ask("desk", "JOB late - hall @20:00 @21:00 -") == "OK 1"
    expect ask("desk", "COVER late 1") == "OK"
    expect ask("desk", "FETCH 5") == "OK 3 end\n1 bob:late:-\n2 cy:late:-\n3 di:late:-"
  })
}

test "a decline ends the trial of a chain that moves that person, and so does a failed TRY" {
  with_ladder(() => {
    try_chain("desk", 1)
    expect ask("desk", "DECLINE cy") == "OK"
    expect ask("desk", "PREVIEW SHOW talk") == "ERR no_trial"
    expect ask("desk", "TRY 1") == "ERR missing 1"

    expect ask("desk", "TRY 2").starts_with("OK")
    expect ask("desk", "DECLINE cy") == "OK"
    expect teams("desk", "PREVIEW SHOW") == "ann bob di"

    expect ask("other", "ABSENT di @20:00 @21:00") == "OK 0"
    expect ask("desk", "PREVIEW SHOW talk") == "ERR stale di"
    expect ask("desk", "TRY 2") == "ERR stale di"
    expect ask("desk", "PREVIEW SHOW talk") == "ERR no_trial"
  })
}

test "a decline of one job rules out only that job, and lasts like any decline" {
  with_ladder(() => {
    expect ask("desk", "INTERPRETER zoe legal,medical 0") == "OK"
    expect_replies("desk", [
      ("COVER trial 2", "OK"),
      ("FETCH 5", "OK 2 end\n1 zoe:trial:-\n2 ann:trial:exam zoe:exam:-"),
      ("TRY 2", "OK ann,zoe"),
      ("AGREE zoe", "OK ann"),
      ("DECLINE zoe trial", "OK"),
      ("COMMIT", "ERR waiting ann"),
      ("TRY 1", "ERR missing 1"),
      ("COVER trial 2", "OK"),
      ("FETCH 5", "OK 1 end\n1 ann:trial:exam zoe:exam:-"),
      ("TRY 1", "OK ann,zoe"),
      ("DECLINE zoe exam", "OK"),
      ("COMMIT", "ERR no_trial"),
      ("JOB late - hall @22:00 @23:00 legal", "OK 1"),
      ("COVER late 1", "OK"),
      ("COVER trial 1", "OK"),
      ("FETCH 5", "OK 1 end\n1 zoe:trial:-"),
    ])
  })
}

test "a decline of one job holds at its new time" {
  with_sick_call(() => {
    send_all("desk", ["COVER lesson 1", "DECLINE bob lesson", "RETIME lesson @16:00 @17:00"])
    expect_replies("desk", [
      ("COVER lesson 1", "OK"),
      ("FETCH 10", "OK 2 end\n1 ann:lesson:-\n2 cy:lesson:-"),
    ])
  })
}

test "a search leaves rest around the plan's moves, and a decline of one job spares the others" {
  with_sick_call(() => {
    expect ask("desk", "JOB visit kim court @15:10 @15:40 asl") == "OK 1"
    keep_usual_plan()
    longer = "3 bob:visit:lesson ann:lesson:-\n4 bob:visit:lesson cy:lesson:-"
    expect_replies("desk", [
      ("COVER visit 3", "OK"),
      ("FETCH 10", "OK 4 end\n1 ann:visit:-\n2 cy:visit:-\n{longer}"),
      ("DECLINE ann lesson", "OK"),
      ("TRY 3", "ERR missing 3"),
      ("TRY 1", "OK ann,bob"),
    ])
  })
}

test "declines and agreements last from before the first KEEP until the plan is discarded" {
  with_sick_call(() => {
    send_all("desk", ["COVER hearing 3", "FETCH 10", "DECLINE cy", "TRY 1", "AGREE ann", "KEEP"])
    expect_replies("desk", [
      ("COVER lesson 3", "OK"),
      ("FETCH 10", "OK 2 end\n1 ann:lesson:-\n2 bob:lesson:-"),
      ("TRY 2", "OK bob"),
      ("TRY 1", "OK ann,bob"),
      ("CLOSE", "OK"),
      ("COVER lesson 3", "OK"),
      ("FETCH 10", "OK 3 end\n1 ann:lesson:-\n2 bob:lesson:-\n3 cy:lesson:-"),
    ])
  })
}

test "a plan that DROP has emptied still has its declines and agreements" {
  with_sick_call(() => {
    keep_first_chain()
    send_all("desk", ["AGREE ann", "DROP hearing", "DECLINE bob"])
    for request in ["CALLS", "AGREE ann", "PREVIEW SHOW lesson", "COMMIT"] {
      expect ask("desk", request) == "ERR no_trial"
    }

    expect_replies("desk", [
      ("COVER lesson 1", "OK"),
      ("COVER hearing 3", "OK"),
      ("FETCH 10", "OK 1 end\n1 ann:hearing:checkup cy:checkup:-"),
      ("TRY 1", "OK cy"),
    ])
  })
}
