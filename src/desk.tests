// A session's requests, for one chain. Its declines, agreements and plan have their own files.
import server/scenarios { write_bytes }
import ./scenes {
  ask, connect, cut_power_and_connect, expect_replies, replies_to, send_all, set_clock, teams,
}
import ./setups {
  agree_to_chain, by_cy, by_di, job_line, try_chain, unchanged, with_ann_and_bob, with_checkup,
  with_ladder,
}

with scenarios

test "a rejected request about a session is told why" {
  with_ladder(() => {
    for (request, reply) in [
      ("FETCH 1", "ERR no_session"),
      ("CALLS", "ERR no_session"),
      ("DECLINE ann", "ERR no_session"),
      ("DECLINE ann trial", "ERR no_session"),
      ("COVER party 3", "ERR missing party"),
      ("COVER trial 0", "ERR bad depth"),
      ("COVER trial 17", "ERR bad depth"),
      ("COVER trial 16", "OK"),
      ("FETCH 0", "ERR bad count"),
      ("FETCH 1001", "ERR bad count"),
      ("DECLINE anne", "ERR missing anne"),
      ("DECLINE anne party", "ERR missing anne"),
      ("DECLINE ann party", "ERR missing party"),
      ("DECLINE ann trial exam", "ERR args"),
      ("TRY 1", "ERR missing 1"),
      ("PREVIEW SHOW trial", "ERR no_trial"),
      ("PREVIEW CANCEL trial", "ERR args"),
      ("PREVIEW nonsense", "ERR args"),
      ("AGREE ann", "ERR no_trial"),
      ("CALLS", "ERR no_trial"),
      ("CALLS ann", "ERR args"),
      ("COMMIT", "ERR no_trial"),
      ("CLOSE", "OK"),
      ("FETCH 1", "ERR no_session"),
    ] {
      expect ask("desk", request) == reply
    }
  })
}

// ## Searching

test "a cursor goes on from where it stopped, in the roster as it was when the session began" {
  with_ladder(() => {
    expect ask("desk", "COVER trial 3") == "OK"
    expect ask("desk", "FETCH 1") == "OK 1 more 3\n1 {by_cy}"
    expect ask("other", "INTERPRETER zoe legal 0") == "OK"
    expect ask("desk", "FETCH 5") == "OK 1 end\n2 {by_di}"
    expect ask("desk", "FETCH 5") == "OK 0 end"

    expect ask("desk", "COVER trial 1") == "OK"
    expect ask("desk", "FETCH 5") == "OK 1 end\n1 zoe:trial:-"
  })
}

test "a new COVER forgets the trial and every agreement, and a rejected one forgets nothing" {
  with_ladder(() => {
    agree_to_chain("desk", 1)
    expect ask("desk", "COVER exam 3") == "ERR covered exam"
    expect ask("desk", "TRY 1") == "OK -"

    expect ask("desk", "COVER trial 3") == "OK"
    expect ask("desk", "COMMIT") == "ERR no_trial"
    expect ask("desk", "FETCH 1") == "OK 1 more 3\n1 {by_cy}"
    expect ask("desk", "TRY 1") == "OK ann,bob,cy"
    expect ask("desk", "COMMIT") == "ERR waiting ann,bob,cy"
    expect teams("other") == unchanged
  })
}

test "a pair's job has no chain if only one person is available, though ASSIGN takes them" {
  with_ann_and_bob(() => expect_replies("desk", [
    ("JOB a kim court @09:00 @11:00 asl", "OK 2"),
    ("ABSENT bob @00:00 2040-03-02T00:00Z", "OK 0"),
    ("COVER a 3", "OK"),
    ("FETCH 5", "OK 0 end"),
    ("ASSIGN a ann", "OK"),
    ("SHOW a", "OK {job_line("a", "@09:00 @11:00", "1/2 ann")}"),
  ]))
}

test "a seat can't be split, so a job that's under way needs someone who is free for all of it" {
  with_ann_and_bob(() => {
    set_clock("12:00:00")
    send_all("desk", [
      "INTERPRETER cy asl 15",
      "JOB trial kim court @08:00 @16:00 asl",
      "JOB plea kim court @08:00 @09:00 asl",
      "ASSIGN trial ann",
      "ASSIGN trial cy",
      "ASSIGN plea bob",
    ])
    expect_replies("desk", [
      ("ABSENT ann @15:00 @16:00", "OK 1\ntrial"),
      ("COVER trial 3", "OK"),
      ("FETCH 5", "OK 0 end"),
      ("ASSIGN trial bob", "ERR clash bob trial plea"),
      ("ASSIGN trial ann", "ERR absent ann trial"),
    ])
  })
}

// ## A refused TRY

test "a mistyped TRY leaves no chain to be committed, and the rest of the session as it was" {
  (typo, refusal) = each(
    ("TRY 2.", "ERR bad number"),
    ("TRY 2 bob", "ERR args"),
    ("TRY", "ERR args"),
    ("TRY 3", "ERR missing 3"),
  )
  with_checkup(() => {
    send_all("desk", ["UNASSIGN checkup ann", "COVER checkup 1", "FETCH 5", "TRY 1", "AGREE ann"])
    expect_replies("desk", [(typo, refusal), ("COMMIT", "ERR no_trial"), ("KEEP", "ERR no_trial")])
    expect teams("other", jobs: ["checkup"]) == "-"

    expect_replies("desk", [("TRY 1", "OK -"), ("COMMIT", "OK")])
    expect teams("other", jobs: ["checkup"]) == "ann"
  })
}

test "a TRY that isn't valid text ends the trial too, and no other mistyped request does" {
  with_ladder(() => {
    try_chain("desk", 1)
    expect_replies("desk", [("PREVIEW TRY 2", "ERR args"), ("DROP", "ERR args")])
    expect teams("desk", "PREVIEW SHOW") == "ann bob cy"

    expect write_bytes("desk", concat([" TRY 2", [0xff, '\n']]), 1s).bytes() == "ERR unknown\n"
    expect ask("desk", "PREVIEW SHOW talk") == "ERR no_trial"
  })
}

test "a line whose first word is only like TRY is unknown, and leaves the trial alone" {
  with_ann_and_bob(() => {
    send_all("desk", ["JOB a kim court @09:00 @10:00 asl", "COVER a 1", "FETCH 5"])
    send_all("desk", ["TRY 1", "AGREE ann"])
    expect_replies("desk", [("try 2", "ERR unknown"), ("TRY2", "ERR unknown"), ("COMMIT", "OK")])
    expect teams("other", jobs: ["a"]) == "ann"
  })
}

test "a mistyped TRY is told so even when there's no session" {
  with_ladder(() => expect_replies("desk", [
    ("TRY 1.", "ERR bad number"),
    ("TRY", "ERR args"),
    ("TRY 1", "ERR no_session"),
  ]))
}

// ## What other coordinators see

test "a chain that's being tried shows only in its own session's previews, and is never saved" {
  with_ladder(() => {
    try_chain("desk", 1)
    try_chain("other", 2)
    expect teams("desk", "PREVIEW SHOW") == "ann bob cy"
    expect teams("other", "PREVIEW SHOW") == "ann bob di"
    expect ask("desk", "PREVIEW VACANCIES @00:00 @23:00") == "OK 0"
    expect teams("desk") == unchanged and teams("other") == unchanged

    expect ask("desk", "CLIENT lee") == "OK"
    cut_power_and_connect("after")
    expect teams("after") == unchanged
  })
}

// Another coordinator might learn something from these, even from a refusal.
const onlooker_requests: List<Text> = [
  "FETCH 5",
  "COMMIT",
  "INTERPRETERS",
  "VACANCIES @00:00 @23:00",
  "SCHEDULE cy @00:00 @23:00",
  "ABSENCES di",
  "PREFERENCES kim",
  "SHOW exam",
  "ASSIGN trial ann",
  "UNASSIGN talk cy",
  "COVER trial 3",
  "FETCH 5",
  "PREVIEW SHOW trial",
  "TRY 1",
  "COMMIT",
  "TRY 2",
  "PREVIEW SHOW talk",
]

test "until a COMMIT, nothing in a session changes any reply to another coordinator" {
  with_ladder(() => {
    try_chain("other", 1)
    connect("onlooker")
    at_first = replies_to("onlooker", onlooker_requests)
    for i, request in [
      "COVER trial 3",
      "FETCH 5",
      "TRY 1",
      "PREVIEW SHOW talk",
      "DECLINE di",
      "AGREE ann",
      "AGREE bob",
      "AGREE cy",
      "CLOSE",
    ] {
      expect ask("desk", request).starts_with("OK")
      connect("onlooker {i}")
      expect replies_to("onlooker {i}", onlooker_requests) == at_first
      expect ask("other", "TRY 1") == "OK ann,bob,cy"
    }
  })
}

// ## A roster that changes, and time that passes

test "if the last schedule in a chain changes during the phone calls, none of the chain is applied" {
  with_ladder(() => {
    agree_to_chain("desk", 1)
    expect ask("other", "JOB late - hall @20:00 @21:00 -") == "OK 1"
    expect ask("other", "ASSIGN late cy") == "OK"
    expect ask("desk", "COMMIT") == "ERR stale cy"
    expect teams("other") == unchanged

    agree_to_chain("desk", 1)
    expect ask("desk", "COMMIT") == "OK"
    expect teams("other") == "ann bob cy"
  })
}

test "from the minute that a job begins, no chain that empties it is offered, tried or previewed" {
  with_ladder(() => {
    set_clock("08:59:30")
    try_chain("desk", 1)
    expect teams("desk", "PREVIEW SHOW") == "ann bob cy"

    set_clock("09:00:00")
    expect ask("desk", "PREVIEW SHOW trial") == "ERR begun exam"
    expect ask("desk", "TRY 2") == "ERR begun exam"
    expect ask("desk", "COVER trial 3") == "OK"
    expect ask("desk", "FETCH 5") == "OK 0 end"
  })
}

test "a job can be covered or called off until the minute that it ends" {
  with_ladder(() => {
    expect ask("desk", "INTERPRETER zoe legal 0") == "OK"
    set_clock("09:59:30")
    for (request, reply) in [
      ("COVER trial 3", "OK"),
      ("FETCH 5", "OK 1 end\n1 zoe:trial:-"),
      ("TRY 1", "OK zoe"),
      ("AGREE zoe", "OK -"),
      ("ABSENT ann @00:00 @23:00", "OK 1\nexam"),
    ] {
      expect ask("desk", request) == reply
    }

    set_clock("10:00:00")
    for (request, reply) in [
      ("COMMIT", "ERR ended trial"),
      ("COVER trial 3", "ERR ended trial"),
      ("ABSENT bob @00:00 @23:00", "OK 0"),
      ("PREFERENCE kim bob excluded", "OK 0"),
    ] {
      expect ask("desk", request) == reply
    }

    expect teams("other") == "- - bob"
  })
}

test "a chain isn't applied if one of its jobs begins during the phone calls" {
  with_ladder(() => {
    agree_to_chain("desk", 1)
    set_clock("09:00:00")
    expect ask("desk", "COMMIT") == "ERR begun exam"
    expect teams("other") == unchanged
  })
}
