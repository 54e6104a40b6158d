// These tests run the real main on a simulated network, disk and clock.
import tasks
import server/scenarios { set_disk_fault, wait }
import ./scenes {
  ask, connect, cut_power_and_connect, expect_replies, restart_with_pair_after, send_all, set_clock,
  teams, with_server,
}
import ./setups {
  agree_to_chain, agree_to_usual_plan, day, job_line, unchanged, with_checkup, with_hearing,
  with_ladder, with_sick_call,
}

with scenarios

test "confirmed writes survive a power failure" {
  with_server(() => {
    connect("before")
    expect ask("before", "INTERPRETER ann asl,legal 15") == "OK"
    cut_power_and_connect("after")
    expect ask("after", "INTERPRETERS") == "OK 1\nann asl,legal 15"
  })
}

test "a write that can't be saved isn't visible to later reads" {
  with_server(() => {
    for connection in ["writer", "reader"] { connect(connection) }
    set_disk_fault(:full)
    expect ask("writer", "INTERPRETER ann asl 15") == "ERR down"
    expect ask("reader", "INTERPRETERS") == "OK 0"
  })
}

test "the operator chooses which jobs are long enough to need a pair" {
  with_server(() => {
    restart_with_pair_after(120)
    connect("desk")
    expect ask("desk", "JOB a - hall 2040-03-01T09:00Z 2040-03-01T11:00Z -") == "OK 1"
    expect ask("desk", "JOB b - hall 2040-03-01T09:00Z 2040-03-01T11:01Z -") == "OK 2"
    expect ask("desk", "RETIME a @09:00 @11:01") == "OK 2"
    expect ask("desk", "RETIME b @09:00 @11:00") == "OK 1"
  })
}

// ## Commits

test "when two coordinators commit at once, exactly one chain is applied" {
  with_ladder(() => {
    agree_to_chain("desk", 1)
    agree_to_chain("other", 2)
    replies = simulate(only: [], () => {
      tasks.map(["desk", "other"], connection => ask(connection, "COMMIT"))
    })

    expect replies.sorted() == ["ERR stale trial", "OK"]
    expect teams("desk") == if replies[0] == "OK" { "ann bob cy" } else { "ann bob di" }
  })
}

test "a commit that races with a booking never gives someone both jobs" {
  with_ladder(() => {
    expect ask("other", "JOB rival - hall @09:00 @10:00 -") == "OK 1"
    agree_to_chain("desk", 1)
    replies = simulate(only: [], () => {
      tasks.all(() => ask("desk", "COMMIT"), () => ask("other", "ASSIGN rival cy"))
    })

    if replies.0 == "OK" {
      expect replies.1 == "ERR clash cy rival talk" and teams("desk") == "ann bob cy"
    } else {
      expect replies == ("ERR stale cy", "OK") and teams("desk") == unchanged
    }
  })
}

// This runs many times, with a crash, a power loss, a full disk or a failed sync at each write.
test "whatever fails, a chain is saved whole or not at all, and a confirmed one is kept" {
  with_ladder(() => {
    agree_to_chain("desk", 1)
    reply = simulate(() => ask("desk", "COMMIT"))

    // A commit whose connection was reset may still be syncing, and land between two of the reads.
    wait(30s)
    connect("after")
    saved = teams("after")
    expect saved == "ann bob cy" or (saved == unchanged and reply != "OK")
  })
}

// ## Coming off a job that has begun

test "a booking that races with a cancellation never sends someone who can't get there" {
  with_hearing("10:00:00", () => {
    connect("other")
    replies = simulate(only: [], () => {
      tasks.all(() => ask("desk", "CANCEL hearing"), () => ask("other", "ASSIGN checkup ann"))
    })

    expect replies == ("OK", "ERR clash ann checkup hearing")
  })
}

// ## Plans

test "when two coordinators commit their plans at once, exactly one is applied" {
  with_sick_call(() => {
    agree_to_usual_plan()
    send_all("other", ["COVER lesson 3", "FETCH 10", "TRY 3", "KEEP", "AGREE cy"])
    replies = simulate(only: [], () => {
      tasks.map(["desk", "other"], connection => ask(connection, "COMMIT"))
    })

    if replies[0] == "OK" {
      expect replies[1] == "ERR broken lesson" and day("desk") == "ann bob bob"
    } else {
      expect replies == ["ERR broken lesson", "OK"] and day("desk") == "- ann cy"
    }
  })
}

test "whatever fails, a plan is saved whole or not at all, and a confirmed one is kept" {
  with_sick_call(() => {
    agree_to_usual_plan()
    reply = simulate(() => ask("desk", "COMMIT"))

    // A commit whose connection was reset may still be syncing.
    wait(30s)
    connect("after")
    saved = day("after")
    expect saved == "ann bob bob" or (saved == "- ann -" and reply != "OK")
  })
}

// ## A new time for a job

test "a job that's given a new time keeps all the rest, even after a restart" {
  with_checkup(() => {
    expect ask("desk", "RETIME checkup @09:30 @10:30") == "OK 1"
    moved = job_line("checkup", "@09:30 @10:30", "1/1 ann")
    exchanges: List<(Str, Str)> = [
      ("SHOW checkup", "OK {moved}"),
      ("SCHEDULE ann @09:00 @09:30", "OK 0"),
      ("SCHEDULE ann @10:15 @11:00", "OK 1\n{moved}"),
    ]
    expect_replies("desk", exchanges)

    cut_power_and_connect("after")
    expect_replies("after", exchanges)
  })
}

test "a job that becomes long has a seat to cover" {
  with_checkup(() => expect_replies("desk", [
    ("RETIME checkup @09:00 @10:01", "OK 2"),
    ("VACANCIES @00:00 @23:59", "OK 1\n{job_line("checkup", "@09:00 @10:01", "1/2 ann")}"),
    ("COVER checkup 3", "OK"),
    ("FETCH 10", "OK 1 end\n1 bob:checkup:-"),
  ]))
}

test "a job that becomes short loses its open seat" {
  with_checkup(() => expect_replies("desk", [
    ("RETIME checkup @09:00 @11:00", "OK 2"),
    ("RETIME checkup @09:00 @10:00", "OK 1"),
    ("VACANCIES @00:00 @23:59", "OK 0"),
  ]))
}

test "a job that becomes short keeps its pair, and both seats until the next RETIME" {
  with_checkup(() => expect_replies("desk", [
    ("RETIME checkup @09:00 @11:00", "OK 2"),
    ("ASSIGN checkup bob", "OK"),
    ("RETIME checkup @09:00 @09:45", "OK 2"),
    ("SHOW checkup", "OK {job_line("checkup", "@09:00 @09:45", "2/2 ann,bob")}"),
    ("UNASSIGN checkup ann", "OK"),
    ("SHOW checkup", "OK {job_line("checkup", "@09:00 @09:45", "1/2 bob")}"),
    ("RETIME checkup @09:00 @09:45", "OK 1"),
  ]))
}

test "a vacancy is listed at its new time" {
  next_day = "2040-03-02T14:00Z 2040-03-02T15:00Z"
  with_checkup(() => expect_replies("desk", [
    ("JOB lesson kim court @14:00 @15:00 asl", "OK 1"),
    ("RETIME lesson {next_day}", "OK 1"),
    ("VACANCIES @00:00 @23:59", "OK 0"),
    (
      "VACANCIES 2040-03-02T00:00Z 2040-03-03T00:00Z",
      "OK 1\n{job_line("lesson", next_day, "0/1 -")}",
    ),
  ]))
}

test "a job that has begun or ended can run over" {
  with_checkup(() => {
    set_clock("12:10:00")
    send_all("desk", ["JOB intake kim court @12:00 @12:30 asl", "ASSIGN intake bob"])
    expect_replies("desk", [
      ("RETIME intake @12:00 @12:50", "OK 1"),
      ("SHOW intake", "OK {job_line("intake", "@12:00 @12:50", "1/1 bob")}"),
      ("RETIME checkup @09:00 @10:20", "OK 2"),
      ("SHOW checkup", "OK {job_line("checkup", "@09:00 @10:20", "1/2 ann")}"),
    ])
  })
}

test "a refused RETIME is told why, and changes nothing" {
  with_checkup(() => {
    send_all("desk", [
      "JOB lesson kim court @14:00 @15:00 asl",
      "ASSIGN lesson ann",
      "ABSENT ann @07:00 @08:00",
    ])
    expect_replies("desk", [
      ("RETIME lunch @12:00 @13:00", "ERR missing lunch"),
      ("RETIME checkup @10:00 @10:00", "ERR bad span"),
      ("RETIME checkup @09:00 2040-03-02T09:01Z", "ERR bad span"),
      ("RETIME checkup soon @10:00", "ERR bad time"),
      ("RETIME checkup @09:30", "ERR args"),
      ("PREVIEW RETIME checkup @09:30 @10:30", "ERR args"),
      ("RETIME checkup @09:00 @14:00", "ERR clash ann checkup lesson"),
      ("RETIME checkup @07:30 @10:00", "ERR absent ann checkup"),
      ("SHOW checkup", "OK {job_line("checkup", "@09:00 @10:00", "1/1 ann")}"),
      ("SHOW lesson", "OK {job_line("lesson", "@14:00 @15:00", "1/1 ann")}"),
    ])
  })
}

test "a RETIME that races with a booking never gives someone two jobs at once" {
  with_checkup(() => {
    expect ask("desk", "JOB lesson kim court @14:00 @15:00 asl") == "OK 1"
    replies = simulate(
      only: [],
      () => tasks.all(
        () => ask("desk", "RETIME checkup @14:00 @15:00"),
        () => ask("other", "ASSIGN lesson ann"),
      ),
    )

    expect replies == ("OK 1", "ERR clash ann lesson checkup")
      or replies == ("ERR clash ann checkup lesson", "OK")
  })
}

test "a commit that races with a RETIME comes wholly before it, or is stale" {
  with_ladder(() => {
    agree_to_chain("desk", 1)
    replies = simulate(only: [], () => {
      tasks.all(() => ask("desk", "COMMIT"), () => ask("other", "RETIME talk @09:30 @10:30"))
    })

    expect (replies, teams("desk")) == (("OK", "OK 1"), "ann bob cy")
      or (replies, teams("desk")) == (("ERR stale bob", "OK 1"), unchanged)
  })
}

test "whatever fails, a RETIME is saved whole or not at all, and a confirmed one is kept" {
  with_checkup(() => {
    reply = simulate(() => ask("desk", "RETIME checkup @09:30 @11:00"))

    // A change whose connection was reset may still be syncing.
    wait(30s)
    connect("after")
    saved = ask("after", "SCHEDULE ann @00:00 @23:59")
    expect saved == "OK 1\n{job_line("checkup", "@09:30 @11:00", "1/2 ann")}"
      or (saved == "OK 1\n{job_line("checkup", "@09:00 @10:00", "1/1 ann")}" and reply != "OK 2")
  })
}
