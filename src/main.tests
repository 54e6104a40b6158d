// The server's settings, and what it does in a race or a failure.
import tasks
import server/scenarios { set_disk_fault, wait }
import ./scenes {
  ask, connect, cut_power_and_connect, expect_replies, restart_with_pair_after, send_all, teams,
  with_server,
}
import ./setups {
  agree_to_chain, agree_to_usual_plan, day, job_line, unchanged, with_ann_and_bob, with_checkup,
  with_hearing, with_ladder, with_sick_call,
}

with scenarios

// ## Settings

test "the operator chooses which jobs are long enough to need a pair" {
  with_server(() => {
    restart_with_pair_after(120)
    connect("desk")
    expect ask("desk", "JOB a - hall 2040-03-01T09:00Z 2040-03-01T11:00Z -") == "OK 1"
    expect ask("desk", "JOB b - hall 2040-03-01T09:00Z 2040-03-01T11:01Z -") == "OK 2"
    expect ask("desk", "RETIME a @09:00 @11:01") == "OK 2"
    expect ask("desk", "RETIME b @09:00 @11:00") == "OK 1"
  })
}

test "a job keeps its seats after a restart with another --pair-after, until its next RETIME" {
  with_ann_and_bob(() => {
    expect ask("desk", "JOB a kim court @09:00 @10:30 asl") == "OK 2"
    restart_with_pair_after(120)
    connect("after")
    expect_replies("after", [
      ("SHOW a", "OK {job_line("a", "@09:00 @10:30", "0/2 -")}"),
      ("RETIME a @09:00 @10:30", "OK 1"),
      ("SHOW a", "OK {job_line("a", "@09:00 @10:30", "0/1 -")}"),
    ])
  })
}

// ## Races

test "when two coordinators commit at once, exactly one chain is applied" {
  with_ladder(() => {
    agree_to_chain("desk", 1)
    agree_to_chain("other", 2)
    replies = simulate(only: [], () => {
      tasks.map(["desk", "other"], connection => ask(connection, "COMMIT"))
    })

    expect replies.sorted() == ["ERR stale trial", "OK"]
    expect teams("desk") == if replies[0] == "OK" { "ann bob cy" } else { "ann bob di" }
  })
}

test "a commit that races with a booking never gives someone both jobs" {
  with_ladder(() => {
    expect ask("other", "JOB rival - hall @09:00 @10:00 -") == "OK 1"
    agree_to_chain("desk", 1)
    replies = simulate(only: [], () => {
      tasks.all(() => ask("desk", "COMMIT"), () => ask("other", "ASSIGN rival cy"))
    })

    if replies.0 == "OK" {
      expect replies.1 == "ERR clash cy rival talk" and teams("desk") == "ann bob cy"
    } else {
      expect replies == ("ERR stale cy", "OK") and teams("desk") == unchanged
    }
  })
}

test "a commit that races with a RETIME comes wholly before it, or is stale" {
  with_ladder(() => {
    agree_to_chain("desk", 1)
    replies = simulate(only: [], () => {
      tasks.all(() => ask("desk", "COMMIT"), () => ask("other", "RETIME talk @09:30 @10:30"))
    })

    expect (replies, teams("desk")) == (("OK", "OK 1"), "ann bob cy")
      or (replies, teams("desk")) == (("ERR stale bob", "OK 1"), unchanged)
  })
}

test "when two coordinators commit their plans at once, exactly one is applied" {
  with_sick_call(() => {
    agree_to_usual_plan()
    send_all("other", ["COVER lesson 3", "FETCH 10", "TRY 3", "KEEP", "AGREE cy"])
    replies = simulate(only: [], () => {
      tasks.map(["desk", "other"], connection => ask(connection, "COMMIT"))
    })

    if replies[0] == "OK" {
      expect replies[1] == "ERR broken lesson" and day("desk") == "ann bob bob"
    } else {
      expect replies == ["ERR broken lesson", "OK"] and day("desk") == "- ann cy"
    }
  })
}

test "a booking that races with a cancellation never sends someone who can't get there" {
  with_hearing("10:00:00", () => {
    connect("other")
    replies = simulate(only: [], () => {
      tasks.all(() => ask("desk", "CANCEL hearing"), () => ask("other", "ASSIGN checkup ann"))
    })

    expect replies == ("OK", "ERR clash ann checkup hearing")
  })
}

test "a RETIME that races with a booking never gives someone two jobs at once" {
  with_checkup(() => {
    expect ask("desk", "JOB lesson kim court @14:00 @15:00 asl") == "OK 1"
    replies = simulate(
      only: [],
      () => tasks.all(
        () => ask("desk", "RETIME checkup @14:00 @15:00"),
        () => ask("other", "ASSIGN lesson ann"),
      ),
    )

    expect replies == ("OK 1", "ERR clash ann lesson checkup")
      or replies == ("ERR clash ann checkup lesson", "OK")
  })
}

// ## Failures

test "confirmed writes survive a power failure" {
  with_server(() => {
    connect("before")
    expect ask("before", "INTERPRETER ann asl,legal 15") == "OK"
    cut_power_and_connect("after")
    expect ask("after", "INTERPRETERS") == "OK 1\nann asl,legal 15"
  })
}

test "a write that can't be saved isn't visible to later reads" {
  with_server(() => {
    for connection in ["writer", "reader"] { connect(connection) }
    set_disk_fault(:full)
    expect ask("writer", "INTERPRETER ann asl 15") == "ERR down"
    expect ask("reader", "INTERPRETERS") == "OK 0"
  })
}

// This runs many times, with a crash, a power loss, a full disk or a failed sync at each write.
test "whatever fails, a chain is saved whole or not at all, and a confirmed one is kept" {
  with_ladder(() => {
    agree_to_chain("desk", 1)
    reply = simulate(() => ask("desk", "COMMIT"))

    // A commit whose connection was reset may still be syncing, and land between two of the reads.
    wait(30s)
    connect("after")
    saved = teams("after")
    expect saved == "ann bob cy" or (saved == unchanged and reply != "OK")
  })
}

test "whatever fails, a plan is saved whole or not at all, and a confirmed one is kept" {
  with_sick_call(() => {
    agree_to_usual_plan()
    reply = simulate(() => ask("desk", "COMMIT"))

    // A commit whose connection was reset may still be syncing.
    wait(30s)
    connect("after")
    saved = day("after")
    expect saved == "ann bob bob" or (saved == "- ann -" and reply != "OK")
  })
}

test "whatever fails, a RETIME is saved whole or not at all, and a confirmed one is kept" {
  with_checkup(() => {
    reply = simulate(() => ask("desk", "RETIME checkup @09:30 @11:00"))

    // A change whose connection was reset may still be syncing.
    wait(30s)
    connect("after")
    saved = ask("after", "SCHEDULE ann @00:00 @23:59")
    expect saved == "OK 1\n{job_line("checkup", "@09:30 @11:00", "1/2 ann")}"
      or (saved == "OK 1\n{job_line("checkup", "@09:00 @10:00", "1/1 ann")}" and reply != "OK 2")
  })
}
