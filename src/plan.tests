// Keeping several chains, and committing them together.
import random
import server/scenarios
import ./chain_model { job_count, World }
import ./helpers { with_dates }
import ./plan_model { Planner }
import ./scenes {
  ask, connect, cut_power_and_connect, expect_replies, replies_to, send_all, set_clock, teams,
  with_server,
}
import ./setups {
  agree_to_usual_plan, day, first_chain, keep_first_chain, keep_usual_plan, usual_plan,
  with_sick_call,
}

with scenarios

// ## Keeping and committing

test "a plan is private until everyone has agreed once, and is then saved whole" {
  with_sick_call(() => {
    keep_usual_plan()
    expect day("desk", "PREVIEW SHOW") == "ann bob bob" and day("other") == "- ann -"
    expect_replies("desk", [
      ("PLAN", usual_plan),
      ("CALLS", "OK 2\nann hearing checkup waiting\nbob checkup,lesson - waiting"),
      ("COMMIT", "ERR waiting ann,bob"),
      ("AGREE cy", "ERR uninvolved cy"),
      ("AGREE ann", "OK bob"),
      ("AGREE bob", "OK -"),
      ("COMMIT", "OK"),
      ("PLAN", "OK 0"),
    ])

    cut_power_and_connect("after")
    expect day("after") == "ann bob bob"
  })
}

test "a chain may move someone whom the plan has placed, and then depends on that chain" {
  with_sick_call(() => {
    expect ask("desk", "JOB intake kim court @09:30 @10:30 medical") == "OK 1"
    keep_first_chain()
    expect_replies("desk", [
      ("COVER hearing 3", "ERR covered hearing"),
      ("COVER intake 3", "OK"),
      ("FETCH 10", "OK 1 end\n1 bob:intake:checkup cy:checkup:-"),
      ("TRY 1", "OK ann,bob,cy"),
      ("KEEP", "OK 2"),
      ("CALLS", "OK 3\nann hearing checkup waiting\nbob intake - waiting\ncy checkup - waiting"),
      ("DROP hearing", "OK"),
      ("PLAN", "OK 1\nintake broken bob:intake:checkup cy:checkup:-"),
    ])
  })
}

test "a typo or a rejected request leaves the plan as it was" {
  with_sick_call(() => {
    keep_usual_plan()
    expect_replies("desk", [
      ("KEEP", "ERR no_trial"),
      ("FETCH 10", "ERR no_session"),
      ("TRY 1", "ERR no_session"),
      ("DROP checkup", "ERR missing checkup"),
      ("DECLINE bob lunch", "ERR missing lunch"),
      ("", "ERR unknown"),
      ("PLNA", "ERR unknown"),
      ("PLAN", usual_plan),
    ])
  })
}

test "with no session there's no plan, and nothing to keep or drop" {
  with_sick_call(() => expect_replies("desk", [
    ("PLAN", "OK 0"),
    ("KEEP", "ERR no_trial"),
    ("DROP hearing", "ERR missing hearing"),
    ("DROP", "ERR args"),
    ("KEEP 1", "ERR args"),
    ("PREVIEW PLAN", "ERR args"),
  ]))
}

const rival_requests: List<Text> = [
  "PLAN",
  "CALLS",
  "VACANCIES @00:00 @23:00",
  "SCHEDULE bob @00:00 @23:00",
  "COVER hearing 3",
  "FETCH 10",
  "TRY 1",
  "KEEP",
  "COVER lesson 3",
  "FETCH 10",
  "CALLS",
]

test "a plan changes no reply to another coordinator, and isn't saved" {
  with_sick_call(() => {
    for connection in ["rival", "second rival"] { connect(connection) }
    at_first = replies_to("rival", rival_requests)
    agree_to_usual_plan()
    expect ask("desk", "DECLINE cy lesson") == "OK"
    expect replies_to("second rival", rival_requests) == at_first

    expect ask("desk", "CLIENT lee") == "OK"
    cut_power_and_connect("after")
    expect replies_to("after", rival_requests) == at_first
  })
}

// ## Broken chains

test "a decline breaks just its chain, which can be replaced without asking everyone again" {
  with_sick_call(() => {
    agree_to_usual_plan()
    expect_replies("desk", [
      ("DECLINE bob checkup", "OK"),
      ("PLAN", "OK 2\nhearing broken {first_chain}\nlesson ok bob:lesson:-"),
      ("COMMIT", "ERR broken hearing"),
      ("COVER hearing 3", "ERR broken hearing"),
      ("DROP hearing", "OK"),
      ("COVER hearing 3", "OK"),
      ("FETCH 10", "OK 1 end\n1 ann:hearing:checkup cy:checkup:-"),
      ("TRY 1", "OK bob,cy"),
      ("CALLS", "OK 3\nbob lesson - waiting\nann hearing checkup agreed\ncy checkup - waiting"),
      ("AGREE bob", "OK cy"),
      ("AGREE cy", "OK -"),
      ("COMMIT", "OK"),
    ])
    expect day("other") == "ann cy bob"
  })
}

test "a change to a schedule breaks just the chains that affect it" {
  with_sick_call(() => {
    keep_usual_plan()
    next_day = "2040-03-02T00:00Z 2040-03-03T00:00Z"
    expect ask("other", "ABSENT cy {next_day}") == "OK 0"
    expect ask("desk", "PLAN") == usual_plan
    expect ask("other", "ABSENT ann {next_day}") == "OK 0"
    expect ask("desk", "COMMIT") == "ERR broken hearing"
    expect day("other") == "- ann -"

    expect_replies("desk", [("DROP hearing", "OK"), ("AGREE bob", "OK -"), ("COMMIT", "OK")])
    expect day("other") == "- ann bob"
  })
}

test "a new time breaks a kept chain and ends an agreement, but a refused one does neither" {
  with_sick_call(() => {
    send_all("other", ["JOB visit kim court @20:00 @21:00 asl", "ASSIGN visit ann"])
    agree_to_usual_plan()
    expect ask("other", "RETIME checkup @19:00 @20:00") == "ERR clash ann checkup visit"
    expect ask("desk", "PLAN") == usual_plan

    expect ask("other", "RETIME lesson @16:00 @17:00") == "OK 1"
    expect ask("desk", "COMMIT") == "ERR broken lesson"
    send_all("desk", ["DROP lesson", "COVER lesson 3", "FETCH 10"])
    expect ask("desk", "TRY 2") == "OK bob"
  })
}

test "each chain is stale only by changes since its own COVER" {
  with_sick_call(() => {
    keep_first_chain()
    send_all("other", ["ABSENT cy @20:00 @21:00"])
    send_all("desk", ["COVER lesson 3", "FETCH 10", "TRY 3", "AGREE ann", "AGREE bob", "AGREE cy"])
    send_all("other", ["PRESENT cy @20:00 @21:00"])
    expect_replies("desk", [
      ("KEEP", "ERR stale cy"),
      ("COMMIT", "ERR stale cy"),
      ("PLAN", "OK 1\nhearing ok {first_chain}"),
    ])
    expect day("other") == "- ann -"

    send_all("desk", ["COVER lesson 3", "FETCH 10", "TRY 3", "KEEP", "COMMIT"])
    expect day("other") == "ann bob cy"
  })
}

test "a chain breaks in the minute that a job that it empties begins, or that its vacancy ends" {
  with_sick_call(() => {
    set_clock("08:00:00")
    agree_to_usual_plan()
    set_clock("08:59:30")
    expect ask("desk", "PLAN") == usual_plan
    set_clock("09:00:00")
    expect ask("desk", "COMMIT") == "ERR broken hearing"
    set_clock("12:00:00")
    expect ask("desk", "COMMIT") == "ERR broken hearing"
    set_clock("15:00:00")
    expect ask("desk", "COMMIT") == "ERR broken hearing,lesson"
  })
}

test "while a chain is broken nothing goes on, and one that only broke a rule can recover" {
  with_sick_call(() => {
    agree_to_usual_plan()
    send_all("desk", ["JOB visit kim court @18:00 @19:00 asl", "COVER visit 1", "FETCH 2", "TRY 1"])
    expect ask("other", "PREFERENCE kim bob excluded") == "OK 0"
    for request in ["COVER party 1", "KEEP", "PREVIEW SHOW visit", "CALLS", "AGREE cy", "COMMIT"] {
      expect ask("desk", request) == "ERR broken hearing,lesson"
    }

    expect_replies("desk", [
      ("TRY 1", "ERR broken hearing,lesson"),
      ("FETCH 2", "OK 1 end\n3 cy:visit:-"),
      ("PREFERENCE kim bob neutral", "OK 0"),
      ("PLAN", usual_plan),
      ("COMMIT", "OK"),
    ])
    expect day("other") == "ann bob bob" and teams("other", jobs: ["visit"]) == "-"
  })
}

// ## DROP

test "a DROP keeps the chain that's being tried, so that COMMIT still applies it" {
  with_sick_call(() => {
    send_all("desk", ["CANCEL checkup"])
    for job in ["a", "x", "b"] {
      send_all("desk", [
        "JOB {job} kim court @09:00 @10:00 asl",
        "COVER {job} 1",
        "FETCH 1",
        "TRY 1",
      ])
      if job != "b" { send_all("desk", ["KEEP"]) }
    }

    send_all("desk", ["AGREE ann", "AGREE bob", "AGREE cy"])
    send_all("other", ["CANCEL x"])
    expect_replies("desk", [
      ("COMMIT", "ERR broken x"),
      ("DROP b", "ERR missing b"),
      ("DROP x", "OK"),
      ("PLAN", "OK 2\na ok ann:a:-\nb ok cy:b:-"),
      ("FETCH 1", "ERR no_session"),
      ("COMMIT", "OK"),
    ])
    expect teams("other", jobs: ["a", "b"]) == "ann cy"
  })
}

test "a DROP keeps the chain that's being tried even if that breaks it" {
  with_sick_call(() => {
    send_all("desk", [
      "CANCEL checkup",
      "JOB x kim court @09:00 @10:00 asl",
      "JOB b kim court @09:00 @10:00 legal",
      "COVER x 1",
      "FETCH 1",
      "TRY 1",
      "KEEP",
    ])
    expect_replies("desk", [
      ("COVER b 2", "OK"),
      ("FETCH 1", "OK 1 more 2\n1 ann:b:x bob:x:-"),
      ("TRY 1", "OK ann,bob"),
      ("DROP x", "OK"),
      ("PLAN", "OK 1\nb broken ann:b:x bob:x:-"),
      ("COMMIT", "ERR broken b"),
      ("DROP b", "OK"),
      ("PLAN", "OK 0"),
    ])
  })
}

// ## A full plan

// Keeps chains for j0 to j15, and leaves one for j16 being tried.
fn fill_plan() {
  for i in 0..17 {
    times = "2040-04-{10 + i}T09:00Z 2040-04-{10 + i}T10:00Z"
    send_all("desk", ["JOB j{i} - court {times} legal", "COVER j{i} 1", "FETCH 1", "TRY 1"])
    expect ask("desk", "KEEP") == if i < 16 { "OK {i + 1}" } else { "ERR full plan" }
  }
}

test "a plan holds 16 chains, and one more can be tried and committed with them" {
  with_sick_call(() => {
    fill_plan()
    expect_replies("desk", [("AGREE ann", "OK -"), ("COMMIT", "OK")])
    expect ask("other", "SCHEDULE ann 2040-04-01T00:00Z 2040-05-01T00:00Z").starts_with("OK 17\n")
  })
}

test "a DROP from a full plan makes room for the chain that's being tried" {
  with_sick_call(() => {
    fill_plan()
    expect ask("desk", "DROP j3") == "OK"
    plan = ask("desk", "PLAN")
    expect plan.starts_with("OK 16\n") and plan.ends_with("\nj16 ok ann:j16:-")
  })
}

// ## Against the model

// Returns each request and its reply.
fn compare_with_planner(seed: Int) -> List<Text> {
  var world = World(seed), rng = random.new(seed), log = List<Text>()
  for edit task in world.tasks {
    if rng.below(2) == 0 { task.team.clear() }
  }

  with_server(() => {
    set_clock("06:00:00")
    connect("desk")
    send_all("desk", world.requests())
    var planner = Planner(world)
    for i in 0..100 {
      for exchange in planner.step(edit rng) + planner.views(i % job_count) {
        reply = ask("desk", exchange.request)
        log.push("{exchange.request} -> {reply}")
        if exchange.reply is some(expected) {
          expect (seed, i, exchange.request, reply)
            == (seed, i, exchange.request, with_dates(expected))
        } else {
          expect reply.words().get(1) is some("stale" | "clash" | "unskilled")
        }
      }
    }
  })

  log
}

test "every reply about a plan is the model's" {
  set_time_limit(120s)
  log = List.filled_by(100, seed => seed).flat_map(seed => compare_with_planner(seed))

  // The runs have to reach the harder cases.
  for wanted in [
    "KEEP -> OK 3",
    "KEEP -> ERR stale",
    "RETIME ",
    "COMMIT -> OK",
    "COMMIT -> ERR broken",
    "TRY 1 -> ERR broken",
  ] {
    expect log.count(line => line.starts_with(wanted)) >= 5
  }
}
