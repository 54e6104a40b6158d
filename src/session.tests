// Who has to agree, and when an agreement still counts.
import server/scenarios
import ./helpers { now, roster_after }
import ./scenes { ask, cut_power_and_connect, expect_replies, send_all, teams }
import ./setups {
  agree_to_chain, agree_to_usual_plan, day, keep_first_chain, try_chain, unchanged, with_ladder,
  with_sick_call,
}

with scenarios

// ## Who has to agree

test "a chain is committed only once everyone in it has agreed" {
  with_ladder(() => {
    try_chain("desk", 1)
    expect ask("desk", "AGREE di") == "ERR uninvolved di"
    expect ask("desk", "AGREE bob") == "OK ann,cy"
    expect ask("desk", "COMMIT") == "ERR waiting ann,cy"
    expect ask("desk", "AGREE ann") == "OK cy"

    expect ask("desk", "DECLINE cy") == "OK"
    expect ask("desk", "COMMIT") == "ERR no_trial"
    expect ask("desk", "TRY 2") == "OK di"
    expect ask("desk", "COMMIT") == "ERR waiting di"
    expect teams("other") == unchanged

    expect ask("desk", "AGREE di") == "OK -"
    expect ask("desk", "COMMIT") == "OK"
    expect ask("desk", "COMMIT") == "ERR no_session"

    cut_power_and_connect("after")
    expect teams("after") == "ann bob di"
    expect ask("after", "SCHEDULE di @00:00 @23:00").starts_with("OK 1\ntalk ")
  })
}

test "CALLS says what each person gains and loses, even once the chain has gone stale" {
  with_ladder(() => {
    try_chain("desk", 1)
    expect_replies("desk", [
      ("AGREE bob", "OK ann,cy"),
      ("CALLS", "OK 3\nann trial exam waiting\nbob exam talk agreed\ncy talk - waiting"),
      ("CANCEL talk", "OK"),
      ("AGREE cy", "OK ann"),
      ("CALLS", "OK 3\nann trial exam waiting\nbob exam talk agreed\ncy talk - agreed"),
      ("COMMIT", "ERR waiting ann"),
      ("AGREE ann", "OK -"),
      ("COMMIT", "ERR stale bob"),
    ])
  })
}

test "someone who ends up with the jobs that they began with isn't asked" {
  with_sick_call(() => {
    keep_first_chain()
    send_all("other", ["JOB intake kim court @09:30 @10:30 medical", "INTERPRETER eve legal 15"])

    // Ann gives the hearing to Eve, and goes back to her checkup.
    expect_replies("desk", [
      ("COVER intake 3", "OK"),
      ("DECLINE cy", "OK"),
      ("FETCH 10", "OK 1 end\n1 bob:intake:checkup ann:checkup:hearing eve:hearing:-"),
      ("TRY 1", "OK bob,eve"),
      ("CALLS", "OK 2\nbob intake - waiting\neve hearing - waiting"),
      ("AGREE ann", "ERR uninvolved ann"),
    ])
    send_all("desk", ["AGREE bob", "AGREE eve", "COMMIT"])
    expect day("other") == "eve ann -"
  })
}

// ## What an agreement is for

test "agreeing to one move isn't agreeing to another, and can be taken back" {
  with_ladder(() => {
    expect ask("desk", "INTERPRETER zoe legal,medical 0") == "OK"
    expect ask("desk", "COVER trial 2") == "OK"
    expect ask("desk", "FETCH 5") == "OK 2 end\n1 zoe:trial:-\n2 ann:trial:exam zoe:exam:-"
    expect ask("desk", "TRY 1") == "OK zoe"
    expect ask("desk", "AGREE zoe") == "OK -"
    expect ask("desk", "TRY 2") == "OK ann,zoe"
    expect ask("desk", "TRY 1") == "OK -"
    expect ask("desk", "DECLINE zoe") == "OK"
    expect ask("desk", "COMMIT") == "ERR no_trial"
  })
}

test "agreeing to a job isn't agreeing to another one that's given its name" {
  with_ladder(() => {
    agree_to_chain("desk", 1)
    expect ask("other", "CANCEL trial") == "OK"
    expect ask("other", "JOB trial kim prison @09:00 @10:00 legal") == "OK 1"
    expect ask("desk", "COMMIT") == "ERR stale trial"

    try_chain("desk", 1)
    expect ask("desk", "COMMIT") == "ERR waiting ann,bob,cy"
  })
}

test "an agreement counts for a job that's added again only with its clients, place and times" {
  (job, reply) = each(
    ("kim court @16:00 @17:00 asl", "OK bob"),
    ("kim court @14:00 @14:59 asl", "OK bob"),
    ("kim court @14:01 @15:00 asl", "OK bob"),
    ("kim annex @14:00 @15:00 asl", "OK bob"),
    ("kim,lee court @14:00 @15:00 asl", "OK bob"),
    ("kim court @14:00 @15:00 asl", "OK -"),
    ("kim court @14:00 @15:00 -", "OK -"),
  )
  with_sick_call(() => {
    agree_to_usual_plan()
    send_all("other", ["CLIENT lee", "TRAVEL court annex 5", "CANCEL lesson", "JOB lesson {job}"])
    expect ask("desk", "CALLS") == "ERR broken lesson"
    send_all("desk", ["DROP lesson", "COVER lesson 3", "FETCH 10"])
    expect ask("desk", "TRY 2") == reply
  })
}

test "an agreement counts whatever the order of a job's clients" {
  with_sick_call(() => {
    send_all("other", ["CLIENT lee", "CANCEL lesson", "JOB lesson kim,lee court @14:00 @15:00 -"])
    agree_to_usual_plan()
    send_all("other", ["CANCEL lesson", "JOB lesson lee,kim court @14:00 @15:00 -"])
    send_all("desk", ["DROP lesson", "COVER lesson 3", "FETCH 10"])
    expect ask("desk", "TRY 2") == "OK -"
  })
}

// ## The same call in another chain

fn session_on(roster: Roster, vacancy: Name, depth: Depth) -> Session {
  var session = Session(roster, vacancy, depth, now(), none)
  _ = session.fetch(1_000, 1_000_000)
  session
}

// Tries the offered chain that reads like this, and returns who has yet to agree.
fn Session.try_text(edit self, roster: Roster, text: Str) -> Text {
  offer = @open_cursor().offers.first_where(offer => offer.chain.text() == text)
    else panic("it's offered")
  @end_trial()
  calls = @try_chain(offer.number, roster, now())
  list_text(@awaited(calls))
}

test "an agreement carries over to a chain that asks for the same moves in another order" {
  roster = roster_after([
    "INTERPRETER ann legal 0",
    "INTERPRETER bob - 0",
    "INTERPRETER cy legal 0",
    "INTERPRETER di legal 0",
    "JOB trial - hall @09:00 @12:00 legal",
    "JOB early - hall @09:00 @10:30 -",
    "JOB late - hall @11:00 @12:00 -",
    "ASSIGN early ann",
    "ASSIGN early di",
    "ASSIGN late cy",
  ])
  var session = session_on(roster, "trial", 4)
  expect session.try_text(roster, "ann:trial:early cy:trial:late bob:early:- bob:late:-")
    == "ann,cy,bob"
  for name in ["bob", "cy"] { session.agree(name, session.calls(roster, now())) }
  expect session.try_text(roster, "cy:trial:late di:trial:early bob:late:- bob:early:-") == "di"

  // Bob agreed to both jobs together, which isn't agreeing to one of them.
  expect session.try_text(roster, "ann:trial:early cy:trial:late bob:early:- di:late:-")
    == "ann,bob,di"
}

test "an agreement carries over whichever of a person's moves lists the job that they give up" {
  roster = roster_after([
    "INTERPRETER ann asl,legal 0",
    "INTERPRETER bob asl 0",
    "INTERPRETER cy asl,legal 0",
    "INTERPRETER di asl,legal 0",
    "INTERPRETER eve - 0",
    "JOB trial - hall @09:00 @12:00 legal",
    "JOB early - hall @09:00 @10:30 asl",
    "JOB late - hall @11:00 @12:00 asl",
    "JOB own - hall @10:15 @11:15 -",
    "ASSIGN early ann",
    "ASSIGN early di",
    "ASSIGN late cy",
    "ASSIGN own bob",
  ])
  var session = session_on(roster, "trial", 5)
  first = "ann:trial:early cy:trial:late bob:early:own bob:late:- eve:own:-"
  second = "cy:trial:late di:trial:early bob:late:own bob:early:- eve:own:-"
  expect session.try_text(roster, first) == "ann,cy,bob,eve"
  for name in ["cy", "bob", "eve"] { session.agree(name, session.calls(roster, now())) }
  expect session.try_text(roster, second) == "di"
}
