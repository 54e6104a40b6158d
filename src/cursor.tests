import ./helpers { at, ladder_roster, now, roster_after, send }

const plenty = 1_000_000

fn chains_for(roster: Roster, vacancy: Name, depth: Depth, time: Minute = now()) -> List<Text> {
  var cursor = Cursor(Frozen.of(copy roster), vacancy, depth, time)
  offers = cursor.fetch(plenty, plenty)
  expect cursor.search.is_finished()
  for offer in offers { _ = chains.applied(roster, offer.chain, time) }
  offers.map(offer => offer.chain.text())
}

test "chains come shortest first, up to the depth" {
  var roster = ladder_roster()
  expect chains_for(roster, "trial", 2) == []
  expect send(edit roster, "INTERPRETER zoe legal,medical 0") == "OK"
  expect chains_for(roster, "trial", 2) == ["zoe:trial:-", "ann:trial:exam zoe:exam:-"]
  expect chains_for(roster, "trial", 3)[2..] == [
    "ann:trial:exam bob:exam:talk cy:talk:-",
    "ann:trial:exam bob:exam:talk di:talk:-",
    "ann:trial:exam bob:exam:talk zoe:talk:-",
  ]
}

test "a preferred interpreter is offered first, and an excluded one never" {
  var roster = ladder_roster()
  expect send(edit roster, "PREFERENCE kim di preferred") == "OK 0"
  expect chains_for(roster, "trial", 3)
    == ["ann:trial:exam bob:exam:talk di:talk:-", "ann:trial:exam bob:exam:talk cy:talk:-"]
  expect send(edit roster, "PREFERENCE kim di excluded") == "OK 0"
  expect chains_for(roster, "trial", 3) == ["ann:trial:exam bob:exam:talk cy:talk:-"]
}

test "once a job has begun, only someone who is free is offered it" {
  var roster = ladder_roster()
  expect send(edit roster, "INTERPRETER zoe legal,medical 0") == "OK"
  expect chains_for(roster, "trial", 3, at("09:00")) == ["zoe:trial:-"]
  expect chains_for(roster, "trial", 3, at("10:00")) fails Rejection { reason: :ended, .. }
}

test "a pair is offered once, and may be a team that another pair replaces" {
  roster = roster_after([
    "INTERPRETER ann legal 0",
    "INTERPRETER bob legal 0",
    "INTERPRETER cy - 0",
    "INTERPRETER di - 0",
    "JOB trial - court @09:00 @12:00 legal",
    "JOB talk - hall @09:00 @12:00 -",
    "ASSIGN talk ann",
    "ASSIGN talk bob",
  ])
  expect chains_for(roster, "trial", 8) == ["ann:trial:talk bob:trial:talk cy:talk:- di:talk:-"]
}

test "one move may give up two jobs, and one person may take both" {
  roster = roster_after([
    "INTERPRETER ann legal 0",
    "INTERPRETER bob - 0",
    "JOB trial - hall @09:00 @10:00 legal",
    "JOB first - hall @09:00 @09:30 -",
    "JOB second - hall @09:30 @10:00 -",
    "ASSIGN first ann",
    "ASSIGN second ann",
  ])
  expect chains_for(roster, "trial", 8) == ["ann:trial:first,second bob:first:- bob:second:-"]
}

test "two people can trade jobs to make room, with nobody else called in" {
  roster = roster_after([
    "INTERPRETER ann legal 0",
    "INTERPRETER bob - 0",
    "JOB trial - hall @10:00 @11:00 legal",
    "JOB early - hall @09:00 @10:00 -",
    "JOB late - hall @09:30 @10:30 -",
    "ASSIGN late ann",
    "ASSIGN early bob",
  ])
  expect chains_for(roster, "trial", 8) == ["ann:trial:late bob:late:early ann:early:-"]
}
