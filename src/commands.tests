import random
import ./helpers { now, roster_after, roster_with_tight_gap, send, with_dates }
import ./roster_model { Exchange, Model }

test "a rejected request is told why" {
  var roster = roster_after(["CLIENT kim", "JOB exam kim clinic @09:00 @10:00 asl"])
  for (line, rejection) in [
    ("", "unknown"),
    ("client kim", "unknown"),
    ("CLIENT", "args"),
    ("CLIENT -", "bad name"),
    ("CLIENT é", "bad name"),
    ("INTERPRETER ann asl, 0", "bad name"),
    ("INTERPRETER ann asl -1", "bad number"),
    ("INTERPRETER ann asl 721", "bad rest"),
    ("JOB exam kim clinic @11:00 @12:00 asl", "exists exam"),
    ("JOB talk kim,kin hall @11:00 @12:00 asl", "missing kin"),
    ("JOB talk kim hall 11:00 12:00 asl", "bad time"),
    ("JOB talk kim hall @11:00 @11:00 asl", "bad span"),
    ("JOB talk kim hall @11:00 2040-03-02T11:01Z asl", "bad span"),
    ("TRAVEL hall hall 5", "bad route"),
    ("TRAVEL hall clinic 721", "bad travel"),
    ("ASSIGN exam ann", "missing ann"),
    ("UNASSIGN exam ann", "unassigned ann exam"),
    ("SCHEDULE ann @09:00 @10:00", "missing ann"),
    ("ABSENT ann @09:00 @10:00", "missing ann"),
    ("PREFERENCE kim ann excluded", "missing ann"),
    ("PREFERENCE kin ann excluded", "missing kin"),
    ("PREFERENCE kim ann banned", "bad preference"),
    ("PREFERENCES kin", "missing kin"),
    ("CANCEL talk", "missing talk"),
    ("SHOW talk", "missing talk"),
  ] {
    expect send(edit roster, line) == "ERR {rejection}"
  }
}

test "a name, a list, a job, a trip and a rest may each be as large as its limit" {
  var roster = Roster()
  skills = List.filled_by(33, i => "s{i}")
  for (line, reply) in [
    ("CLIENT {"x".repeat(64)}", "OK"),
    ("CLIENT {"x".repeat(65)}", "ERR bad name"),
    ("INTERPRETER ann {skills[..32].join(",")} 720", "OK"),
    ("INTERPRETER ann {skills.join(",")} 720", "ERR bad list"),
    ("TRAVEL hall clinic 720", "OK"),
    ("JOB vigil - hall @11:00 2040-03-02T11:00Z -", "OK 2"),
  ] {
    expect send(edit roster, line) == reply
  }
}

test "a job of over an hour needs a pair" {
  var roster = roster_after(["CLIENT kim", "CLIENT lee"])
  expect send(edit roster, "JOB exam kim clinic @09:00 @10:00 asl") == "OK 1"
  expect send(edit roster, "JOB talk kim,lee hall @09:00 @10:01 -") == "OK 2"
  expect send(edit roster, "SHOW talk")
    == "OK talk kim,lee hall 2040-03-01T09:00Z 2040-03-01T10:01Z - 0/2 -"
}

// Returns the first word of each line of a listing.
fn listed(edit roster: Roster, request: Str) -> List<Text> {
  lines = send(edit roster, request).lines().map(line => "{line}")
  expect lines[0] == "OK {lines.size - 1}"
  lines[1..].map(line => "{line.cut(' ').0}")
}

test "the vacancies that overlap a span are listed in the order that they start" {
  var roster = roster_after([
    "JOB late - hall @12:00 @13:00 -",
    "JOB middle - hall @10:00 @11:00 -",
    "JOB early - hall @08:00 @09:00 -",
    "JOB overnight - hall 2040-02-29T09:01Z @09:01 -",
  ])
  expect listed(edit roster, "VACANCIES @09:00 @12:00") == ["overnight", "middle"]
  expect send(edit roster, "CANCEL middle") == "OK"
  expect listed(edit roster, "VACANCIES @08:59 @12:01") == ["overnight", "early", "late"]
}

test "a long job is covered once it has two different interpreters with its skills" {
  var roster = roster_after([
    "INTERPRETER ann asl,legal 0",
    "INTERPRETER bob legal,asl,medical 0",
    "INTERPRETER cy asl,legal 0",
    "INTERPRETER di asl 0",
    "JOB trial - court @09:00 @12:00 asl,legal",
    "ASSIGN trial ann",
  ])
  expect send(edit roster, "ASSIGN trial ann") == "ERR assigned ann trial"
  expect send(edit roster, "ASSIGN trial di") == "ERR unskilled di trial"
  expect listed(edit roster, "VACANCIES @09:00 @12:00") == ["trial"]

  expect send(edit roster, "ASSIGN trial bob") == "OK"
  expect send(edit roster, "ASSIGN trial cy") == "ERR covered trial"
  expect listed(edit roster, "VACANCIES @09:00 @12:00") == []
  expect listed(edit roster, "SCHEDULE bob @11:59 @12:00") == ["trial"]

  expect send(edit roster, "UNASSIGN trial ann") == "OK"
  expect send(edit roster, "SHOW trial").ends_with(" 1/2 bob")
  expect listed(edit roster, "SCHEDULE ann @09:00 @12:00") == []
}

test "the gap between two jobs has to hold the travel and the rest, to the minute" {
  (job, is_allowed) = each(
    ("hall @12:45 @13:00", true),
    ("hall @12:44 @13:00", false),
    ("hall @10:00 @10:15", true),
    ("hall @10:00 @10:16", false),
    ("clinic @12:15 @13:00", true),
    ("clinic @12:14 @13:00", false),
    ("clinic @11:15 @11:45", false),
    ("unknown 2040-03-02T00:15Z 2040-03-02T01:00Z", true),
    ("unknown 2040-03-02T00:14Z 2040-03-02T01:00Z", false),
    ("unknown 2040-02-28T22:45Z 2040-02-29T22:45Z", true),
    ("unknown 2040-02-28T22:46Z 2040-02-29T22:46Z", false),
  )
  (first, second) = each(("exam", "other"), ("other", "exam"))
  var roster = roster_after([
    "INTERPRETER ann - 15",
    "TRAVEL clinic hall 30",
    "JOB exam - clinic @11:00 @12:00 -",
    "JOB other - {job} -",
    "ASSIGN {first} ann",
  ])
  reply = send(edit roster, "ASSIGN {second} ann")
  expect reply == if is_allowed { "OK" } else { "ERR clash ann {second} {first}" }
}

test "a change to travel, rest or skills is rejected if it breaks a job that hasn't ended" {
  var roster = roster_with_tight_gap(("05", "06"))
  expect send(edit roster, each("TRAVEL clinic hall 21", "TRAVEL hall clinic 21"))
    == "ERR clash ann talk exam"
  expect send(edit roster, "INTERPRETER ann asl 11") == "ERR clash ann talk exam"
  expect send(edit roster, "INTERPRETER ann bsl 10") == "ERR unskilled ann talk"
  expect send(edit roster, "INTERPRETER ann asl,bsl 9") == "OK"
  expect send(edit roster, "TRAVEL hall clinic 21") == "OK"
}

test "jobs that have ended don't stand in the way of a change" {
  var roster = roster_with_tight_gap(("04", "05"))
  expect send(edit roster, "TRAVEL clinic hall 60") == "OK"
  expect send(edit roster, "INTERPRETER ann bsl 60") == "OK"
}

fn roster_with_busy_day() -> Roster {
  roster_after([
    "INTERPRETER ann - 0",
    "CLIENT kim",
    "CLIENT lee",
    "JOB over kim hall @05:00 @06:00 -",
    "JOB running kim hall @06:00 @07:00 -",
    "JOB lees lee hall @09:00 @10:00 -",
    "JOB shared lee,kim hall @10:00 @11:00 -",
    "ASSIGN over ann",
    "ASSIGN running ann",
    "ASSIGN lees ann",
    "ASSIGN shared ann",
  ])
}

test "an exclusion frees the client's jobs that haven't ended, and holds until it's lifted" {
  var roster = roster_with_busy_day()
  expect send(edit roster, "PREFERENCE lee ann preferred") == "OK 0"
  expect listed(edit roster, "PREFERENCE kim ann excluded") == ["running", "shared"]
  expect listed(edit roster, "SCHEDULE ann @00:00 @23:00") == ["over", "lees"]

  expect send(edit roster, "CLIENT kim") == "OK"
  expect send(edit roster, "PREFERENCES kim") == "OK 1\nann excluded"
  expect send(edit roster, "ASSIGN shared ann") == "ERR excluded ann shared"

  expect send(edit roster, "PREFERENCE kim ann neutral") == "OK 0"
  expect send(edit roster, "PREFERENCES kim") == "OK 0"
  expect send(edit roster, "ASSIGN shared ann") == "OK"
}

test "calling in sick frees the jobs in that time, and keeps the interpreter off them" {
  var roster = roster_with_busy_day()
  expect listed(edit roster, "ABSENT ann @05:00 @10:00") == ["running", "lees"]
  expect send(edit roster, "INTERPRETER ann asl 0") == "OK"
  expect send(edit roster, "ASSIGN lees ann") == "ERR absent ann lees"

  expect send(edit roster, "PRESENT ann @09:00 @09:59") == "OK"
  expect send(edit roster, "ABSENCES ann")
    == "OK 2\n2040-03-01T05:00Z 2040-03-01T09:00Z\n2040-03-01T09:59Z 2040-03-01T10:00Z"
  expect send(edit roster, "ASSIGN lees ann") == "ERR absent ann lees"

  expect send(edit roster, "PRESENT ann @09:30 @12:00") == "OK"
  expect send(edit roster, "ASSIGN lees ann") == "OK"
}

test "a new absence replaces what it overlaps, and isn't joined to its neighbors" {
  var roster = roster_after([
    "INTERPRETER ann asl 15",
    "ABSENT ann @09:00 @12:00",
    "ABSENT ann @11:00 @14:00",
    "ABSENT ann @14:00 @15:00",
  ])
  expect send(edit roster, "ABSENCES ann").lines() == [
    "OK 3",
    with_dates("@09:00 @11:00"),
    with_dates("@11:00 @14:00"),
    with_dates("@14:00 @15:00"),
  ]
}

// ## Against the model

// Returns the first word of the request and the first two of the reply, or "wait" in their place
// for a clash with a job that the person has left.
fn play(edit roster: Roster, exchange: Exchange, time: Minute) -> Text {
  reply = send(edit roster, exchange.request, time)
  accepted: Text? = if reply.starts_with("ERR ") { none } else { reply }
  expect (exchange.request, accepted) == (exchange.request, exchange.reply)
  words = reply.words().list()
  is_wait = words[..] is ["ERR", "clash", who, _, other]
    and not roster.jobs.all()
      .to_list()
      .any(((name, job)) => name == other and job.team.any(member => member == who))
  "{exchange.request.cut(' ').0} {if is_wait { "wait" } else { words.first_items(2).join(" ") }}"
}

// Returns how many commands had each outcome. A run has ten hours, whatever its length.
fn compare_with_model(seed: Int, steps: Int, has_overruns: Bool = false) -> Map<Text, Int> {
  var rng = random.new(seed), model = Model(), outcomes = Map<Text, Int>()
  var requests = roster_model.first_requests()
  if has_overruns { requests.append(model.set_up_overruns(edit rng)) }
  var roster = roster_after(requests)
  for step in 1..=steps {
    time = now() + 60 * model.hours_passed()
    outcome = play(edit roster, model.command(edit rng), time)
    outcomes.increment(outcome)
    if model.has_overrun() { outcomes.increment("{outcome} in an overrun") }
    for query in model.queries(edit rng) { _ = play(edit roster, query, time) }
    if step % (steps / 10) == 0 { model.pass_an_hour() }
  }

  outcomes
}

test "just the commands that the model allows are accepted, and the listings agree with it" {
  set_time_limit(120s)
  outcomes = compare_with_model(1, 20_000)

  // The run has to reach each of the harder outcomes.
  for outcome in [
    "ABSENT OK 2",
    "PREFERENCE OK 2",
    "ASSIGN ERR absent",
    "ASSIGN ERR clash",
    "ASSIGN ERR covered",
    "ASSIGN ERR excluded",
    "ASSIGN ERR unskilled",
    "ASSIGN wait",
    "INTERPRETER ERR clash",
    "INTERPRETER ERR unskilled",
    "INTERPRETER wait",
    "RETIME OK 1",
    "RETIME OK 2",
    "RETIME ERR absent",
    "RETIME ERR clash",
    "RETIME ERR excluded",
    "RETIME ERR unskilled",
    "RETIME wait",
    "TRAVEL ERR clash",
    "TRAVEL wait",
  ] {
    expect (outcomes.get(outcome) else 0) >= 2
  }
}

test "the commands agree with the model when jobs run over into a wait" {
  set_time_limit(120s)
  runs = List.filled_by(100, seed => compare_with_model(seed, 100, has_overruns: true))
  for outcome in ["INTERPRETER OK", "RETIME OK 2", "RETIME wait", "TRAVEL OK"] {
    expect runs.count(outcomes => outcomes.has("{outcome} in an overrun")) >= 2
  }
}

test "the commands agree with the model in other runs" (seed: Int) {
  _ = compare_with_model(seed, 100)
}
