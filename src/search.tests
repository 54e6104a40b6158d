// Days on which a search could try a great many chains that lead nowhere.
import random
import ./cursor { Cursor }
import ./draft { Draft }
import ./helpers { now, roster_after }
import ./wording { span_words }

// The built server does this much in well under a second.
const quick = 5_000_000

// Returns up to `count` chains. The search has to find that many or end, and do so quickly.
fn quick_chains(requests: [Text], vacancy: Name, depth: Depth, count: Int) -> List<Text> {
  setup: List<Text> = ["CLIENT kim", "TRAVEL court clinic 30"]
  roster = roster_after(setup + requests)
  var cursor = Cursor(Draft(roster, now()), vacancy, depth)
  offers = cursor.fetch(count, quick)
  expect offers.size == count or cursor.search.is_finished()
  offers.map(offer => offer.chain.text())
}

fn booking(job: Str, terms: Str, person: Str) -> List<Text> {
  ["JOB {job} kim {terms}", "ASSIGN {job} {person}"]
}

// Names decide the order in which people are tried, so each begins with any letter.
fn draw_name(edit rng: random.Rng, ending: Str) -> Text {
  "{Char(u8('a' + rng.below(26)))}.{ending}"
}

// ## Everyone is booked next to the vacancy

fn crowd_at_clinic(people: Int, times: Str) -> List<Text> {
  var requests: List<Text> = ["JOB v kim court @09:00 @10:00 asl"]
  for i in 0..people {
    requests.push("INTERPRETER p{i} asl 15")
    requests.append(booking("j{i}", "clinic {times} asl", "p{i}"))
  }

  requests
}

test "a search ends quickly when everyone is booked just after the vacancy, or just before it" {
  set_time_limit(120s)
  requests = crowd_at_clinic(each(10, 100), each("@10:00 @11:00", "@08:00 @09:00"))
  expect quick_chains(requests, "v", 16, 1) == []
}

test "those people don't hide a long chain of specialists" {
  set_time_limit(120s)
  var requests = crowd_at_clinic(30, "@10:00 @11:00")
  requests.push("INTERPRETER r0 asl,k1 15")
  for i in 1..=6 {
    requests.push("INTERPRETER r{i} k{i},k{i + 1} 15")
    requests.append(booking("s{i}", "clinic @10:00 @11:00 k{i}", "r{i - 1}"))
  }

  expect quick_chains(requests, "v", 7, 2)
    == ["r0:v:s1 r1:s1:s2 r2:s2:s3 r3:s3:s4 r4:s4:s5 r5:s5:s6 r6:s6:-"]
}

// Draws a job on one side of the vacancy, too close to it for anyone who needs 10 minutes of rest.
// All those on one side overlap.
fn draw_neighbor(edit rng: random.Rng, place: Str, vacancy: (Int, Int), is_after: Bool) -> Text {
  (gap, minutes) = (rng.below(if place == "court" { 10 } else { 40 }), 45 + rng.below(16))
  start = if is_after { vacancy.1 + gap } else { vacancy.0 - gap - minutes }
  "{place} {span_words(start, start + minutes)}"
}

test "a search is quick whenever everyone who could help is booked too close to the vacancy" {
  set_time_limit(120s)
  var rng = random.new(each(0..100))
  (start, is_long, is_after) = (8 * 60 + rng.below(600), rng.below(2) == 0, rng.below(2) == 0)
  vacancy = (start, start + 30 + rng.below(31) + if is_long { 90 } else { 0 })
  var requests: List<Text> = ["JOB v kim court {span_words(vacancy.0, vacancy.1)} asl"]

  // Some of the crowd are booked on both sides. A bystander needs no rest, but lacks the skill.
  requests.push("INTERPRETER bystander bsl 0")
  for i in 0..10 + rng.below(30) {
    (name, place) = (draw_name(edit rng, "{i}"), if rng.below(2) == 0 { "court" } else { "clinic" })
    requests.push("INTERPRETER {name} asl {10 + rng.below(21)}")
    for side in [is_after, not is_after].first_items(1 + rng.below(2)) {
      terms = draw_neighbor(edit rng, place, vacancy, side)
      requests.append(booking("{name}.{side}", "{terms} asl", name))
    }
  }

  // One of a pair's seats is easy to fill.
  var moves = List<Text>()
  if is_long {
    requests.push("INTERPRETER spare asl 15")
    moves.push("spare:v:-")
  }

  // The only way to fill the last seat is by these specialists, if there are any.
  specialists = rng.below(8)
  for i in 0..specialists {
    (name, takes) = (draw_name(edit rng, "r{i}"), if i == 0 { "v" } else { "s{i}" })
    requests.push("INTERPRETER {name} {if i == 0 { "asl" } else { "k{i}" }},k{i + 1} 15")
    if i + 1 < specialists {
      terms = draw_neighbor(edit rng, "clinic", vacancy, is_after)
      requests.append(booking("s{i + 1}", "{terms} k{i + 1}", name))
    }

    moves.push("{name}:{takes}:{if i + 1 < specialists { "s{i + 1}" } else { "-" }}")
  }

  offered = quick_chains(requests, "v", 16, 1)
  expect offered.flat_map(chain => chain.words().map(move => "{move}")).sorted()
    == if specialists == 0 { [] } else { moves.sorted() }
}

// ## A long job, and someone who can't leave their day for it

const day_times = [
  "@09:00 @10:00",
  "@10:15 @11:15",
  "@11:30 @12:30",
  "@12:45 @13:45",
  "@14:00 @15:00",
  "@15:15 @16:15",
]

test "a long job's chain comes quickly, whichever of Ann's jobs nobody else can work" {
  set_time_limit(120s)
  tactile_job = each(0..6)
  var requests: List<Text> = [
    "INTERPRETER ann asl,legal,tactile 15",
    "INTERPRETER bea asl,legal 15",
    "INTERPRETER cy asl,legal 15",
  ]
  for i in 0..100 { requests.push("INTERPRETER p{i} asl 15") }
  requests.append(booking("trial", "court @09:00 @17:00 legal", "cy"))
  for i, times in day_times {
    skill = if i == tactile_job { "tactile" } else { "asl" }
    requests.append(booking("ann{i + 1}", "court {times} {skill}", "ann"))
    requests.append(booking("bea{i + 1}", "court {times} asl", "bea"))
  }

  by_p0 = "p0:bea1:- p0:bea2:- p0:bea3:- p0:bea4:- p0:bea5:- p0:bea6:-"
  expect quick_chains(requests, "trial", 7, 1)
    == ["bea:trial:bea1,bea2,bea3,bea4,bea5,bea6 {by_p0}"]
}

// Returns the terms of a day's jobs, which last half an hour and fall within the vacancy.
fn draw_day(edit rng: random.Rng, start: Int, jobs: Int) -> List<Text> {
  List.filled_by(jobs, i => {
    begins = start + 60 * i + rng.below(10)
    "court {span_words(begins, begins + 30)}"
  })
}

// Returns the requests for someone who could take the vacancy, if only their jobs could be covered.
fn draw_stuck_person(edit rng: random.Rng, name: Str, start: Int) -> List<Text> {
  (day, rare) = (draw_day(edit rng, start, 3 + rng.below(6)), "rare.{name}")
  (hard, other) = (rng.below(day.size - 1), draw_name(edit rng, "{name}.other"))
  var requests: List<Text> = ["INTERPRETER {name} legal,{rare} 15"]
  var rare_jobs: List<Int> = [hard + 1]
  match rng.below(5) {
    0 => {}  // Nobody else has the skill.
    1 => requests.extend(["INTERPRETER {other} {rare} 15", "ABSENT {other} @00:00 @23:59"])
    2 => {
      // Someone has, but is stuck in turn.
      requests.push("INTERPRETER {other} {rare},rare.{other} 15")
      requests.append(booking(other, "{day[hard + 1]} rare.{other}", other))
    }
    3 => {
      // Someone has, and could work either of two such jobs, but needs too much rest for both.
      requests.push("INTERPRETER {other} {rare} 60")
      rare_jobs.push(hard)
    }
    else => for i in 0..12 {
      // Many have, and they're all booked then.
      requests.push("INTERPRETER {other}{i} {rare} 15")
      requests.append(booking("{other}{i}", "{day[hard + 1]} {rare}", "{other}{i}"))
    }
  }

  for i, terms in day {
    requests.append(
      booking("{name}.{i}", "{terms} {if rare_jobs.has(i) { rare } else { "-" }}", name)
    )
  }

  requests
}

test "a search for a long job is quick whenever some candidates have a job that they can't leave" {
  set_time_limit(120s)
  var rng = random.new(each(0..100))
  start = 7 * 60 + rng.below(360)
  var requests: List<Text> = ["INTERPRETER partner legal 15"]
  requests.append(booking("v", "court {span_words(start, start + 600)} legal", "partner"))
  free = List.filled_by(20 + rng.below(40), i => draw_name(edit rng, "p{i}")).sorted()
  for name in free { requests.push("INTERPRETER {name} asl 15") }
  for i in 0..1 + rng.below(3) {
    requests.append(draw_stuck_person(edit rng, draw_name(edit rng, "stuck{i}"), start))
  }

  // On most days, there's someone whose jobs any free person could take.
  var expected = List<Text>()
  if rng.below(4) > 0 {
    (name, day) = (draw_name(edit rng, "able"), draw_day(edit rng, start, 1 + rng.below(10)))
    requests.push("INTERPRETER {name} asl,legal 15")
    jobs = List.filled_by(day.size, i => "job{i}")
    for i, job in jobs { requests.append(booking(job, "{day[i]} asl", name)) }
    expected.push("{name}:v:{jobs.join(",")} {jobs.map(job => "{free[0]}:{job}:-").join(" ")}")
  }

  expect quick_chains(requests, "v", 16, 1) == expected
}
