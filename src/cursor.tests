import ./helpers { at, ladder_roster, name_of, now, roster_after, roster_of, send }
import ./chain_model { Placement, World }
import ./roster { Roster }
import ./spans { Minute }

const plenty = 1_000_000

fn chains_for(roster: Roster, vacancy: Name, depth: Depth, time: Minute = now()) -> List<Text> {
  var cursor = Cursor(Draft(roster, time), vacancy, depth)
  offers = cursor.fetch(plenty, plenty)
  expect cursor.search.is_finished()
  for offer in offers { _ = Draft(roster, time).followed_by(offer.chain) }
  offers.map(offer => offer.chain.text())
}

test "chains come shortest first, up to the depth" {
  var roster = ladder_roster()
  expect chains_for(roster, "trial", 2) == []
  expect send(edit roster, "INTERPRETER zoe legal,medical 0") == "OK"
  expect chains_for(roster, "trial", 2) == ["zoe:trial:-", "ann:trial:exam zoe:exam:-"]
  expect chains_for(roster, "trial", 3)[2..] == [
    "ann:trial:exam bob:exam:talk cy:talk:-",
    "ann:trial:exam bob:exam:talk di:talk:-",
    "ann:trial:exam bob:exam:talk zoe:talk:-",
  ]
}

test "a preferred interpreter is offered first, and an excluded one never" {
  var roster = ladder_roster()
  expect send(edit roster, "PREFERENCE kim di preferred") == "OK 0"
  expect chains_for(roster, "trial", 3)
    == ["ann:trial:exam bob:exam:talk di:talk:-", "ann:trial:exam bob:exam:talk cy:talk:-"]
  expect send(edit roster, "PREFERENCE kim di excluded") == "OK 0"
  expect chains_for(roster, "trial", 3) == ["ann:trial:exam bob:exam:talk cy:talk:-"]
}

test "a seat goes first to whoever more of its clients prefer, unless that makes the chain longer" {
  roster = roster_after([
    "INTERPRETER ann - 0",
    "INTERPRETER bob - 0",
    "INTERPRETER cy - 0",
    "INTERPRETER di - 0",
    "INTERPRETER eve - 0",
    "CLIENT kim",
    "CLIENT lee",
    "CLIENT max",
    "JOB talk kim,lee hall @09:00 @10:00 -",
    "JOB exam max clinic @09:00 @10:00 -",
    "ASSIGN exam ann",
    "PREFERENCE kim ann preferred",
    "PREFERENCE lee ann preferred",
    "PREFERENCE max bob preferred",
    "PREFERENCE lee cy preferred",
    "PREFERENCE kim di preferred",
    "PREFERENCE kim eve preferred",
    "PREFERENCE lee eve preferred",
  ])
  expect chains_for(roster, "talk", 2) == [
    "eve:talk:-",
    "cy:talk:-",
    "di:talk:-",
    "bob:talk:-",
    "ann:talk:exam bob:exam:-",
    "ann:talk:exam cy:exam:-",
    "ann:talk:exam di:exam:-",
    "ann:talk:exam eve:exam:-",
  ]
}

test "once a job has begun, only someone who is free is offered it" {
  var roster = ladder_roster()
  expect send(edit roster, "INTERPRETER zoe legal,medical 0") == "OK"
  expect chains_for(roster, "trial", 3, at("09:00")) == ["zoe:trial:-"]
  expect chains_for(roster, "trial", 3, at("10:00")) fails Rejection { reason: :ended, .. }
}

test "someone who has just left a job is offered that one again" {
  roster = roster_after([
    "INTERPRETER ann - 15",
    "JOB hearing - court @05:30 @06:30 -",
    "JOB plea - court @05:30 @06:30 -",
    "ASSIGN hearing ann",
    "UNASSIGN hearing ann",
  ])
  expect chains_for(roster, "hearing", 3) == ["ann:hearing:-"]
  expect chains_for(roster, "plea", 3) == []
}

test "a pair is offered once, and may be a team that another pair replaces" {
  roster = roster_after([
    "INTERPRETER ann legal 0",
    "INTERPRETER bob legal 0",
    "INTERPRETER cy - 0",
    "INTERPRETER di - 0",
    "JOB trial - court @09:00 @12:00 legal",
    "JOB talk - hall @09:00 @12:00 -",
    "ASSIGN talk ann",
    "ASSIGN talk bob",
  ])
  expect chains_for(roster, "trial", 8) == ["ann:trial:talk bob:trial:talk cy:talk:- di:talk:-"]
}

test "one move may give up two jobs, and one person may take both" {
  roster = roster_after([
    "INTERPRETER ann legal 0",
    "INTERPRETER bob - 0",
    "JOB trial - hall @09:00 @10:00 legal",
    "JOB first - hall @09:00 @09:30 -",
    "JOB second - hall @09:30 @10:00 -",
    "ASSIGN first ann",
    "ASSIGN second ann",
  ])
  expect chains_for(roster, "trial", 8) == ["ann:trial:first,second bob:first:- bob:second:-"]
}

test "one move may give up as many jobs as the deepest chain can fill" {
  given_up = each(15, 16)
  var lines: List<Text> = [
    "INTERPRETER ann legal 0",
    "INTERPRETER bob - 0",
    "JOB trial - hall @09:00 @10:00 legal",
  ]
  for i in 10..10 + given_up {
    lines.extend(["JOB j{i} - hall @09:{i} @09:{i + 1} -", "ASSIGN j{i} ann"])
  }

  offered = chains_for(roster_after(lines), "trial", 16)
  expect offered.map(chain => chain.words().count()) == if given_up == 15 { [16] } else { [] }
}

test "two people can trade jobs to make room, with nobody else called in" {
  roster = roster_after([
    "INTERPRETER ann legal 0",
    "INTERPRETER bob - 0",
    "JOB trial - hall @10:00 @11:00 legal",
    "JOB early - hall @09:00 @10:00 -",
    "JOB late - hall @09:30 @10:30 -",
    "ASSIGN late ann",
    "ASSIGN early bob",
  ])
  expect chains_for(roster, "trial", 8) == ["ann:trial:late bob:late:early ann:early:-"]
}

// Everyone but `free` of the 60 has a job from 09:00, and any of them could do any job.
fn crowded_roster(free: Int) -> Roster {
  var lines: List<Text> = ["JOB short - hall @09:00 @10:00 -", "JOB long - hall @08:00 @10:00 -"]
  for i in 0..60 {
    lines.push("INTERPRETER p{i} - 0")
    if i >= free {
      lines.extend(["JOB j{i} - hall @09:00 @10:00 -", "ASSIGN j{i} p{i}"])
    }
  }

  roster_after(lines)
}

test "when too few people are free, even the deepest search ends at once" {
  expect chains_for(crowded_roster(0), "short", 16) == []
  expect chains_for(crowded_roster(1), "long", 16) == []

  var cursor = Cursor(Draft(crowded_roster(1), now()), "short", 16)
  expect cursor.fetch(100, plenty).size == 100
  cursor.rule_out(Decline { interpreter: "p0" })
  expect cursor.fetch(100, plenty).is_empty() and cursor.search.is_finished()
}

test "a pair's search ends at once when both seats would need the same person to move" {
  var lines: List<Text> = [
    "INTERPRETER ann asl,legal 0",
    "INTERPRETER bob legal 0",
    "INTERPRETER cy legal 0",
    "JOB long - hall @08:00 @10:00 asl",
    "JOB plea - hall @09:00 @10:00 legal",
    "ASSIGN plea ann",
  ]
  for i in 0..30 {
    lines.push("INTERPRETER p{i} asl 0")
    lines.extend(["JOB j{i} - hall @09:00 @10:00 asl", "ASSIGN j{i} p{i}"])
  }

  expect chains_for(roster_after(lines), "long", 16) == []
}

test "the deepest search also ends at once when the only free person has declined every job" {
  var cursor = Cursor(Draft(crowded_roster(1), now()), "short", 16)
  for job in ["short", "long"] + List.filled_by(59, i => "j{i + 1}") {
    cursor.rule_out(Decline { interpreter: "p0", job: Name.of(job) else panic("it's a name") })
  }

  expect cursor.fetch(100, plenty).is_empty() and cursor.search.is_finished()
}

test "the deepest search also ends at once when the only free person has a wait" {
  var roster = crowded_roster(1)
  for request in ["JOB far - island @05:30 @06:30 -", "ASSIGN far p0", "CANCEL far"] {
    expect send(edit roster, request).starts_with("OK")
  }

  expect chains_for(roster, "short", 16) == []
}

test "a fetch stops when its work is used up, and the next goes on from there" {
  var cursor = Cursor(Draft(crowded_roster(1), now()), "short", 2)
  first = cursor.fetch(100, 10_000)
  expect 0 < first.size < 60 and cursor.can_go_on()
  expect first.size + cursor.fetch(100, plenty).size == 60
}

test "a cursor stops at 10,000 offers, and a decline makes room for more" {
  set_time_limit(120s)
  var cursor = Cursor(Draft(crowded_roster(1), now()), "short", 4)
  expect cursor.fetch(plenty, 1_000 * plenty).size == 10_000
  expect cursor.is_full() and not cursor.search.is_finished()
  cursor.rule_out(Decline { interpreter: "p1" })
  expect cursor.fetch(1, 1_000 * plenty).map(offer => offer.number) == [10_001]
}

// ## Against the model

fn number(name: Name) -> Int { name.to_int() else panic("the model's names are numbers") }

fn placements(offer: Offer) -> List<Placement> {
  offer.chain.moves.map(move => (number(move.interpreter), number(move.takes))).sorted()
}

// Fetches with so little work at a time that the search is resumed after every candidate.
fn fetch_all(edit cursor: Cursor) -> List<Offer> {
  var offers = List<Offer>()
  while cursor.can_go_on() { offers.append(cursor.fetch(2, 1)) }
  offers
}

// Returns the chains that were offered.
fn compare_with_model(seed: Int, depth: Depth) -> List<Chain> {
  world = World(seed)
  roster = roster_of(world)
  var cursor = Cursor(Draft(roster, now()), "0", depth)
  offers = fetch_all(edit cursor)

  solutions = world.solutions(depth)
  expect offers.map(placements).sorted() == solutions
  expect offers.map(offer => offer.chain.text()) == world.offers(solutions)
  expect offers.map(offer => offer.chain.moves.size).is_sorted()
  for offer in offers { _ = Draft(roster, now()).followed_by(offer.chain) }
  offers.map(offer => offer.chain)
}

test "the cursor offers just the model's chains, once each, by length and then preference" {
  set_time_limit(120s)
  var offered = List<Chain>()
  for seed in 0..1_000 { offered.append(compare_with_model(seed, 5)) }

  // The worlds have to be crowded enough to call for the harder kinds of chain.
  expect offered.count(chain => chain.moves.size == 5) >= 20
  expect offered.count(chain => chain.moves.any(move => move.leaves.size > 1)) >= 20
  expect offered.count(has_trade) >= 20
}

// Whether someone gives up a job, and later in the chain takes another.
fn has_trade(chain: Chain) -> Bool {
  for i, move in chain.moves {
    is_back = chain.moves[i + 1..].any(later => later.interpreter == move.interpreter)
    if is_back and not move.leaves.is_empty() { return true }
  }

  false
}

test "it agrees with the model in other worlds and at other depths" (seed: Int, depth: u8) {
  _ = compare_with_model(seed, 1 + Int(depth) % 4)
}

test "after a decline, the cursor offers just the remaining chains that have no declined move" {
  set_time_limit(120s)
  is_for_one_job = each(false, true)
  for seed in 0..500 {
    (world, decliner) = (World(seed), seed % 4)
    var cursor = Cursor(Draft(roster_of(world), now()), "0", 4)
    earlier = cursor.fetch(1 + seed % 3, plenty)
    solutions = world.solutions(4)

    // It's a job that some chain would give them, if there's any.
    theirs = solutions.flat_map(set => set.filter(((who, _)) => who == decliner))
    job = if theirs.is_empty() { 0 } else { theirs[seed / 4 % theirs.size].1 }
    cursor.rule_out(Decline {
      interpreter: name_of(decliner),
      job: if is_for_one_job { name_of(job) } else { none },
    })

    later = fetch_all(edit cursor)

    expect (earlier + later).map(offer => offer.chain.moves.size).is_sorted()
    expect (earlier + later).map(offer => offer.number)
      == List.filled_by(earlier.size + later.size, i => i + 1)
    remaining = solutions.filter(set => {
      set.all(((who, its)) => who != decliner or (is_for_one_job and its != job))
    })

    expect cursor.offers.map(placements).sorted() == remaining
    expect cursor.offers.map(offer => offer.chain.text()) == world.offers(remaining)
  }
}
