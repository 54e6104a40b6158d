// A chain of moves that covers a vacancy, and how it's applied. Nothing here trusts the search that
// proposed the chain.
import ./rejection { Rejection }
import ./roster { Roster }
import ./spans { Minute }
import ./values { list_text, Name, Revision }

// An interpreter takes a seat on one job, and gives up the jobs that are in its way.
pub data Move { interpreter: Name, takes: Name, leaves: List<Name> }

pub data Chain {
  vacancy: Name,
  moves: List<Move>,
  found_at: Revision,  // The revision of the roster that was searched.
}

pub fn Move.text(self) -> Text { "{@interpreter}:{@takes}:{list_text(@leaves)}" }

pub fn Chain.text(self) -> Text { @moves.map(move => move.text()).join(" ") }

pub fn Chain.involves(self, name: Name) -> Bool { @moves.any(move => move.interpreter == name) }

pub fn Chain.moves_of(self, name: Name) -> List<Move> {
  @moves.filter(move => move.interpreter == name)
}

// Returns the roster as it is after the whole chain. It works on a copy, so a failure leaves
// nothing behind, and a caller can look at the result without saving it.
pub fn applied(roster: Roster, chain: Chain, now: Minute) -> Roster {
  claim if succeeds and roster.is_sound(now) { result.is_sound(now) }

  check_current(roster, chain)
  check_in_time(roster, chain, now)

  // Everyone leaves before anyone arrives, so that two people can trade places.
  var after = copy roster
  for move in chain.moves {
    for job_name in move.leaves { after.unassign(job_name, move.interpreter) }
  }

  for move in chain.moves { after.assign(move.takes, move.interpreter) }

  check_refilled(roster, after, chain)
  after
}

fn check_current(roster: Roster, chain: Chain) {
  check_job_current(roster, chain.vacancy, chain.found_at)
  for move in chain.moves {
    if roster.interpreter(move.interpreter).changed_at > chain.found_at {
      fail Rejection(:stale, move.interpreter)
    }

    check_job_current(roster, move.takes, chain.found_at)
    for job_name in move.leaves { check_job_current(roster, job_name, chain.found_at) }
  }
}

fn check_job_current(roster: Roster, name: Name, found_at: Revision) {
  job = roster.jobs.get(name) else fail Rejection(:stale, name)
  if job.changed_at > found_at { fail Rejection(:stale, name) }
}

fn check_in_time(roster: Roster, chain: Chain, now: Minute) {
  if roster.job(chain.vacancy).has_ended(now) { fail Rejection(:ended, chain.vacancy) }
  for move in chain.moves {
    for name in move.leaves {
      if roster.job(name).has_begun(now) { fail Rejection(:begun, name) }
    }
  }
}

fn check_refilled(before: Roster, after: Roster, chain: Chain) {
  if not after.job(chain.vacancy).is_covered() { fail Rejection(:uncovered, chain.vacancy) }
  for move in chain.moves {
    for name in move.leaves {
      if after.job(name).team.size < before.job(name).team.size { fail Rejection(:uncovered, name) }
    }
  }
}
