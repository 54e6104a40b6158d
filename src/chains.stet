// A chain of moves that covers a vacancy, and how it's applied. Nothing here trusts the search that
// proposed the chain.
import ./rejection { Rejection }
import ./roster { Roster }
import ./spans { Minute }
import ./values { list_text, Name, Revision }

// An interpreter takes a seat on one job, and gives up the jobs that are in its way.
pub data Move { interpreter: Name, takes: Name, leaves: List<Name> }

pub data Chain {
  vacancy: Name,
  moves: List<Move>,
  found_at: Revision,  // The saved roster's revision at the time of its COVER.
}

pub fn Move.text(self) -> Text { "{@interpreter}:{@takes}:{list_text(@leaves)}" }

pub fn Chain.text(self) -> Text { @moves.map(move => move.text()).join(" ") }

pub spec fn puts_on(moves: [Move], name: Name, job_name: Name) -> Bool {
  any move in moves { move.interpreter == name and move.takes == job_name }
}

pub spec fn takes_off(moves: [Move], name: Name, job_name: Name) -> Bool {
  any move in moves { move.interpreter == name and move.leaves.has(job_name) }
}

pub spec fn is_current(roster: Roster, move: Move, found_at: Revision) -> Bool {
  roster.interpreters.row(move.interpreter) is some(mover)
    and mover.changed_at <= found_at
    and roster.jobs.row(move.takes) is some(taken)
    and taken.changed_at <= found_at
    and every name in move.leaves {
      roster.jobs.row(name) is some(left) and left.changed_at <= found_at
    }
}

// Returns the roster as it is after the whole chain. It works on a copy, so a failure leaves
// nothing behind. `Draft.followed_by` calls it, after checking that the chain isn't stale.
pub fn applied(roster: Roster, chain: Chain, now: Minute) -> Roster {
  claim if succeeds and roster.is_sound(now) { result.is_sound(now) }
  claim if succeeds {
    result.has_same_facts(roster) and result.has_same_waits(roster)
  }

  claim if succeeds { result.marks_changes(roster) }
  claim if succeeds { result.sends_nobody_early(roster, now) }

  // Every job needs as many people as before and has no fewer, and the vacancy is covered.
  claim if succeeds {
    every name: Name {
      result.seats_on(name) == roster.seats_on(name)
        and result.team_size(name) >= roster.team_size(name)
    }
  }

  claim if succeeds {
    result.team_size(chain.vacancy) == result.seats_on(chain.vacancy) > 0
  }

  // The vacancy hasn't ended.
  claim if succeeds {
    roster.jobs.row(chain.vacancy) is some(vacancy) and now < vacancy.span.end
  }

  // Every move is made, and nothing else is.
  claim if succeeds {
    every name: Name, job_name: Name {
      result.is_on(name, job_name)
        == (puts_on(chain.moves, name, job_name)
          or (roster.is_on(name, job_name) and not takes_off(chain.moves, name, job_name)))
    }
  }

  // Nobody is taken off a job that has begun.
  claim if succeeds {
    every name: Name, job_name: Name {
      if roster.is_on(name, job_name) and not roster.starts_after(job_name, now) {
        result.is_on(name, job_name)
      }
    }
  }

  check_in_time(roster, chain, now)

  // Everyone leaves before anyone arrives, so that two people can trade places.
  var after = copy roster
  leave_jobs(edit after, chain.moves, now)
  take_jobs(edit after, chain.moves, now)

  check_refilled(roster, after, chain)
  after
}

fn leave_jobs(edit roster: Roster, moves: [Move], now: Minute) {
  proved require every move in moves {
    every name in move.leaves { roster.starts_after(name, now) }
  }

  claim if succeeds { roster.has_same_waits(old roster) }
  claim if succeeds { roster.has_same_facts(old roster) }
  claim if succeeds { roster.marks_changes(old roster) }
  claim if succeeds and (old roster).is_sound(now) { roster.is_sound(now) }

  claim if succeeds {
    every job: Name { roster.seats_on(job) == (old roster).seats_on(job) }
  }

  claim if succeeds {
    every job: Name {
      roster.team_size(job) == (old roster).team_size(job)
        or any move in moves { move.leaves.has(job) }
    }
  }

  claim if succeeds {
    every name: Name, job: Name {
      roster.is_on(name, job) == ((old roster).is_on(name, job) and not takes_off(moves, name, job))
    }
  }

  for move in moves { roster.release(move.interpreter, move.leaves, now) }
}

fn take_jobs(edit roster: Roster, moves: [Move], now: Minute) {
  claim if succeeds {
    roster.has_same_facts(old roster) and roster.has_same_waits(old roster)
  }

  claim if succeeds { roster.marks_changes(old roster) }
  claim if succeeds and (old roster).is_sound(now) { roster.is_sound(now) }
  claim if succeeds { roster.sends_nobody_early(old roster, now) }

  claim if succeeds {
    every job: Name {
      roster.seats_on(job) == (old roster).seats_on(job)
        and roster.team_size(job) >= (old roster).team_size(job)
    }
  }

  claim if succeeds {
    every name: Name, job: Name {
      roster.is_on(name, job) == ((old roster).is_on(name, job) or puts_on(moves, name, job))
    }
  }

  for move in moves { roster.assign(move.takes, move.interpreter, now) }
}

pub fn check_current(roster: Roster, chain: Chain) {
  claim if succeeds {
    roster.jobs.row(chain.vacancy) is some(vacancy) and vacancy.changed_at <= chain.found_at
  }

  claim if succeeds {
    every move in chain.moves { is_current(roster, move, chain.found_at) }
  }

  check_job_current(roster, chain.vacancy, chain.found_at)
  for move in chain.moves {
    if roster.interpreter(move.interpreter).changed_at > chain.found_at {
      fail Rejection(:stale, move.interpreter)
    }

    check_job_current(roster, move.takes, chain.found_at)
    for job_name in move.leaves { check_job_current(roster, job_name, chain.found_at) }
  }
}

fn check_job_current(roster: Roster, name: Name, found_at: Revision) {
  job = roster.jobs.get(name) else fail Rejection(:stale, name)
  if job.changed_at > found_at { fail Rejection(:stale, name) }
}

fn check_in_time(roster: Roster, chain: Chain, now: Minute) {
  claim if succeeds {
    every move in chain.moves {
      every name in move.leaves { roster.starts_after(name, now) }
    }
  }

  if roster.job(chain.vacancy).has_ended(now) { fail Rejection(:ended, chain.vacancy) }
  for move in chain.moves {
    for name in move.leaves {
      if roster.job(name).has_begun(now) { fail Rejection(:begun, name) }
    }
  }
}

fn check_refilled(before: Roster, after: Roster, chain: Chain) {
  claim if succeeds {
    after.team_size(chain.vacancy) == after.seats_on(chain.vacancy) > 0
  }

  claim if succeeds {
    every move in chain.moves {
      every name in move.leaves { after.team_size(name) >= before.team_size(name) }
    }
  }

  if not after.job(chain.vacancy).is_covered() { fail Rejection(:uncovered, chain.vacancy) }
  for move in chain.moves {
    for name in move.leaves {
      if after.job(name).team.size < before.job(name).team.size { fail Rejection(:uncovered, name) }
    }
  }
}
