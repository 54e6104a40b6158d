// The roster as it would be after some chains, each made in turn. It's a private copy, so a caller
// can look at it or search it without saving it.
import ./chains { Chain, is_current, Move, puts_on, takes_off }
import ./roster { Roster }
import ./spans { Minute }
import ./values { Name }

pub type Draft {
  pub readonly saved: Roster,
  pub readonly now: Minute,
  pub readonly chains: List<Chain> = [],
  pub readonly roster: Roster,
}
  claim if @saved.is_sound(@now) { @roster.is_sound(@now) }
  claim @roster.has_same_facts(@saved) and @roster.has_same_waits(@saved)
  claim @roster.marks_changes(@saved)
  claim @roster.sends_nobody_early(@saved, @now)

  // Every job needs as many people as before and has no fewer, and each vacancy is covered.
  claim every name: Name {
    @roster.seats_on(name) == @saved.seats_on(name)
      and @roster.team_size(name) >= @saved.team_size(name)
  }
  claim every chain in @chains {
    @roster.team_size(chain.vacancy) == @roster.seats_on(chain.vacancy) > 0
  }

  // No vacancy has ended, and nothing that a chain affects has changed since that chain was found.
  claim every chain in @chains {
    @saved.jobs.row(chain.vacancy) is some(vacancy)
      and @now < vacancy.span.end
      and vacancy.changed_at <= chain.found_at
  }
  claim every chain in @chains {
    every move in chain.moves { is_current(@saved, move, chain.found_at) }
  }

  // Every move is made, in order, and nothing else is.
  claim every name: Name, job_name: Name {
    @roster.is_on(name, job_name) == ends_up_on(@saved, @chains, name, job_name)
  }

  claim every name: Name, job_name: Name {
    if @roster.is_on(name, job_name) and not @saved.is_on(name, job_name) {
      any chain in @chains { puts_on(chain.moves, name, job_name) }
    }
  }
  claim every name: Name, job_name: Name {
    if @saved.is_on(name, job_name) and not @roster.is_on(name, job_name) {
      any chain in @chains { takes_off(chain.moves, name, job_name) }
    }
  }

  // Nobody is taken off a job that has begun.
  claim every name: Name, job_name: Name {
    if @saved.is_on(name, job_name) and not @saved.starts_after(job_name, @now) {
      @roster.is_on(name, job_name)
    }
  }

spec fn ends_up_on(saved: Roster, made: [Chain], name: Name, job_name: Name) -> Bool {
  last = made.last() else return saved.is_on(name, job_name)
  puts_on(last.moves, name, job_name)
    or (ends_up_on(saved, made[..made.size - 1], name, job_name)
      and not takes_off(last.moves, name, job_name))
}

pub fn Draft.new(saved: Roster, now: Minute) -> Draft {
  Draft { saved: copy saved, now, roster: copy saved }
}

// The chain is stale only if the saved roster has changed, so the earlier chains can't make it so.
pub fn Draft.followed_by(self, chain: Chain) -> Draft {
  claim if succeeds {
    result.chains == @chains + [chain] and identical(result.saved, @saved) and result.now == @now
  }

  chains.check_current(@saved, chain)
  Draft {
    saved: copy @saved,
    now: @now,
    chains: (copy @chains) + [chain],
    roster: chains.applied(@roster, chain, @now),
  }
}

pub fn Draft.moves(self) -> List<Move> {
  // They account for every difference from the saved roster.
  claim every name: Name, job_name: Name {
    if @roster.is_on(name, job_name) and not @saved.is_on(name, job_name) {
      puts_on(result, name, job_name)
    }
  }

  claim every name: Name, job_name: Name {
    if @saved.is_on(name, job_name) and not @roster.is_on(name, job_name) {
      takes_off(result, name, job_name)
    }
  }

  @chains.flat_map(chain => chain.moves)
}
