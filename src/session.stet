// One coordinator's work on one vacancy. It belongs to their connection, and isn't saved.
import ./chains { Chain, jobs_left, jobs_taken, Move, puts_on, takes_off }
import ./cursor { Cursor, Offer }
import ./declines { Decline, Declines }
import ./draft { Draft }
import ./rejection { Rejection }
import ./roster { Roster }
import ./spans { Minute }
import ./values { Depth, list_text, Name }

pub type Session {
  pub readonly cursor: Cursor,
  pub readonly declined: Declines = Declines(),
  trial: Chain? = none,

  // The moves that each interpreter last agreed to. That holds in any chain that asks the same of
  // them.
  agreed: Map<Name, List<Move>> = Map(),
}
  claim @cursor.search.pool.declined.includes(@declined)
  claim if @trial is some(chain) { @cursor.search.may_offer(chain) }
  claim every method { @cursor.search.pool.now == old @cursor.search.pool.now }

  // A decline is never forgotten.
  claim every method { @declined.includes(old @declined) }

  // `agree` is the only way to record an agreement.
  claim every method except [agree] {
    every name, moves in @agreed { (old @agreed).get(name) == moves }
  }

spec fn Session.spares_decliners(self, chain: Chain) -> Bool {
  every move in chain.moves { not @declined.rules_out(move.interpreter, move.takes) }
}

// The chain that's being tried is the one that was offered with this number.
pub spec fn Session.is_trying(self, number: Int) -> Bool {
  any offer in @cursor.offers { offer.number == number and @trial == some(offer.chain) }
}

// If the previous session was for the same vacancy, whoever declined then is still ruled out.
pub fn Session.new(
  roster: Frozen<Roster>,
  vacancy: Name,
  depth: Depth,
  now: Minute,
  previous: Session?,
) -> Session {
  claim if succeeds { result.agreed.is_empty() and result.trial is none }
  claim if succeeds { result.cursor.search.pool.now == now }
  claim if succeeds and previous is some(earlier) and earlier.cursor.search.vacancy == vacancy {
    identical(result.declined, earlier.declined)
  }

  declined = match previous {
    some(earlier) if earlier.cursor.search.vacancy == vacancy => copy earlier.declined
    else => Declines()
  }

  Session { cursor: Cursor(roster, vacancy, depth, now, declined), declined }
}

pub fn Session.fetch(edit self, count: Int, work: Int) -> List<Offer> {
  claim every offer in result { @spares_decliners(offer.chain) }

  // No offer takes anyone off a job that had begun when the session did.
  claim every offer in result {
    every move in offer.chain.moves {
      every name in move.leaves {
        @cursor.search.pool.roster.starts_after(name, @cursor.search.pool.now)
      }
    }
  }

  @cursor.fetch(count, work)
}

pub fn Session.decline(edit self, decline: Decline) {
  claim @declined.has(decline)
  claim if decline.job is none { not @agreed.has(decline.interpreter) }

  if decline.job is none { @agreed.swap_remove(decline.interpreter) }
  if @declined.add(decline) { @cursor.rule_out(decline) }
  if @trial is some(chain) and not @declined.allows(chain) { @trial = none }
}

// Checks an offered chain against the roster as it is now, and makes it the one that's being tried.
// If that fails, none is, so that later requests can't act on an earlier chain by mistake.
pub fn Session.try_chain(edit self, number: Int, roster: Roster, now: Minute) {
  claim if succeeds { @is_trying(number) } else { @trial is none }

  @trial = none
  chain = @cursor.chain(number)
  _ = Draft(roster, now).followed_by(chain)
  @trial = chain
}

pub fn Session.tried_chain(self) -> Chain { @trial else fail Rejection(:no_trial) }

pub fn Session.agree(edit self, name: Name) {
  // It records only what the chain that's being tried asks of that one person.
  claim every other: Name {
    other == name or @agreed.get(other) == (old @agreed).get(other)
  }

  claim if fails { @agreed == old @agreed }
  claim if succeeds { @trial is some(tried) and @has_agreement(name, tried) }

  chain = @tried_chain()
  if not chain.involves(name) { fail Rejection(:uninvolved, name) }
  @agreed[name] = chain.moves_of(name)
}

// The chain would put them on, and take them off, just the jobs that they last agreed to.
spec fn Session.has_agreement(self, name: Name, chain: Chain) -> Bool {
  @agreed.get(name) is some(moves) and every job_name: Name {
    puts_on(chain.moves, name, job_name) == puts_on(moves, name, job_name)
      and takes_off(chain.moves, name, job_name) == takes_off(moves, name, job_name)
  }
}

fn Session.has_agreed(self, name: Name, chain: Chain) -> Bool {
  claim result == @has_agreement(name, chain)

  agreed = @agreed.get(name) else return false
  jobs_taken(agreed, name) == jobs_taken(chain.moves, name)
    and jobs_left(agreed, name) == jobs_left(chain.moves, name)
}

// Returns those who have yet to agree to the chain that's being tried.
pub fn Session.awaited(self) -> List<Name> {
  chain = @tried_chain()
  var names = List<Name>()
  for move in chain.moves {
    if not @has_agreed(move.interpreter, chain) { names.push_unique(move.interpreter) }
  }

  names
}

pub fn Session.agreed_chain(self) -> Chain {
  claim if succeeds { @trial == some(result) and @spares_decliners(result) }

  // Nobody gains or loses a job without having agreed to that.
  claim if succeeds {
    every move in result.moves {
      @agreed.get(move.interpreter) is some(moves)
        and puts_on(moves, move.interpreter, move.takes)
        and every job_name in move.leaves { takes_off(moves, move.interpreter, job_name) }
    }
  }

  // It's handed over exactly when everyone in it has agreed to all that it asks of them.
  claim succeeds
    == (@trial is some(chain)
      and every move in chain.moves { @has_agreement(move.interpreter, chain) })

  awaited = @awaited()
  if not awaited.is_empty() { fail Rejection(:waiting, list_text(awaited)) }
  @tried_chain()
}
