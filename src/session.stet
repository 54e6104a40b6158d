// One coordinator's work on one vacancy. It belongs to their connection, and isn't saved.
import ./calls { Call, calls_for }
import ./chains { Chain }
import ./cursor { Cursor, Offer }
import ./declines { Decline, Declines }
import ./draft { Draft }
import ./rejection { Rejection }
import ./roster { Roster }
import ./spans { Minute }
import ./values { Depth, list_text, Name }

// The chain that's being tried, and the calls that it needed when TRY checked it.
data Trial { chain: Chain, calls: List<Call> }

pub type Session {
  pub readonly cursor: Cursor,
  pub readonly declined: Declines = Declines(),
  trial: Trial? = none,

  // What each interpreter last agreed to. That counts whenever they'd be asked just the same.
  agreed: Map<Name, Call> = Map(),
}
  claim @cursor.search.pool.declined.includes(@declined)
  claim if @trial is some(trial) { @cursor.search.may_offer(trial.chain) }
  claim every method { @cursor.search.pool.now == old @cursor.search.pool.now }

  // A decline is never forgotten.
  claim every method { @declined.includes(old @declined) }

  // `agree` is the only way to record an agreement.
  claim every method except [agree] {
    every name, call in @agreed { (old @agreed).get(name) == call }
  }

spec fn Session.spares_decliners(self, chain: Chain) -> Bool {
  every move in chain.moves { not @declined.rules_out(move.interpreter, move.takes) }
}

// The chain that's being tried is the one that was offered with this number.
pub spec fn Session.is_trying(self, number: Int) -> Bool {
  any offer in @cursor.offers {
    offer.number == number and @trial?.chain == some(offer.chain)
  }
}

// If the previous session was for the same vacancy, whoever declined then is still ruled out.
pub fn Session.new(
  roster: Frozen<Roster>,
  vacancy: Name,
  depth: Depth,
  now: Minute,
  previous: Session?,
) -> Session {
  claim if succeeds { result.agreed.is_empty() and result.trial is none }
  claim if succeeds { result.cursor.search.pool.now == now }
  claim if succeeds and previous is some(earlier) and earlier.cursor.search.vacancy == vacancy {
    identical(result.declined, earlier.declined)
  }

  declined = match previous {
    some(earlier) if earlier.cursor.search.vacancy == vacancy => copy earlier.declined
    else => Declines()
  }

  Session { cursor: Cursor(roster, vacancy, depth, now, declined), declined }
}

pub fn Session.fetch(edit self, count: Int, work: Int) -> List<Offer> {
  claim every offer in result { @spares_decliners(offer.chain) }

  // No offer takes anyone off a job that had begun when the session did.
  claim every offer in result {
    every move in offer.chain.moves {
      every name in move.leaves {
        @cursor.search.pool.roster.starts_after(name, @cursor.search.pool.now)
      }
    }
  }

  @cursor.fetch(count, work)
}

pub fn Session.decline(edit self, decline: Decline) {
  claim @declined.has(decline)
  claim if decline.job is none { not @agreed.has(decline.interpreter) }

  if decline.job is none { @agreed.swap_remove(decline.interpreter) }
  if @declined.add(decline) { @cursor.rule_out(decline) }
  if @trial is some(trial) and not @declined.allows(trial.chain) { @trial = none }
}

// Checks an offered chain against the roster as it is now, and makes it the one that's being tried.
// If that fails, none is, so that later requests can't act on an earlier chain by mistake.
pub fn Session.try_chain(edit self, number: Int, roster: Roster, now: Minute) {
  claim if succeeds { @is_trying(number) } else { @trial is none }

  @trial = none
  chain = @cursor.chain(number)
  @trial = Trial { chain, calls: calls_for(Draft(roster, now).followed_by(chain)) }
}

fn Session.open_trial(self) -> read Trial { @trial else fail Rejection(:no_trial) }

// Returns the roster as a COMMIT would leave it, agreements aside.
pub fn Session.draft(self, roster: Roster, now: Minute) -> Draft {
  Draft(roster, now).followed_by(@open_trial().chain)
}

// ## Agreements

pub fn Session.calls(self) -> List<Call> { @open_trial().calls }

// Records that the interpreter agrees to their own call among these.
pub fn Session.agree(edit self, name: Name, calls: [Call]) {
  claim every other: Name {
    other == name or @agreed.get(other) == (old @agreed).get(other)
  }

  claim if fails { @agreed == old @agreed }
  claim if succeeds {
    any call in calls { call.interpreter == name and @agreed.get(name) == call }
  }

  call = calls.first_where(call => call.interpreter == name) else fail Rejection(:uninvolved, name)
  @agreed[name] = call
}

pub fn Session.has_agreed(self, call: Call) -> Bool { @agreed.get(call.interpreter) == call }

// Returns those who have yet to agree to their call.
pub fn Session.awaited(self, calls: [Call]) -> List<Name> {
  calls.filter(call => not @has_agreed(call)).map(call => call.interpreter)
}

pub fn Session.check_agreed(self, calls: [Call]) {
  claim succeeds == every call in calls { @agreed.get(call.interpreter) == call }

  awaited = @awaited(calls)
  if not awaited.is_empty() { fail Rejection(:waiting, list_text(awaited)) }
}

// Returns what a COMMIT saves. The calls are worked out again, from the very roster that it
// changes.
pub fn Session.agreed_draft(self, roster: Roster, now: Minute) -> Draft {
  draft = @draft(roster, now)
  @check_agreed(calls_for(draft))
  draft
}
