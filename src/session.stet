// One coordinator's work on a vacancy, or on a plan for several. It belongs to their connection,
// and isn't saved.
import ./calls { Call, calls_for, equal_calls_describe_the_same }
import ./chains { Chain }
import ./cursor { Cursor, Offer }
import ./declines { Decline, Declines }
import ./draft { Draft }
import ./plan { Plan }
import ./rejection { Rejection }
import ./roster { Roster }
import ./spans { Minute }
import ./values { Depth, list_text, Name }

// The chain that's being tried, and the calls that it and the plan needed when TRY checked it.
data Trial { chain: Chain, calls: List<Call> }

pub type Session {
  pub readonly cursor: Cursor?,  // There's none from a KEEP or a DROP until the next COVER.
  pub readonly declined: Declines = Declines(),
  pub readonly plan: Plan = Plan(),
  trial: Trial? = none,

  // What each interpreter last agreed to. That counts whenever they'd be asked just the same.
  agreed: Map<Name, Call> = Map(),
}
  claim if @cursor is some(cursor) { cursor.search.pool.declined.includes(@declined) }
  claim if @trial is some(trial) {
    @cursor is some(cursor) and cursor.search.may_offer(trial.chain)
  }
  claim every method {
    if @cursor is some(cursor) { (old @cursor)?.search.pool.now == cursor.search.pool.now }
  }

  // A trial's calls were worked out for one plan, so neither changes while it lasts.
  claim every method except [try_chain] {
    @trial is none or (@trial == old @trial and @plan == old @plan)
  }

  // A decline is never forgotten.
  claim every method { @declined.includes(old @declined) }

  // `agree` is the only way to record an agreement.
  claim every method except [agree] {
    every name, call in @agreed { (old @agreed).get(name) == call }
  }

spec fn Session.spares_decliners(self, chain: Chain) -> Bool {
  every move in chain.moves { not @declined.rules_out(move.interpreter, move.takes) }
}

pub spec fn Session.has_trial(self) -> Bool { @trial is not none }

pub spec fn Session.without_trial(self) -> Session { Session { ..self, trial: none } }

// The chain that's being tried is the one that was offered with this number.
pub spec fn Session.is_trying(self, number: Int) -> Bool {
  @cursor is some(cursor) and any offer in cursor.offers {
    offer.number == number and @trial?.chain == some(offer.chain)
  }
}

pub fn Session.is_searching_for(self, vacancy: Name) -> Bool { @cursor?.search.vacancy == vacancy }

// What a COMMIT has to make: the plan, and then any chain that's being tried.
pub spec fn Session.chains(self) -> [Chain] {
  if @trial is some(trial) { @plan.chains + [trial.chain] } else { @plan.chains }
}

// A plan carries over from the previous session with its declines and agreements. Without one, just
// the declines do, and only to the same vacancy.
pub fn Session.new(
  roster: Roster,
  vacancy: Name,
  depth: Depth,
  now: Minute,
  previous: Session?,
) -> Session {
  claim if succeeds {
    result.trial is none and result.cursor?.search.pool.now == now
  }

  claim if succeeds { result.is_searching_for(vacancy) }
  claim if succeeds { result.cursor?.search.found_at == roster.revision }
  claim if succeeds {
    if previous is some(earlier) and earlier.plan.has_ever_kept {
      result.plan == earlier.plan and identical(result.agreed, earlier.agreed)
    } else {
      not result.plan.has_ever_kept and result.agreed.is_empty()
    }
  }

  claim if succeeds
      and previous is some(earlier)
      and (earlier.plan.has_ever_kept or earlier.is_searching_for(vacancy)) {
    identical(result.declined, earlier.declined)
  }

  var session = match previous {
    some(earlier) if earlier.plan.has_ever_kept => Session {
      cursor: none,
      declined: earlier.declined,
      plan: earlier.plan,
      agreed: earlier.agreed,
    }
    some(earlier) if earlier.is_searching_for(vacancy) => Session {
      cursor: none,
      declined: earlier.declined,
    }
    else => Session { cursor: none }
  }

  session.cursor = Cursor(session.planned(roster, now), vacancy, depth, session.declined)
  session
}

// ## The search

pub fn Session.open_cursor(self) -> read Cursor { @cursor else fail Rejection(:no_session) }

pub fn Session.fetch(edit self, count: Int, work: Int) -> List<Offer> {
  claim if succeeds {
    every offer in result { @spares_decliners(offer.chain) }
  }

  // No offer takes anyone off a job that had begun when the search did.
  claim if succeeds {
    @cursor is some(cursor) and every offer in result {
      every move in offer.chain.moves {
        every name in move.leaves {
          cursor.search.pool.roster.starts_after(name, cursor.search.pool.now)
        }
      }
    }
  }

  edit cursor = @cursor else fail Rejection(:no_session)
  cursor.fetch(count, work)
}

pub fn Session.decline(edit self, decline: Decline) {
  claim @declined.has(decline)
  claim if decline.job is none { not @agreed.has(decline.interpreter) }

  if decline.job is none { @agreed.swap_remove(decline.interpreter) }
  if @declined.add(decline) and edit @cursor is some(cursor) { cursor.rule_out(decline) }
  if @trial is some(trial) and not @declined.allows(trial.chain) { @trial = none }
}

// Checks an offered chain against the plan and the roster as it is now, and makes it the one that's
// being tried. The caller has to end any earlier trial first.
pub fn Session.try_chain(edit self, number: Int, roster: Roster, now: Minute) -> List<Call> {
  proved require not @has_trial()
  claim if succeeds { @is_trying(number) } else { @trial is none }
  claim if succeeds {
    @trial?.calls == some(result)
      and last Draft.followed_by returned draft
      and draft.chains == @chains()
      and every call in result { call.describes(call.interpreter, roster, draft.roster) }
  }

  planned = @planned(roster, now)
  chain = @open_cursor().chain(number)
  calls = calls_for(planned.followed_by(chain))
  @trial = Trial { chain, calls }
  calls
}

pub fn Session.end_trial(edit self) { @trial = none }

// ## The plan

fn Session.planned(self, roster: Roster, now: Minute) -> Draft {
  @plan.draft(roster, @declined, now)
}

pub fn Session.keep(edit self, roster: Roster, now: Minute) {
  claim if succeeds {
    old @trial is not none and @plan.chains == (old self).chains()
  }

  claim if succeeds { @cursor is none } else { @plan == old @plan }

  planned = @planned(roster, now)
  trial = @trial else fail Rejection(:no_trial)
  _ = planned.followed_by(trial.chain)
  @plan.keep(trial.chain)
  @end_search()
}

pub fn Session.drop(edit self, vacancy: Name) {
  claim succeeds == any chain in (old @plan).chains { chain.vacancy == vacancy }

  // Of all that a COMMIT would have made, it loses just the chain that it names.
  claim if succeeds {
    @plan.has_ever_kept and @plan.has_all_but((old self).chains(), vacancy) and @cursor is none
  } else {
    identical(self, old self)
  }

  @plan.drop(vacancy)

  // It isn't checked, so that a chain which can't be made shows as broken instead of vanishing.
  // `keep` only fails if the plan is full, and the drop has just made room.
  if @trial is some(trial) { @plan.keep(trial.chain) }
  @end_search()
}

// The offers were found for the plan as it was, so they can't outlast a change to it.
fn Session.end_search(edit self) {
  @trial = none
  @cursor = none
}

// Returns the roster as a COMMIT would leave it, agreements aside.
pub fn Session.draft(self, roster: Roster, now: Minute) -> Draft {
  claim if succeeds { identical(result.saved, roster) and result.now == now }
  claim if succeeds { result.chains == @chains() and not result.chains.is_empty() }
  claim if succeeds {
    every chain in result.chains { @spares_decliners(chain) }
  }

  planned = @planned(roster, now)
  if @trial is some(trial) { return planned.followed_by(trial.chain) }
  if planned.chains.is_empty() { fail Rejection(:no_trial) }
  planned
}

// ## Agreements

// It checks the plan, but not the chain that's being tried, so a stale one still has its calls.
pub fn Session.calls(self, roster: Roster, now: Minute) -> List<Call> {
  claim if succeeds and @trial is some(trial) { result == trial.calls }
  claim if succeeds and @trial is none {
    last Session.draft returned draft
      and every call in result { call.describes(call.interpreter, roster, draft.roster) }
  }

  trial = @trial else return calls_for(@draft(roster, now))
  _ = @planned(roster, now)
  trial.calls
}

// Records that the interpreter agrees to their own call among these.
pub fn Session.agree(edit self, name: Name, calls: [Call]) {
  claim every other: Name {
    other == name or @agreed.get(other) == (old @agreed).get(other)
  }

  claim if fails { @agreed == old @agreed }
  claim if succeeds {
    any call in calls { call.interpreter == name and @agreed.get(name) == call }
  }

  call = calls.first_where(call => call.interpreter == name) else fail Rejection(:uninvolved, name)
  @agreed[name] = call
}

pub fn Session.has_agreed(self, call: Call) -> Bool { @agreed.get(call.interpreter) == call }

// Returns those who have yet to agree to their call.
pub fn Session.awaited(self, calls: [Call]) -> List<Name> {
  calls.filter(call => not @has_agreed(call)).map(call => call.interpreter)
}

pub fn Session.check_agreed(self, calls: [Call]) {
  claim succeeds == every call in calls { @agreed.get(call.interpreter) == call }

  awaited = @awaited(calls)
  if not awaited.is_empty() { fail Rejection(:waiting, list_text(awaited)) }
}

// Returns what a COMMIT saves. The calls are worked out again, from the very roster that it
// changes.
pub fn Session.agreed_draft(self, roster: Roster, now: Minute) -> Draft {
  claim if succeeds { identical(result.saved, roster) and result.now == now }
  claim if succeeds { result.chains == @chains() and not result.chains.is_empty() }
  claim if succeeds {
    every chain in result.chains { @spares_decliners(chain) }
  }

  // Nobody's jobs change, except in just the way that they last agreed to.
  claim if succeeds {
    every name: Name, job_name: Name {
      if result.roster.is_on(name, job_name) != roster.is_on(name, job_name) {
        @agreed.get(name) is some(call) and call.describes(name, roster, result.roster)
      }
    }
  }

  // Once the chains can be made, only a missing agreement stops it.
  claim after Session.draft returned _ { calls_for returned _ }
  claim if last calls_for returned calls {
    succeeds == every call in calls { @agreed.get(call.interpreter) == call }
  }

  draft = @draft(roster, now)
  calls = calls_for(draft)
  @check_agreed(calls)
  prove every call in calls {
    @agreed.get(call.interpreter) is some(agreed)
      and agreed.describes(call.interpreter, roster, draft.roster)
  } by {
    if @agreed.get(call.interpreter) is some(agreed) {
      equal_calls_describe_the_same(call, agreed, call.interpreter, roster, draft.roster)
    }
  }

  draft
}
