// What each request does to a connection's session. This is only for proofs. `self` is the desk
// after the request.
part of desk

pub spec fn Desk.has_trial(self) -> Bool { @session is some(session) and session.has_trial() }

// An accepted request has done what it says.
spec fn Desk.has_done(self, request: SessionRequest) -> Bool {
  match request {
    :cover(vacancy, _) => @session is some(session) and session.is_searching_for(vacancy)
    :decline(decline) => @session is some(session) and session.declined.has(decline)
    :try_chain(:number(number)) => @session is some(session) and session.is_trying(number)
    :try_chain(:malformed(_)) => false
    :commit | :close => @session is none
    else => true
  }
}

// A refused TRY leaves no chain being tried, and a malformed one changes nothing else. No refused
// request picks a chain.
spec fn Desk.has_refused(self, before: Desk, request: SessionRequest) -> Bool {
  match request {
    :try_chain(:number(_)) => not @has_trial()
    :try_chain(:malformed(_)) =>
      identical(@session, before.session.map(session => session.without_trial()))
    else => before.has_trial() or not @has_trial()
  }
}

// The connection keeps its session until it's ended.
spec fn Desk.keeps_session(self, before: Desk, request: SessionRequest, is_accepted: Bool) -> Bool {
  if before.session is not none and @session is none { is_accepted and request is :commit | :close }
}

// It keeps every decline for as long as it has a plan or works on the same vacancy.
spec fn Desk.keeps_declines(self, before: Desk) -> Bool {
  if before.session is some(earlier)
      and @session is some(later)
      and (earlier.plan.has_ever_kept
        or later.cursor?.search.vacancy == earlier.cursor?.search.vacancy) {
    later.declined.includes(earlier.declined)
  }
}

// Only KEEP and DROP change the plan, and each does just that.
spec fn Desk.changes_plan(self, before: Desk, request: SessionRequest, is_accepted: Bool) -> Bool {
  later = @session else return true
  match request {
    :keep if is_accepted =>
      before.session is some(earlier) and later.plan.chains == earlier.chains()
    :drop(vacancy) if is_accepted => before.session is some(earlier)
      and later.plan.has_ever_kept
      and later.plan.has_all_but(earlier.chains(), vacancy)
    else => if before.session is some(earlier) {
      later.plan.chains == earlier.plan.chains
    } else {
      later.plan.chains.is_empty()
    }
  }
}
