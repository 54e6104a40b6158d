// Carries out one coordinator's requests about their session.
import cores
import tasks
import server/rules
import server/saved_state
import ./cursor { Offer }
import ./protocol { Pick, SessionRequest }
import ./queries
import ./rejection { Rejection }
import ./roster { database }
import ./session { Session }
import ./spans { Minute, minute_of }
import ./values { list_text }

// A search can take very long, so a FETCH does about a second of it, and lets the other connections
// run between slices.
const work_per_slice = 50_000
const fetch_time = 1s

pub type Desk { session: Session? = none }

pub fn Desk.new() -> Desk { Desk {} }

pub spec fn Desk.has_trial(self) -> Bool { @session is some(session) and session.has_trial() }

// Returns the reply.
pub fn Desk.run(edit self, request: SessionRequest) -> Text {
  // Only a COMMIT writes, and only for this connection's session.
  claim never uses saved_state.Store except [commit, saved_state.Database.state]
  claim before commit(session) {
    request is :commit and identical(some(session), old @session)
  }

  // An agreement is recorded only when it's asked for, and a decline is never left out.
  claim before Session.agree(_, name, calls) {
    request == :agree(name) and last Session.calls returned calls
  }

  claim if succeeds and request is :decline(decline) {
    @session is some(session) and session.declined.has(decline)
  }

  // The connection keeps its session until it's ended, and every decline for as long as it has a
  // plan or works on the same vacancy.
  claim if succeeds and request is :cover(vacancy, _) {
    @session is some(session) and session.is_searching_for(vacancy)
  }

  claim if old @session is not none and @session is none {
    succeeds and request is :commit | :close
  }

  claim if old @session is some(earlier)
      and @session is some(later)
      and (earlier.plan.has_begun
        or later.cursor?.search.vacancy == earlier.cursor?.search.vacancy) {
    later.declined.includes(earlier.declined)
  }

  // Only KEEP and DROP change the plan, and each does just that.
  claim if @session is some(later) {
    earlier = old @session
    match request {
      :keep if succeeds => earlier is some(was) and later.plan.chains == was.chains()
      :drop(vacancy) if succeeds => earlier is some(was)
        and later.plan.has_begun
        and later.plan.has_all_but(was.chains(), vacancy)
      else => if earlier is some(was) {
        later.plan.chains == was.plan.chains
      } else {
        later.plan.chains.is_empty()
      }
    }
  }

  claim if succeeds and request is :commit | :close { @session is none }

  // TRY picks the chain that was named, and an accepted COMMIT has saved its chains.
  claim if succeeds and request is :try_chain(:number(number)) {
    @session is some(session) and session.is_trying(number)
  }

  claim if succeeds and request is :commit { commit returned _ }

  // A refused TRY leaves no chain being tried, and no refused request picks one.
  claim if fails and @has_trial() { (old self).has_trial() and request is not :try_chain(_) }

  // A malformed one is refused, and changes nothing else.
  claim if request is :try_chain(:malformed(_)) {
    fails and identical(@session, (old @session).map(session => session.without_trial()))
  }

  now = minute_of(Clock.now())
  match request {
    :cover(vacancy, depth) => {
      roster = database.state()
      @session = prepare(() => Session(roster, vacancy, depth, now, @session))
      prove @session is some(session) and session.is_searching_for(vacancy)
    }
    :fetch(count) => return fetch(edit @open_session(), count)
    :decline(decline) => {
      session = @open_session()
      database.state().check_interpreter(decline.interpreter)
      if decline.job is some(job_name) { _ = database.state().job(job_name) }
      @session = prepare(() => {
        var changed = copy session
        changed.decline(decline)
        changed
      })
    }
    :try_chain(pick) => return @try_chain(pick, now)
    :preview(query) =>
      return queries.run(@open_session().draft(database.state(), now).roster, query)
    :calls => {
      session = @open_session()
      return queries.listing(session.calls(database.state(), now).map(call => {
        "{call.text()} {if session.has_agreed(call) { "agreed" } else { "waiting" }}"
      }))
    }
    :agree(name) => {
      edit session = @open_session()
      calls = session.calls(database.state(), now)
      session.agree(name, calls)
      return "OK {list_text(session.awaited(calls))}"
    }
    :keep => {
      edit session = @session else fail Rejection(:no_trial)
      session.keep(database.state(), now)
      return "OK {session.plan.chains.size}"
    }
    :plan => {
      session = @session else return queries.listing([])
      broken = session.plan.review(database.state(), session.declined, now).broken
      return queries.listing(session.plan.chains.map(chain => {
        "{chain.vacancy} {if broken.has(chain.vacancy) { "broken" } else { "ok" }} {chain.text()}"
      }))
    }
    :drop(vacancy) => {
      edit session = @session else fail Rejection(:missing, vacancy)
      session.drop(vacancy)
    }
    :commit => {
      session = @open_session()
      session.check_agreed(session.calls(database.state(), now))
      commit(session)
      @session = none
    }
    :close => @session = none
  }

  "OK"
}

fn Desk.try_chain(edit self, pick: Pick, now: Minute) -> Text {
  // This comes before every refusal, so that later requests can't act on an earlier chain by
  // mistake.
  if edit @session is some(session) { session.end_trial() }

  number = match pick {
    :number(number) => number
    :malformed(rejection) => fail rejection
  }

  edit session = @open_session()
  calls = session.try_chain(number, database.state(), now)
  "OK {list_text(session.awaited(calls))}"
}

fn Desk.open_session(edit self) -> edit Session fails Rejection {
  edit session = @session else fail Rejection(:no_session)
  session
}

// Starting or restarting a search can compare every interpreter with every job in one minute. That
// takes seconds at the quotas, so the other connections have to run meanwhile.
fn prepare(make_session: pure fn() -> Session fails Rejection) -> Session {
  cores.compute(make_session) else fail Rejection(:busy)
}

fn fetch(edit session: Session, count: Int) -> Text {
  // It looks at the clock before each slice of the search, and starts none after the first second.
  claim before Session.fetch {
    Clock.monotonic.calls.size > Session.fetch.calls.size
      and Clock.monotonic.calls[0].result is some(began)
      and last Clock.monotonic returned now
      and now <= began + 1s
  }

  if session.open_cursor().is_full() { fail Rejection(:full, "chains") }

  var offers = List<Offer>()
  deadline = Clock.monotonic() + fetch_time
  loop {
    offers.append(session.fetch(count - offers.size, work_per_slice))
    if offers.size == count or not session.open_cursor().can_go_on() { break }
    if not tasks.yield_now() or Clock.monotonic() >= deadline { break }
  }

  search = session.open_cursor().search
  var reply = "OK {offers.size} "
  reply.add(if search.is_finished() { "end" } else { "more {search.length}" })
  for offer in offers { reply.add("\n{offer.number} {offer.chain.text()}") }
  reply
}

// The chains are checked and applied in one change, so nothing can come between the two.
fn commit(session: Session) {
  claim saved_state.Database.change.calls.size <= 1
  claim if succeeds { saved_state.Database.change returned _ }

  database.change(rules.no_caller(), (roster, tx) => {
    claim if succeeds {
      identical(roster, session.agreed_draft(old roster, minute_of(tx.now)).roster)
    }

    roster = copy session.agreed_draft(roster, minute_of(tx.now)).roster
  })
}
