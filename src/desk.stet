// Carries out one coordinator's requests about their session.
part desk_effects

import cores
import tasks
import server/rules
import server/saved_state
import ./calls { Call }
import ./cursor { Offer }
import ./declines { Decline }
import ./protocol { Pick, Query, SessionRequest }
import ./queries { listing }
import ./rejection { Rejection }
import ./roster { database }
import ./search { Search }
import ./session { Session }
import ./spans { Minute, minute_of }
import ./values { Depth, list_text, Name }

// A search can take very long, so a FETCH does about a second of it, and lets the other connections
// run between slices.
const work_per_slice = 50_000
const fetch_time = 1s

pub type Desk { session: Session? = none }

pub fn Desk.new() -> Desk { Desk {} }

// Returns the reply.
pub fn Desk.run(edit self, request: SessionRequest) -> Text {
  // Only a COMMIT writes, and only for this connection's session. An accepted one has been saved.
  claim never uses saved_state.Store except [save, saved_state.Database.state]
  claim before save(session) {
    request is :commit and identical(some(session), old @session)
  }

  claim if succeeds and request is :commit { save returned _ }

  // An agreement is recorded only when it's asked for.
  claim before Session.agree(_, name, calls) {
    request == :agree(name) and last Session.calls returned calls
  }

  claim if succeeds { @has_done(request) }
  claim if fails { @has_refused(old self, request) }
  claim @keeps_session(old self, request, succeeds)
  claim @keeps_declines(old self)
  claim @changes_plan(old self, request, succeeds)

  now = minute_of(Clock.now())
  match request {
    :cover(vacancy, depth) => @cover(vacancy, depth, now)
    :fetch(count) => return fetch(edit @open_session(), count)
    :decline(decline) => @decline(decline)
    :try_chain(pick) => return @try_chain(pick, now)
    :preview(query) => return @preview(query, now)
    :calls => return @list_calls(now)
    :agree(name) => return @agree(name, now)
    :keep => return @keep(now)
    :plan => return @list_plan(now)
    :drop(vacancy) => @drop(vacancy)
    :commit => @commit(now)
    :close => @session = none
  }

  "OK"
}

fn Desk.open_session(edit self) -> edit Session fails Rejection {
  edit session = @session else fail Rejection(:no_session)
  session
}

// ## Searching

fn Desk.cover(edit self, vacancy: Name, depth: Depth, now: Minute) {
  claim if succeeds {
    @session is some(session) and session.is_searching_for(vacancy)
  }

  roster = database.state()
  @session = prepare(() => Session(roster, vacancy, depth, now, @session))
}

fn Desk.decline(edit self, decline: Decline) {
  session = @open_session()
  database.state().check_interpreter(decline.interpreter)
  if decline.job is some(job_name) { _ = database.state().job(job_name) }
  @session = prepare(() => {
    var changed = copy session
    changed.decline(decline)
    changed
  })
}

// Starting or restarting a search can compare every interpreter with every job in one minute. That
// takes seconds at the quotas, so the other connections have to run meanwhile.
fn prepare(make_session: pure fn() -> Session fails Rejection) -> Session {
  cores.compute(make_session) else fail Rejection(:busy)
}

fn fetch(edit session: Session, count: Int) -> Text {
  // It looks at the clock before each slice of the search, and starts none after the first second.
  claim before Session.fetch {
    Clock.monotonic.calls.size > Session.fetch.calls.size
      and Clock.monotonic.calls[0].result is some(began)
      and last Clock.monotonic returned now
      and now <= began + 1s
  }

  if session.open_cursor().is_full() { fail Rejection(:full, "chains") }

  var offers = List<Offer>()
  deadline = Clock.monotonic() + fetch_time
  loop {
    offers.append(session.fetch(count - offers.size, work_per_slice))
    if offers.size == count or not session.open_cursor().can_go_on() { break }
    if not tasks.yield_now() or Clock.monotonic() >= deadline { break }
  }

  offers_reply(offers, session.open_cursor().search)
}

fn offers_reply(offers: [Offer], search: Search) -> Text {
  var reply = "OK {offers.size} "
  reply.add(if search.is_finished() { "end" } else { "more {search.length}" })
  for offer in offers { reply.add("\n{offer.number} {offer.chain.text()}") }
  reply
}

// ## Trying a chain, and calling people

fn Desk.try_chain(edit self, pick: Pick, now: Minute) -> Text {
  // This comes before every refusal, so that later requests can't act on an earlier chain by
  // mistake.
  if edit @session is some(session) { session.end_trial() }

  number = match pick {
    :number(number) => number
    :malformed(rejection) => fail rejection
  }

  edit session = @open_session()
  calls = session.try_chain(number, database.state(), now)
  awaited_reply(session, calls)
}

fn Desk.preview(edit self, query: Query, now: Minute) -> Text {
  queries.run(@open_session().draft(database.state(), now).roster, query)
}

fn Desk.list_calls(edit self, now: Minute) -> Text {
  session = @open_session()
  listing(session.calls(database.state(), now).map(call => {
    "{call.text()} {if session.has_agreed(call) { "agreed" } else { "waiting" }}"
  }))
}

fn Desk.agree(edit self, name: Name, now: Minute) -> Text {
  edit session = @open_session()
  calls = session.calls(database.state(), now)
  session.agree(name, calls)
  awaited_reply(session, calls)
}

fn awaited_reply(session: Session, calls: [Call]) -> Text {
  "OK {list_text(session.awaited(calls))}"
}

// ## The plan

fn Desk.keep(edit self, now: Minute) -> Text {
  edit session = @session else fail Rejection(:no_trial)
  session.keep(database.state(), now)
  "OK {session.plan.chains.size}"
}

fn Desk.list_plan(self, now: Minute) -> Text {
  session = @session else return listing([])
  broken = session.plan.review(database.state(), session.declined, now).broken
  listing(session.plan.chains.map(chain => {
    "{chain.vacancy} {if broken.has(chain.vacancy) { "broken" } else { "ok" }} {chain.text()}"
  }))
}

fn Desk.drop(edit self, vacancy: Name) {
  edit session = @session else fail Rejection(:missing, vacancy)
  session.drop(vacancy)
}

// ## Committing

fn Desk.commit(edit self, now: Minute) {
  session = @open_session()
  session.check_agreed(session.calls(database.state(), now))
  save(session)
  @session = none
}

// The chains are checked and applied in one change, so nothing can come between the two.
fn save(session: Session) {
  claim saved_state.Database.change.calls.size <= 1
  claim if succeeds { saved_state.Database.change returned _ }

  database.change(rules.no_caller(), (roster, tx) => {
    claim if succeeds {
      identical(roster, session.agreed_draft(old roster, minute_of(tx.now)).roster)
    }

    roster = copy session.agreed_draft(roster, minute_of(tx.now)).roster
  })
}
