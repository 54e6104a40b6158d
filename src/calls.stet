// What each person has to be asked before a draft can be saved.
import ./chains { Move }
import ./draft { Draft }
import ./roster { Roster }
import ./spans { Span }
import ./values { list_text, Name }

// What someone is told about a job. A name isn't enough, since it can be given to another job.
pub data Terms { clients: Set<Name>, place: Name, span: Span }

// How one person's jobs would end up different.
pub data Call { interpreter: Name, gains: Map<Name, Terms>, loses: Map<Name, Terms> }

pub fn Call.text(self) -> Text {
  "{@interpreter} {list_text(@gains.keys().sorted())} {list_text(@loses.keys().sorted())}"
}

// These are just the jobs that the interpreter is on in one roster and not in the other, each with
// its own clients, place and times.
spec fn is_difference(listed: Map<Name, Terms>, one: Roster, other: Roster, name: Name) -> Bool {
  every job_name: Name {
    listed.has(job_name) == (one.is_on(name, job_name) and not other.is_on(name, job_name))
  } and has_terms_of(listed, one)
}

spec fn has_terms_of(listed: Map<Name, Terms>, roster: Roster) -> Bool {
  every job_name, terms in listed {
    roster.jobs.row(job_name) is some(job)
      and terms.place == job.place
      and terms.span == job.span
      and every client: Name { terms.clients.has(client) == job.clients.has(client) }
  }
}

pub spec fn Call.describes(self, name: Name, before: Roster, after: Roster) -> Bool {
  is_difference(@gains, after, before, name) and is_difference(@loses, before, after, name)
}

pub proof fn equal_calls_describe_the_same(
  one: Call,
  other: Call,
  name: Name,
  before: Roster,
  after: Roster,
) {
  claim if one == other and one.describes(name, before, after) {
    other.describes(name, before, after)
  }
}

// Returns a call for each person whose jobs would end up different, in order of their first move.
pub fn calls_for(draft: Draft) -> List<Call> {
  claim every call in result {
    call.describes(call.interpreter, draft.saved, draft.roster)
      and call.gains.size + call.loses.size > 0
  }

  claim every name: Name, job_name: Name {
    if draft.roster.is_on(name, job_name) != draft.saved.is_on(name, job_name) {
      any call in result { call.interpreter == name }
    }
  }

  moves = draft.moves()
  var movers = List<Name>()
  for move in moves { movers.push_unique(move.interpreter) }
  prove every move in moves { movers.has(move.interpreter) }

  var calls = List<Call>()
  for i, name in movers {
    invariant every done in movers[..i] {
      (any call in calls { call.interpreter == done }) or every job_name: Name {
        draft.roster.is_on(done, job_name) == draft.saved.is_on(done, job_name)
      }
    }

    if call_for(draft, name) is some(call) { calls.push(call) }
  }

  calls
}

fn call_for(draft: Draft, name: Name) -> Call? {
  claim if result is some(call) {
    call.interpreter == name
      and call.describes(name, draft.saved, draft.roster)
      and call.gains.size + call.loses.size > 0
  } else {
    every job_name: Name {
      draft.roster.is_on(name, job_name) == draft.saved.is_on(name, job_name)
    }
  }

  moves = draft.moves().filter(move => move.interpreter == name)
  gains = jobs_only_in(draft.roster, draft.saved, name, moves.map(move => move.takes))
  loses = jobs_only_in(draft.saved, draft.roster, name, moves.flat_map(move => move.leaves))
  if gains.is_empty() and loses.is_empty() { return none }
  Call { interpreter: name, gains, loses }
}

// Returns those of these jobs that the interpreter is on in one roster, and not in the other.
fn jobs_only_in(one: Roster, other: Roster, name: Name, job_names: [Name]) -> Map<Name, Terms> {
  claim has_terms_of(result, one)
  claim every job_name: Name {
    result.has(job_name)
      == (job_names.has(job_name) and one.is_on(name, job_name) and not other.is_on(name, job_name))
  }

  var found = Map<Name, Terms>()
  for job_name in job_names {
    job = one.jobs.get(job_name) else panic("a draft has every job in its chains")
    twin = other.jobs.get(job_name) else panic("a draft has every job in its chains")
    if job.team.has(name) and not twin.team.has(name) {
      found[job_name] = Terms { clients: Set.of(job.clients), place: job.place, span: job.span }
    }
  }

  found
}
