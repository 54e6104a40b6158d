// What each person has to be asked before a draft can be saved.
import ./chains { Move }
import ./draft { Draft }
import ./roster { Roster }
import ./spans { Span }
import ./values { list_text, Name }

// What someone is told about a job. A name isn't enough, since it can be given to another job.
pub data Terms { clients: Set<Name>, place: Name, span: Span }

// How one person's jobs would end up different.
pub data Call { interpreter: Name, gains: Map<Name, Terms>, loses: Map<Name, Terms> }

pub fn Call.text(self) -> Text {
  "{@interpreter} {list_text(@gains.keys().sorted())} {list_text(@loses.keys().sorted())}"
}

// Returns a call for each person whose jobs would end up different, in order of their first move.
pub fn calls_for(draft: Draft) -> List<Call> {
  moves = draft.chains.flat_map(chain => chain.moves)
  var calls = List<Call>()
  for name in Set.of(moves.map(move => move.interpreter)) {
    own = moves.filter(move => move.interpreter == name)
    gains = jobs_only_in(draft.roster, draft.saved, name, own.map(move => move.takes))
    loses = jobs_only_in(draft.saved, draft.roster, name, own.flat_map(move => move.leaves))
    if gains.size + loses.size > 0 { calls.push(Call { interpreter: name, gains, loses }) }
  }

  calls
}

// Returns those of these jobs that the interpreter is on in one roster, and not in the other.
fn jobs_only_in(one: Roster, other: Roster, name: Name, job_names: [Name]) -> Map<Name, Terms> {
  var found = Map<Name, Terms>()
  for job_name in job_names {
    job = one.jobs.get(job_name) else panic("a draft has every job in its chains")
    twin = other.jobs.get(job_name) else panic("a draft has every job in its chains")
    if job.team.has(name) and not twin.team.has(name) {
      found[job_name] = Terms { clients: Set.of(job.clients), place: job.place, span: job.span }
    }
  }

  found
}
