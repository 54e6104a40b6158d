// The moves that people have turned down.
import ./chains { Chain }
import ./values { Name }

// It rules out every move of the interpreter's, or else just those that put them on one job.
pub data Decline { interpreter: Name, job: Name? = none }

pub spec fn Decline.is_of(self, name: Name, job_name: Name) -> Bool {
  name == @interpreter and (@job is none or @job == job_name)
}

pub type Declines { people: Set<Name> = Set(), jobs_by_person: Map<Name, Set<Name>> = Map() }

pub fn Declines.new() -> Declines { Declines {} }

// Returns false if that had already been declined.
pub fn Declines.add(edit self, decline: Decline) -> Bool {
  claim every name: Name, job_name: Name {
    @rules_out(name, job_name)
      == ((old self).rules_out(name, job_name) or decline.is_of(name, job_name))
  }

  job_name = decline.job else return @people.add(decline.interpreter)
  @jobs_by_person.get_or_insert(decline.interpreter, Set()).add(job_name)
}

pub fn Declines.rules_out_person(self, name: Name) -> Bool { @people.has(name) }

pub fn Declines.rules_out(self, name: Name, job_name: Name) -> Bool {
  @people.has(name) or (@jobs_by_person.get(name) is some(jobs) and jobs.has(job_name))
}

pub fn Declines.allows(self, chain: Chain) -> Bool {
  claim result == every move in chain.moves { not @rules_out(move.interpreter, move.takes) }

  not chain.moves.any(move => @rules_out(move.interpreter, move.takes))
}

pub spec fn Declines.includes(self, other: Declines) -> Bool {
  every name: Name, job_name: Name {
    if other.rules_out(name, job_name) { @rules_out(name, job_name) }
  }
}

pub spec fn Declines.has(self, decline: Decline) -> Bool {
  every name: Name, job_name: Name {
    if decline.is_of(name, job_name) { @rules_out(name, job_name) }
  }
}
