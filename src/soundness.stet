// What it means for a roster to be sound. This is only for proofs, and is written from the rules in
// NOTES.md, so it shares no functions with the code that it judges.
part of roster

pub spec fn Roster.is_on(self, name: Name, job_name: Name) -> Bool {
  @jobs.row(job_name) is some(job) and job.team.has(name)
}

// These two are 0 if there's no such job.
pub spec fn Roster.seats_on(self, job_name: Name) -> Int { @jobs.row(job_name)?.seats else 0 }

pub spec fn Roster.team_size(self, job_name: Name) -> Int {
  if @jobs.row(job_name) is some(job) { job.team.size } else { 0 }
}

pub spec fn Roster.starts_after(self, job_name: Name, now: Int) -> Bool {
  @jobs.row(job_name) is some(job) and now < job.span.start
}

// Whether the job has yet to end, and some of it falls in the span.
pub spec fn Roster.is_ahead_in(self, job_name: Name, span: Span, now: Int) -> Bool {
  @jobs.row(job_name) is some(job)
    and now < job.span.end
    and job.span.start < span.end
    and span.start < job.span.end
}

// Whether the job has yet to end, and is for this client.
pub spec fn Roster.is_ahead_for(self, job_name: Name, client: Name, now: Int) -> Bool {
  @jobs.row(job_name) is some(job) and now < job.span.end and job.clients.has(client)
}

// The interpreter has come off just these jobs, and everyone else is where they were.
pub spec fn Roster.has_released(self, before: Roster, name: Name, job_names: [Name]) -> Bool {
  every who: Name, job_name: Name {
    @is_on(who, job_name)
      == (before.is_on(who, job_name) and not (who == name and job_names.has(job_name)))
  }
}

// They have the job's skills, aren't absent for any of it, and none of its clients has excluded
// them.
pub spec fn Roster.is_fit(self, name: Name, job: Job) -> Bool {
  @interpreters.row(name) is some(interpreter)
    and (every skill in job.skills { interpreter.skills.has(skill) })
    and (every absence in interpreter.absences {
      absence.end <= job.span.start or job.span.end <= absence.start
    })
    and (every client in job.clients { @stances.row((client, name)) is not some(:excluded) })
}

pub spec fn Roster.trip(self, from: Name, to: Name) -> Int {
  if from == to { 0 } else { @routes.row((from, to)) else 720 }
}

// TRAVEL sets both directions at once.
spec fn Roster.has_two_way_routes(self) -> Bool {
  every from: Name, to: Name { @trip(from, to) == @trip(to, from) }
}

// They can finish one of the jobs, travel, rest and start the other.
pub spec fn Roster.has_time(self, name: Name, a: Job, b: Job) -> Bool {
  @interpreters.row(name) is some(interpreter)
    and (a.span.end + @trip(a.place, b.place) + interpreter.rest <= b.span.start
      or b.span.end + @trip(b.place, a.place) + interpreter.rest <= a.span.start)
}

// They're on both jobs, and have time for both.
spec fn Roster.has_time_between(self, name: Name, one: Name, other: Name) -> Bool {
  @jobs.row(one) is some(a)
    and @jobs.row(other) is some(b)
    and a.team.has(name)
    and b.team.has(name)
    and @has_time(name, a, b)
}

// They're fit for this job, and have time for it beside each of their others.
pub spec fn Roster.can_work(self, name: Name, job_name: Name, job: Job) -> Bool {
  @is_fit(name, job) and every other_name: Name {
    if other_name != job_name and @jobs.row(other_name) is some(other) and other.team.has(name) {
      @has_time(name, job, other)
    }
  }
}

// They can travel and rest between the job that they last left and this one, or are going back to
// it.
pub spec fn Roster.has_waited(self, name: Name, job_name: Name, job: Job) -> Bool {
  if @interpreters.row(name) is some(interpreter) and interpreter.wait is some(wait) {
    (wait.job_name == job_name and wait.place == job.place)
      or wait.left_at + @trip(wait.place, job.place) + interpreter.rest <= job.span.start
  }
}

// They've waited for this job, or it started before the one that they left.
spec fn Roster.may_stay(self, name: Name, job_name: Name, job: Job) -> Bool {
  @has_waited(name, job_name, job)
    or (@wait_of(name) is some(wait) and job.span.start < wait.job_start)
}

spec fn Roster.wait_allows(self, name: Name, job_name: Name, job: Job, posting: Posting) -> Bool {
  match posting {
    :sent => @has_waited(name, job_name, job)
    :staying => @may_stay(name, job_name, job)
  }
}

// Everyone on a job that hasn't ended can work it, and get to it from an earlier job that they
// left.
pub spec fn Roster.is_sound(self, now: Int) -> Bool {
  every job_name: Name, name: Name {
    if @jobs.row(job_name) is some(job) and now < job.span.end and job.team.has(name) {
      @can_work(name, job_name, job) and @may_stay(name, job_name, job)
    }
  }
}

// Whoever is on a job that hasn't ended has waited for it, unless they were already on it and its
// start is the same.
pub spec fn Roster.sends_nobody_early(self, before: Roster, now: Int) -> Bool {
  every job_name: Name, name: Name {
    if @jobs.row(job_name) is some(job) and now < job.span.end and job.team.has(name) {
      @has_waited(name, job_name, job)
        or (before.jobs.row(job_name) is some(was)
          and was.team.has(name)
          and was.span.start == job.span.start)
    }
  }
}

// ## Coming off a job that has begun

pub spec fn Roster.wait_of(self, name: Name) -> Wait? { @interpreters.row(name)?.wait }

// They were on a job that had begun. They've come off it, or it has been moved to start after now
// or to end by its old start.
spec fn Roster.has_left(self, before: Roster, name: Name, job_name: Name, now: Int) -> Bool {
  before.jobs.row(job_name) is some(was)
    and was.span.start <= now
    and was.team.has(name)
    and not (@jobs.row(job_name) is some(job)
      and job.team.has(name)
      and job.span.start <= now
      and was.span.start < job.span.end)
}

// Whoever has left a job that had begun is held to a minute no earlier than when they left it.
pub spec fn Roster.holds_back_leavers(self, before: Roster, now: Int) -> Bool {
  every name: Name, job_name: Name {
    if before.jobs.row(job_name) is some(job) and @has_left(before, name, job_name, now) {
      @wait_of(name) is some(wait) and wait.left_at >= min(now, job.span.end)
    }
  }
}

// The wait that leaving this job has given them, if it had begun.
spec fn Roster.wait_from(self, before: Roster, name: Name, job_name: Name, now: Int) -> Wait? {
  job = try before.jobs.row(job_name)
  if @has_left(before, name, job_name, now) {
    Wait {
      job_name,
      place: job.place,
      job_start: job.span.start,
      left_at: if now < job.span.end { now } else { job.span.end },
    }
  } else {
    none
  }
}

// Each person has the latest of their earlier wait and their new ones. A new one wins a tie.
pub spec fn Roster.records_waits(self, before: Roster, now: Int) -> Bool {
  every name: Name { @records_wait(before, name, now) }
}

pub spec fn Roster.records_wait(self, before: Roster, name: Name, now: Int) -> Bool {
  earlier = before.wait_of(name)?.left_at else -1
  if @wait_of(name) is some(kept) and @wait_from(before, name, kept.job_name, now) == some(kept) {
    earlier <= kept.left_at and every job_name: Name {
      if @wait_from(before, name, job_name, now) is some(wait) { wait.left_at <= kept.left_at }
    }
  } else {
    @wait_of(name) == before.wait_of(name) and every job_name: Name {
      if @wait_from(before, name, job_name, now) is some(wait) { wait.left_at < earlier }
    }
  }
}

// Each of these people now has this wait, unless they had a later one. Nobody else's changes.
spec fn Roster.gives_wait(self, before: Roster, names: [Name], wait: Wait) -> Bool {
  every name: Name {
    if names.has(name) and (before.wait_of(name)?.left_at else -1) <= wait.left_at {
      @wait_of(name) == some(wait)
    } else {
      @wait_of(name) == before.wait_of(name)
    }
  }
}

pub spec fn Roster.has_same_waits(self, before: Roster) -> Bool {
  every name: Name { @wait_of(name) == before.wait_of(name) }
}

// ## What coordinators have loaded, which soundness is judged by

pub spec fn Roster.stance_on(self, client: Name, name: Name) -> Stance {
  @stances.row((client, name)) else :neutral
}

pub spec fn Roster.is_absent(self, name: Name, minute: Int) -> Bool {
  @interpreters.row(name) is some(interpreter) and spans.any_has(interpreter.absences, minute)
}

pub spec fn Roster.terms_of(self, name: Name) -> (List<Name>, RestMinutes)? {
  if @interpreters.row(name) is some(found) { (found.skills, found.rest) } else { none }
}

pub spec fn Roster.span_of(self, job_name: Name) -> JobSpan? { @jobs.row(job_name)?.span }

// A job without its team or its mark.
pub spec fn Roster.booking(self, job_name: Name) -> Job? {
  if @jobs.row(job_name) is some(job) { Job { ..job, team: [], changed_at: 0 } } else { none }
}

spec fn Roster.has_same_terms(self, before: Roster) -> Bool {
  every name: Name { @terms_of(name) == before.terms_of(name) }
}

spec fn Roster.has_same_absences(self, before: Roster) -> Bool {
  every name: Name {
    @interpreters.row(name)?.absences == before.interpreters.row(name)?.absences
  }
}

spec fn Roster.has_same_bookings(self, before: Roster) -> Bool {
  every job_name: Name { @booking(job_name) == before.booking(job_name) }
}

// Only teams, waits and marks differ.
pub spec fn Roster.has_same_facts(self, before: Roster) -> Bool {
  identical(@stances, before.stances)
    and identical(@routes, before.routes)
    and @has_same_terms(before)
    and @has_same_absences(before)
    and @has_same_bookings(before)
}

// Each job and schedule that differs from before is marked with a later revision.
pub spec fn Roster.marks_changes(self, before: Roster) -> Bool {
  @revision >= before.revision
    and (every job_name: Name {
      if @jobs.row(job_name) is some(job) {
        before.jobs.row(job_name) == some(job) or job.changed_at > before.revision
      }
    })
    and (every name: Name, job_name: Name {
      (@is_on(name, job_name) == before.is_on(name, job_name)
          and (not @is_on(name, job_name) or @span_of(job_name) == before.span_of(job_name)))
        or (@interpreters.row(name) is some(mover) and mover.changed_at > before.revision)
    })
    and (every name: Name {
      if before.interpreters.row(name) is some(was) {
        @interpreters.row(name) is some(person)
          and (person.changed_at > before.revision
            or (person.changed_at == was.changed_at and person.absences == was.absences))
      }
    })
}

pub proof fn new_roster_is_sound(now: Int) { claim Roster {}.is_sound(now) }

pub proof fn stays_sound_as_time_passes(roster: Roster, now: Int, later: Int) {
  claim if roster.is_sound(now) and now <= later { roster.is_sound(later) }
}
