// What each command changes, and what it leaves alone. This is only for proofs, and is written from
// README.md and NOTES.md.
part of commands

spec fn changes_teams(command: Command, before: Roster, after: Roster, now: Int) -> Bool {
  every who: Name, job: Name {
    after.is_on(who, job)
      == if before.is_on(who, job) {
        not takes_off(command, before, who, job, now)
      } else {
        command == :assign(job, who)
      }
  }
}

spec fn takes_off(command: Command, roster: Roster, who: Name, job: Name, now: Int) -> Bool {
  match command {
    :mark_absent(name, span) => name == who and roster.is_ahead_in(job, span, now)
    :set_stance(client, name, :excluded) => name == who and roster.is_ahead_for(job, client, now)
    :cancel_job(name) => name == job
    :unassign(job_name, name) => job_name == job and name == who
    else => false
  }
}

spec fn changes_waits(command: Command, before: Roster, after: Roster, now: Int) -> Bool {
  every who: Name {
    if command is :mark_present(name, span)
        and name == who
        and before.wait_of(who) is some(wait)
        and span.has(wait.job_start) {
      after.wait_of(who) is none
    } else {
      after.records_wait(before, who, now)
    }
  }
}

spec fn changes_stances(command: Command, before: Roster, after: Roster) -> Bool {
  every client: Name, who: Name {
    after.stance_on(client, who) == match command {
      :set_stance(by, name, stance) if by == client and name == who => stance
      else => before.stance_on(client, who)
    }
  }
}

spec fn changes_absences(command: Command, before: Roster, after: Roster) -> Bool {
  every who: Name, minute: Int {
    after.is_absent(who, minute) == match command {
      :mark_absent(name, span) if name == who and span.has(minute) => true
      :mark_present(name, span) if name == who and span.has(minute) => false
      else => before.is_absent(who, minute)
    }
  }
}

spec fn changes_terms(command: Command, before: Roster, after: Roster) -> Bool {
  every who: Name {
    match command {
      :set_interpreter(name, skills, rest) if name == who =>
        after.terms_of(who) == some((skills, rest))
      else => after.terms_of(who) == before.terms_of(who)
    }
  }
}

spec fn changes_trips(command: Command, before: Roster, after: Roster) -> Bool {
  every from: Name, to: Name {
    match command {
      :set_travel(a, b, minutes) if (from == a and to == b) or (from == b and to == a) =>
        after.trip(from, to) == minutes
      else => after.trip(from, to) == before.trip(from, to)
    }
  }
}

spec fn changes_bookings(command: Command, before: Roster, after: Roster, pair_after: Int) -> Bool {
  every job_name: Name {
    match command {
      :add_job(name, clients, place, span, skills) if name == job_name => before.booking(name)
          is none
        and after.booking(name) is some(job)
        and (job.clients, job.place, job.span, job.skills) == (clients, place, span, skills)
        and job.seats == if span.end - span.start > pair_after { 2 } else { 1 }
      :retime_job(name, span) if name == job_name => before.booking(name) is some(was)
        and after.booking(name) is some(job)
        and (job.clients, job.place, job.span, job.skills)
          == (was.clients, was.place, span, was.skills)
        and job.seats
          == if span.end - span.start > pair_after or before.team_size(name) == 2 { 2 } else { 1 }
      :cancel_job(name) if name == job_name => after.booking(name) is none
      else => after.booking(job_name) == before.booking(job_name)
    }
  }
}
