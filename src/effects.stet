// What each command changes, and what it leaves alone. This is only for proofs, and is written from
// README.md and NOTES.md.
part of commands

spec fn changes_teams(command: Command, before: Roster, after: Roster, now: Int) -> Bool {
  every who: Name, job: Name {
    after.is_on(who, job)
      == if before.is_on(who, job) {
        not takes_off(command, before, who, job, now)
      } else {
        command == :assign(job, who)
      }
  }
}

spec fn takes_off(command: Command, roster: Roster, who: Name, job: Name, now: Int) -> Bool {
  match command {
    :mark_absent(name, span) => name == who and roster.is_ahead_in(job, span, now)
    :set_stance(client, name, :excluded) => name == who and roster.is_ahead_for(job, client, now)
    :cancel_job(name) => name == job
    :unassign(job_name, name) => job_name == job and name == who
    else => false
  }
}
