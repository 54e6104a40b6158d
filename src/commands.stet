// The requests that write. Each edits a draft of the roster, which is discarded if it's rejected.
part effects

import ./jobs { Job }
import ./protocol { Command }
import ./queries { listing }
import ./roster { Roster }
import ./spans { Minute }
import ./values { Name }

// Returns the reply.
pub fn run(edit roster: Roster, command: Command, now: Minute, pair_after_minutes: Int) -> Text {
  claim if succeeds and (old roster).is_sound(now) { roster.is_sound(now) }
  claim if succeeds { roster.marks_changes(old roster) }
  claim if succeeds { roster.holds_back_leavers(old roster, now) }
  claim if succeeds { roster.sends_nobody_early(old roster, now) }
  claim if succeeds { changes_teams(command, old roster, roster, now) }
  claim if succeeds { changes_waits(command, old roster, roster, now) }
  claim if succeeds { changes_stances(command, old roster, roster) }
  claim if succeeds { changes_absences(command, old roster, roster) }
  claim if succeeds { changes_terms(command, old roster, roster) }
  claim if succeeds { changes_trips(command, old roster, roster) }
  claim if succeeds {
    changes_bookings(command, old roster, roster, pair_after_minutes)
  }

  // The reply lists the jobs that the interpreter came off.
  claim if succeeds and command is :mark_absent(_, _) {
    last Roster.mark_absent returned missed and result == listing(missed)
  }

  claim if succeeds and command is :set_stance(_, _, _) {
    last Roster.set_stance returned lost and result == listing(lost)
  }

  // A RETIME replies with the job's seats.
  claim if succeeds and command is :retime_job(name, _) { result == "OK {roster.seats_on(name)}" }

  match command {
    :set_interpreter(name, skills, rest) => roster.set_interpreter(name, skills, rest, now)
    :mark_absent(name, span) => return listing(roster.mark_absent(name, span, now))
    :mark_present(name, span) => roster.mark_present(name, span)
    :add_client(name) => roster.add_client(name)
    :set_stance(client, name, stance) =>
      return listing(roster.set_stance(client, name, stance, now))
    :add_job(name, clients, place, span, skills) => {
      seats = jobs.seats_for(span, pair_after_minutes)
      roster.add_job(name, Job { clients, place, span, skills, seats })
      return "OK {seats}"
    }
    :retime_job(name, span) => {
      roster.retime_job(name, span, jobs.seats_for(span, pair_after_minutes), now)
      return "OK {roster.job(name).seats}"
    }
    :cancel_job(name) => roster.cancel_job(name, now)
    :set_travel(one, other, minutes) => roster.set_travel(one, other, minutes, now)
    :assign(job, interpreter) => roster.assign(job, interpreter, now)
    :unassign(job, interpreter) => roster.unassign(job, interpreter, now)
  }

  "OK"
}
