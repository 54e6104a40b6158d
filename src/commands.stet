// The requests that write. Each edits a draft of the roster, which is discarded if it's rejected.
import ./jobs { Job }
import ./protocol { Command }
import ./roster { Roster }

// Returns the reply.
pub fn run(edit roster: Roster, command: Command, pair_after_minutes: Int) -> Text {
  match command {
    :set_interpreter(name, skills, rest) => roster.set_interpreter(name, skills, rest)
    :add_client(name) => roster.add_client(name)
    :add_job(name, clients, place, span, skills) => {
      seats = jobs.seats_for(span, pair_after_minutes)
      roster.add_job(name, Job { clients, place, span, skills, seats })
      return "OK {seats}"
    }
    :cancel_job(name) => roster.cancel_job(name)
  }

  "OK"
}
