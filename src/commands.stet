// The requests that write. Each edits a draft of the roster, which is discarded if it's rejected.
import ./protocol { Command }
import ./roster { Roster }

// Returns the reply.
pub fn run(edit roster: Roster, command: Command) -> Text {
  match command {
    :set_interpreter(name, skills, rest) => roster.set_interpreter(name, skills, rest)
  }

  "OK"
}
