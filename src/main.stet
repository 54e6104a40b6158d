// TOKENS=name:token,… chains --listen HOST:PORT [--data DIR] [--pair-after MINUTES]
//
// A server that schedules sign language interpreters. README.md describes its protocol.
import cli
import net
import system
import tasks
import server/config
import server/listener
import server/saved_state
import ./jobs
import ./roster { database }
import ./talk

type JobMinutes = Int where 0 <= it <= jobs.max_job_minutes

data Options is cli.Cli {
  listen: net.Address,          // where coordinators connect
  data: cli.File?,              // the folder that holds the roster (data by default)
  pair_after: JobMinutes = 60,  // a job of more minutes than this needs two interpreters
}

fn run_listener(address: net.Address, settings: talk.Settings) {
  has_listened = listener.serve(
    address.host,
    address.port,
    talk.options,
    port => Console.line("listening on {address.line_with_port(port)}"),
    connection => talk.handle_connection(edit connection, settings),
    talk.send_goodbye,
  )
  if not has_listened { tasks.quit(1) }
}

// The exit code is 2 for a bad setting, 3 if the data is in use, 4 if it's damaged, and 1 for any
// other failure.
fn main() {
  system.private_file_modes()  // so that this machine's other users can't read what it saves
  options = cli.read<Options>("chains")
  tokens = config.tokens_from_env("TOKENS")
  settings = talk.Settings { tokens, pair_after_minutes: options.pair_after }
  data: Path = options.data?.path() else "data"
  with saved_state.Store = database.open_in(data) {
    database.upkeep().run(() => run_listener(options.listen, settings))
  }
}
