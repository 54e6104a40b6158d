// Handles one connection. A write gets its reply only once it's on disk.
import error
import net
import server/auth_throttle
import server/config
import server/listener
import server/rules
import server/saved_state
import ./commands
import ./desk { Desk }
import ./protocol
import ./queries
import ./rejection { Rejection }
import ./roster { database }
import ./spans { minute_of }

const max_line_size = 8_192

// A coordinator is silent while they wait for people to call back.
const signed_in_idle_timeout = 4h

pub const options: listener.Options = listener.Options {
  request_read_timeout: 30s,
  shutdown_timeout: 4s,
  memory_per_connection: 16 << 20,  // for a session's search
}

pub data Settings { tokens: config.Tokens, pair_after_minutes: Int }

pub fn handle_connection(edit connection: listener.Connection, settings: Settings) {
  // Nothing is read or written for a connection until it has signed in.
  claim never uses saved_state.Store except [respond]
  claim before respond { sign_in returned true }

  if not sign_in(edit connection, settings.tokens) { return }

  var desk = Desk()
  loop {
    connection.mark_idle()  // A shutdown doesn't wait for a connection that is between requests.
    line = connection.read_line(max_line_size)
    reply = respond(edit desk, line, settings) catch e {
      match e {
        Rejection(rejection) => rejection.reply()
        error.Error(failure) => {
          Log.line("can't save a change: {failure}")
          return connection.send("ERR down\n")
        }
      }
    }

    connection.send("{reply}\n")
  }
}

// Reads the first line, and returns whether it has a coordinator's token.
fn sign_in(edit connection: listener.Connection, tokens: config.Tokens) -> Bool {
  claim if succeeds and result { auth_throttle.verify_token_text returned :valid(_) }

  line = connection.read_line(max_line_size).utf8_lossy()
  outcome: auth_throttle.Outcome<Text> = match line.words().list()[..] {
    ["AUTH", token] => auth_throttle.verify_token_text(connection.socket, token, tokens)
    else => :invalid
  }

  match outcome {
    :valid(coordinator) => {
      connection.send("OK {coordinator}\n")
      connection.idle_timeout = signed_in_idle_timeout
      return true
    }
    :invalid => connection.send("ERR auth\n")
    :try_later => connection.send("ERR busy\n")
  }

  false
}

pub fn send_goodbye(socket: net.Conn, reason: listener.EndReason) {
  match reason {
    :full => _ = Net.write(socket, "ERR busy\n")
    :too_long => _ = Net.write(socket, "ERR bad line\n")
    :draining | :idle | :stopped(_) | :closed | :aborted => {}
  }
}

fn respond(edit desk: Desk, line: [u8], settings: Settings) -> Text {
  // Whatever a TRY is refused for, no earlier chain is left to be kept or committed in its place.
  claim if fails and protocol.is_try(line) { not desk.has_trial() }

  match protocol.parse(line) {
    :query(query) => queries.run(database.state(), query)
    :session(request) => desk.run(request)
    :command(command) => database.change(rules.no_caller(), (roster, tx) => {
      commands.run(edit roster, command, minute_of(tx.now), settings.pair_after_minutes)
    })
  }
}
