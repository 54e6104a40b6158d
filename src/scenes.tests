// Helpers for scenes, which are tests that run the real main on a simulated network, disk and
// clock.
import time
import server/scenarios { move_clock, power_loss, start, write_bytes }
import ./helpers { with_dates }
import ./main

const token = "0123456789abcdef0123"
const address = "127.0.0.1:8090"

// ## The server

pub fn with_server(scenario: fn()) {
  scenarios.run(main.main, settings: ["TOKENS=dana:{token}", "--listen", address], scenario)
}

pub fn restart_with_pair_after(minutes: Int) {
  start(["--listen", address, "--pair-after", "{minutes}"])
}

// The power fails and the server starts again, so this has to name a new connection.
pub fn cut_power_and_connect(connection: Str) {
  power_loss()
  start([])
  connect(connection)
}

// Sets the server's clock to this time on the day of the jobs.
pub fn set_clock(time_of_day: Str) {
  moment = time.parse("2040-03-01T{time_of_day}Z") else panic("it's a time")
  move_clock(moment - Clock.now())
}

// ## Requests

// Sends a request on the named connection, which stays open. Returns the reply, which is empty if
// there wasn't one.
pub fn ask(connection: Str, request: Str) -> Text {
  write_bytes(connection, "{with_dates(request)}\n", 10s).bytes().utf8_lossy().trim_end()
}

// Opens a connection with this name, and signs in.
pub fn connect(connection: Str) { expect ask(connection, "AUTH {token}") == "OK dana" }

// Each of them has to be accepted.
pub fn send_all(connection: Str, requests: [Text]) {
  for request in requests {
    expect (request, ask(connection, request).first_bytes(2)) == (request, "OK")
  }
}

pub fn expect_replies(connection: Str, exchanges: [(Str, Str)]) {
  for (request, reply) in exchanges {
    expect (request, ask(connection, request)) == (request, "{reply}")
  }
}

pub fn replies_to(connection: Str, requests: [Text]) -> List<Text> {
  requests.map(request => ask(connection, request))
}

// Returns the teams of the ladder's three jobs, or of others. The request is SHOW or PREVIEW SHOW.
pub fn teams(
  connection: Str,
  request: Str = "SHOW",
  jobs: [Str] = ["trial", "exam", "talk"],
) -> Text {
  jobs
    .map(job => {
      reply = ask(connection, "{request} {job}")
      expect reply.starts_with("OK ")
      "{reply.cut_last(' ').1 else ""}"
    })
    .join(" ")
}
