// These tests run the real main on a simulated network, disk and clock.
import server/scenarios { power_loss, set_disk_fault, start, wait, write_bytes }

with scenarios

const token = "0123456789abcdef0123"

fn with_server(scenario: fn()) {
  scenarios.run(main, settings: ["TOKENS=dana:{token}", "--listen", "127.0.0.1:8090"], scenario)
}

// Sends a request on the named connection, which stays open. Returns the reply, which is empty if
// there wasn't one.
fn send(connection: Str, request: Str) -> Text {
  write_bytes(connection, "{request}\n", 10s).bytes().utf8_lossy().trim_end()
}

fn sign_in(connection: Str) { expect send(connection, "AUTH {token}") == "OK dana" }

test "nothing is run without a coordinator's token" {
  with_server(() => {
    first_line = each("AUTH 0123456789abcdef0124", "AUTH", "", "INTERPRETERS")
    reply = write_bytes("stranger", "{first_line}\nINTERPRETER ann asl 15\n", 1s)
    expect reply.bytes() == "ERR auth\n"
    expect reply.is_closed()

    sign_in("desk")
    expect send("desk", "INTERPRETERS") == "OK 0"
  })
}

test "only a client that has signed in may stay silent for long" {
  with_server(() => {
    sign_in("desk")
    expect write_bytes("stranger", "", 2m).is_closed()
    wait(3h)
    expect send("desk", "INTERPRETERS") == "OK 0"
  })
}

test "confirmed writes survive a power failure" {
  with_server(() => {
    sign_in("before")
    expect send("before", "INTERPRETER ann asl,legal 15") == "OK"
    power_loss()
    start([])
    sign_in("after")
    expect send("after", "INTERPRETERS") == "OK 1\nann asl,legal 15"
  })
}

test "a write that can't be saved isn't visible to later reads" {
  with_server(() => {
    for connection in ["writer", "reader"] { sign_in(connection) }
    set_disk_fault(:full)
    expect send("writer", "INTERPRETER ann asl 15") == "ERR down"
    expect send("reader", "INTERPRETERS") == "OK 0"
  })
}

test "a bad argument keeps the connection open, and a line that isn't a command closes it" {
  with_server(() => {
    for connection in ["desk", "other"] { sign_in(connection) }
    reply = write_bytes("desk", "INTERPRETER Ann asl 15\nHELLO\nINTERPRETER ann asl 15\n", 1s)
    expect reply.bytes() == "ERR bad name\nERR unknown\n"
    expect reply.is_closed()
    expect send("other", "INTERPRETERS") == "OK 0"
    expect send("other", "x".repeat(9_000)) == "ERR bad line"
  })
}

test "the operator chooses which jobs are long enough to need a pair" {
  settings = ["TOKENS=dana:{token}", "--listen", "127.0.0.1:8090", "--pair-after", "120"]
  scenarios.run(main, settings: settings.map(setting => setting[..]), () => {
    sign_in("desk")
    expect send("desk", "JOB a - hall 2040-03-01T09:00Z 2040-03-01T11:00Z -") == "OK 1"
    expect send("desk", "JOB b - hall 2040-03-01T09:00Z 2040-03-01T11:01Z -") == "OK 2"
  })
}
