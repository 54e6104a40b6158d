// These tests run the real main on a simulated network, disk and clock.
import server/scenarios { power_loss, set_disk_fault, start, write_bytes }

with scenarios

fn with_server(scenario: fn()) {
  scenarios.run(main, settings: ["--listen", "127.0.0.1:8090"], scenario)
}

// Sends a request on the named connection, which stays open. Returns the reply, which is empty if
// there wasn't one.
fn send(connection: Str, request: Str) -> Text {
  write_bytes(connection, "{request}\n", 10s).bytes().utf8_lossy().trim_end()
}

test "confirmed writes survive a power failure" {
  with_server(() => {
    expect send("before", "INTERPRETER ann asl,legal 15") == "OK"
    power_loss()
    start([])
    expect send("after", "INTERPRETERS") == "OK 1\nann asl,legal 15"
  })
}

test "a write that can't be saved isn't visible to later reads" {
  with_server(() => {
    set_disk_fault(:full)
    expect send("writer", "INTERPRETER ann asl 15") == "ERR down"
    expect send("reader", "INTERPRETERS") == "OK 0"
  })
}

test "a bad argument keeps the connection open, and a line that isn't a command closes it" {
  with_server(() => {
    reply = write_bytes("desk", "INTERPRETER Ann asl 15\nHELLO\nINTERPRETER ann asl 15\n", 1s)
    expect reply.bytes() == "ERR bad name\nERR unknown\n"
    expect reply.is_closed()
    expect send("other", "INTERPRETERS") == "OK 0"
    expect send("other", "x".repeat(9_000)) == "ERR bad line"
  })
}
