// Signing in, and the limits on a connection.
import server/scenarios { start, wait, write_bytes }
import ./scenes { ask, connect, expect_replies, with_server }
import ./setups { with_ann_and_bob }

with scenarios

test "nothing is run without a coordinator's token" {
  with_server(() => {
    first_line = each("AUTH 0123456789abcdef0124", "AUTH", "", "INTERPRETERS")
    reply = write_bytes("stranger", "{first_line}\nINTERPRETER ann asl 15\n", 1s)
    expect reply.bytes() == "ERR auth\n"
    expect reply.is_closed()

    connect("desk")
    expect ask("desk", "INTERPRETERS") == "OK 0"
  })
}

test "each coordinator has their own token, and a connection signs in just once" {
  (danas, lees) = ("d".repeat(20), "e".repeat(20))
  with_ann_and_bob(() => {
    start(["TOKENS=dana:{danas},lee:{lees}"])
    expect_replies("lee", [
      ("AUTH {lees}", "OK lee"),
      ("AUTH {lees}", "ERR unknown"),
      ("AUTH {danas}", "ERR unknown"),
      ("INTERPRETERS", "OK 2\nann asl 15\nbob asl 15"),
    ])
  })
}

test "only a client that has signed in may stay silent for long" {
  with_server(() => {
    connect("desk")
    expect write_bytes("stranger", "", 2m).is_closed()
    wait(3h)
    expect ask("desk", "INTERPRETERS") == "OK 0"
  })
}

test "a coordinator's connection is closed after four silent hours" {
  with_server(() => {
    connect("desk")
    expect not write_bytes("desk", "", 4h - 1m).is_closed()
    expect write_bytes("desk", "", 2m).is_closed()
  })
}

test "a typo keeps the connection open, and a line that's too long closes it" {
  with_server(() => {
    connect("desk")
    typos = concat(["INTERPRETER Ann asl 15\nHELLO\n\n \r\n", [0xff, '\n']])
    reply = write_bytes("desk", concat([typos, "INTERPRETER ann asl 15\n"]), 1s)
    expect reply.bytes() == "ERR bad name\n{"ERR unknown\n".repeat(4)}OK\n"
    expect ask("desk", "INTERPRETERS") == "OK 1\nann asl 15"

    too_long = write_bytes("desk", "{"x".repeat(9_000)}\n", 1s)
    expect too_long.bytes() == "ERR bad line\n"
    expect too_long.is_closed()
  })
}

test "a line may have 8,192 bytes" {
  with_server(() => {
    connect("desk")
    expect ask("desk", "INTERPRETERS".pad_end(8_192)) == "OK 0"
    expect ask("desk", "INTERPRETERS".pad_end(8_193)) == "ERR bad line"
  })
}
