// The requests that only read.
import ./protocol { Query }
import ./roster { Roster }
import ./values { list_text }

// Returns the reply.
pub fn run(roster: Roster, query: Query) -> Text {
  match query {
    :interpreters => listing(interpreter_lines(roster))
  }
}

// A reply of several lines begins with their count.
pub fn listing(lines: [Text]) -> Text {
  var reply = "OK {lines.size}"
  for line in lines { reply.add("\n{line}") }
  reply
}

fn interpreter_lines(roster: Roster) -> List<Text> {
  roster.interpreters.all()
    .to_list()
    .map(((name, interpreter)) => { "{name} {list_text(interpreter.skills)} {interpreter.rest}" })
}
