// Parses a line into a request. README.md describes the commands.
import ./rejection { Rejection }
import ./values { Name, RestMinutes }

const max_names_in_list = 32

pub type Request = query(Query) | command(Command)

// A request that reads the roster.
pub type Query = | interpreters

// A request that changes the roster.
pub type Command = | set_interpreter(name: Name, skills: List<Name>, rest: RestMinutes)

pub fn parse(line: [u8]) -> Request {
  text = line.utf8() else fail Rejection(:unknown)
  match text.words().list()[..] {
    ["INTERPRETER", name, skills, rest] =>
      :command(:set_interpreter(parse_name(name), parse_names(skills), parse_rest(rest)))
    ["INTERPRETERS"] => :query(:interpreters)
    [word, ..] if is_command(word) => fail Rejection(:args)
    else => fail Rejection(:unknown)
  }
}

fn is_command(word: Str) -> Bool { word is "INTERPRETER" | "INTERPRETERS" }

fn parse_name(word: Str) -> Name { Name.of(word) else fail Rejection(:bad, "name") }

// Reads what `values.list_text` writes.
fn parse_names(word: Str) -> List<Name> {
  var names = List<Name>()
  if word == "-" { return names }
  for part in word.split(',') {
    names.push_unique(parse_name(part))
    if names.size > max_names_in_list { fail Rejection(:bad, "list") }
  }

  names
}

fn parse_number(word: Str) -> Int { word.parse_digits(10) else fail Rejection(:bad, "number") }

fn parse_rest(word: Str) -> RestMinutes {
  RestMinutes.of(parse_number(word)) else fail Rejection(:bad, "rest")
}
