// Parses a line into a request. README.md describes the commands.
import ./declines { Decline }
import ./jobs { JobSpan }
import ./rejection { Rejection }
import ./spans { Minute, Span }
import ./values { Depth, Name, RestMinutes, Stance, TravelMinutes }

const max_names_in_list = 32

pub type FetchCount = Int where 1 <= it <= 1_000

pub type Request = query(Query) | command(Command) | session(SessionRequest)

// A request that reads the roster.
pub type Query =
  | interpreters
  | show(job: Name)
  | vacancies(Span)
  | schedule(interpreter: Name, span: Span)
  | absences(interpreter: Name)
  | preferences(client: Name)

// A request that changes the roster.
pub type Command =
  | set_interpreter(name: Name, skills: List<Name>, rest: RestMinutes)
  | mark_absent(name: Name, span: Span)
  | mark_present(name: Name, span: Span)
  | add_client(name: Name)
  | set_stance(client: Name, interpreter: Name, stance: Stance)
  | add_job(name: Name, clients: List<Name>, place: Name, span: JobSpan, skills: List<Name>)
  | retime_job(name: Name, span: JobSpan)
  | cancel_job(name: Name)
  | set_travel(one: Name, other: Name, minutes: TravelMinutes)
  | assign(job: Name, interpreter: Name)
  | unassign(job: Name, interpreter: Name)

// A request about the connection's own session.
pub type SessionRequest =
  | cover(vacancy: Name, depth: Depth)
  | fetch(count: FetchCount)
  | decline(Decline)
  | try_chain(Pick)
  | preview(Query)
  | calls
  | agree(interpreter: Name)
  | keep
  | plan
  | drop(vacancy: Name)
  | commit
  | close

// What follows TRY. A malformed one is passed on to the desk, since it ends the trial all the same.
pub type Pick = number(Int) | malformed(Rejection)

pub fn parse(line: [u8]) -> Request {
  claim if is_try(line) { succeeds and result is :session(:try_chain(_)) }

  words = line.words().list()
  first = words.first() else fail Rejection(:unknown)
  if first == "TRY" { return :session(:try_chain(parse_pick(words[1..]))) }

  (verb, args) = (as_text(first), words[1..].map(word => as_text(word)))
  if parse_query(verb, args) is some(query) { return :query(query) }
  if parse_command(verb, args) is some(command) { return :command(command) }
  :session(parse_session_request(verb, args) else fail Rejection(:unknown))
}

// The rest of the line needn't be well formed.
pub spec fn is_try(line: [u8]) -> Bool { line.words().first() is some(word) and word == "TRY" }

// ## The requests

// Each of these three returns none if the verb isn't one of its own.
fn parse_query(verb: Str, args: [Str]) -> Query? {
  match verb {
    "INTERPRETERS" => without_args(Query.interpreters, args)
    "SHOW" => :show(parse_name(only(args)))
    "VACANCIES" => {
      [start, end] = args else fail Rejection(:args)
      :vacancies(parse_span(start, end))
    }
    "SCHEDULE" => {
      [interpreter, start, end] = args else fail Rejection(:args)
      :schedule(parse_name(interpreter), parse_span(start, end))
    }
    "ABSENCES" => :absences(parse_name(only(args)))
    "PREFERENCES" => :preferences(parse_name(only(args)))
    else => none
  }
}

fn parse_command(verb: Str, args: [Str]) -> Command? {
  match verb {
    "INTERPRETER" => {
      [name, skills, rest] = args else fail Rejection(:args)
      :set_interpreter(parse_name(name), parse_names(skills), parse_rest(rest))
    }
    "ABSENT" => {
      [name, start, end] = args else fail Rejection(:args)
      :mark_absent(parse_name(name), parse_span(start, end))
    }
    "PRESENT" => {
      [name, start, end] = args else fail Rejection(:args)
      :mark_present(parse_name(name), parse_span(start, end))
    }
    "CLIENT" => :add_client(parse_name(only(args)))
    "PREFERENCE" => {
      [client, interpreter, stance] = args else fail Rejection(:args)
      :set_stance(parse_name(client), parse_name(interpreter), parse_stance(stance))
    }
    "JOB" => {
      [name, clients, place, start, end, skills] = args else fail Rejection(:args)
      :add_job(
        parse_name(name),
        parse_names(clients),
        parse_name(place),
        parse_job_span(start, end),
        parse_names(skills),
      )
    }
    "RETIME" => {
      [job, start, end] = args else fail Rejection(:args)
      :retime_job(parse_name(job), parse_job_span(start, end))
    }
    "CANCEL" => :cancel_job(parse_name(only(args)))
    "TRAVEL" => {
      [one, other, minutes] = args else fail Rejection(:args)
      :set_travel(parse_name(one), parse_name(other), parse_travel(minutes))
    }
    "ASSIGN" => {
      [job, interpreter] = args else fail Rejection(:args)
      :assign(parse_name(job), parse_name(interpreter))
    }
    "UNASSIGN" => {
      [job, interpreter] = args else fail Rejection(:args)
      :unassign(parse_name(job), parse_name(interpreter))
    }
    else => none
  }
}

fn parse_session_request(verb: Str, args: [Str]) -> SessionRequest? {
  match verb {
    "COVER" => {
      [job, depth] = args else fail Rejection(:args)
      :cover(parse_name(job), parse_depth(depth))
    }
    "FETCH" => :fetch(parse_count(only(args)))
    "DECLINE" => :decline(parse_decline(args))
    "PREVIEW" => {
      inner = args.first() else fail Rejection(:args)
      :preview(parse_query(inner, args[1..]) else fail Rejection(:args))
    }
    "CALLS" => without_args(SessionRequest.calls, args)
    "AGREE" => :agree(parse_name(only(args)))
    "KEEP" => without_args(SessionRequest.keep, args)
    "PLAN" => without_args(SessionRequest.plan, args)
    "DROP" => :drop(parse_name(only(args)))
    "COMMIT" => without_args(SessionRequest.commit, args)
    "CLOSE" => without_args(SessionRequest.close, args)
    else => none
  }
}

// ## Their arguments

fn as_text(word: [u8]) -> Str { word.utf8() else fail Rejection(:unknown) }

fn without_args<T>(take request: T, args: [Str]) -> T {
  if not args.is_empty() { fail Rejection(:args) }
  request
}

fn only(args: [Str]) -> Str {
  [word] = args else fail Rejection(:args)
  word
}

fn parse_pick(words: [[u8]]) -> Pick {
  number = parse_number(only(words.map(word => as_text(word)))) catch rejection {
    return :malformed(rejection)
  }

  :number(number)
}

fn parse_decline(args: [Str]) -> Decline {
  match args {
    [interpreter] => Decline { interpreter: parse_name(interpreter) }
    [interpreter, job] => Decline { interpreter: parse_name(interpreter), job: parse_name(job) }
    else => fail Rejection(:args)
  }
}

fn parse_name(word: Str) -> Name { Name.of(word) else fail Rejection(:bad, "name") }

// Reads what `values.list_text` writes.
fn parse_names(word: Str) -> List<Name> {
  var names = List<Name>()
  if word == "-" { return names }
  for part in word.split(',') {
    names.push_unique(parse_name(part))
    if names.size > max_names_in_list { fail Rejection(:bad, "list") }
  }

  names
}

fn parse_number(word: Str) -> Int { word.parse_digits(10) else fail Rejection(:bad, "number") }

fn parse_rest(word: Str) -> RestMinutes {
  RestMinutes.of(parse_number(word)) else fail Rejection(:bad, "rest")
}

fn parse_travel(word: Str) -> TravelMinutes {
  TravelMinutes.of(parse_number(word)) else fail Rejection(:bad, "travel")
}

fn parse_depth(word: Str) -> Depth {
  Depth.of(parse_number(word)) else fail Rejection(:bad, "depth")
}

fn parse_count(word: Str) -> FetchCount {
  FetchCount.of(parse_number(word)) else fail Rejection(:bad, "count")
}

fn parse_stance(word: Str) -> Stance {
  Stance.from_name(word) else fail Rejection(:bad, "preference")
}

fn parse_time(word: Str) -> Minute { spans.parse_minute(word) else fail Rejection(:bad, "time") }

fn parse_span(start_word: Str, end_word: Str) -> Span {
  (start, end) = (parse_time(start_word), parse_time(end_word))
  if start >= end { fail Rejection(:bad, "span") }
  Span { start, end }
}

fn parse_job_span(start: Str, end: Str) -> JobSpan {
  JobSpan.of(parse_span(start, end)) else fail Rejection(:bad, "span")
}
