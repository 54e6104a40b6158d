// Parses a line into a request. README.md describes the commands.
import ./declines { Decline }
import ./jobs { JobSpan }
import ./rejection { Rejection }
import ./spans { Minute, Span }
import ./values { Depth, Name, RestMinutes, Stance, TravelMinutes }

const max_names_in_list = 32

pub type FetchCount = Int where 1 <= it <= 1_000

pub type Request = query(Query) | command(Command) | session(SessionRequest)

// A request that reads the roster.
pub type Query =
  | interpreters
  | show(job: Name)
  | vacancies(Span)
  | schedule(interpreter: Name, span: Span)
  | absences(interpreter: Name)
  | preferences(client: Name)

// A request that changes the roster.
pub type Command =
  | set_interpreter(name: Name, skills: List<Name>, rest: RestMinutes)
  | mark_absent(name: Name, span: Span)
  | mark_present(name: Name, span: Span)
  | add_client(name: Name)
  | set_stance(client: Name, interpreter: Name, stance: Stance)
  | add_job(name: Name, clients: List<Name>, place: Name, span: JobSpan, skills: List<Name>)
  | retime_job(name: Name, span: JobSpan)
  | cancel_job(name: Name)
  | set_travel(one: Name, other: Name, minutes: TravelMinutes)
  | assign(job: Name, interpreter: Name)
  | unassign(job: Name, interpreter: Name)

// A request about the connection's own session.
pub type SessionRequest =
  | cover(vacancy: Name, depth: Depth)
  | fetch(count: FetchCount)
  | decline(Decline)
  | try_chain(number: Int)
  | preview(Query)
  | calls
  | agree(interpreter: Name)
  | keep
  | plan
  | drop(vacancy: Name)
  | commit
  | close

pub fn parse(line: [u8]) -> Request {
  text = line.utf8() else fail Rejection(:unknown)
  words = text.words().list()
  match words[..] {
    ["INTERPRETER", name, skills, rest] =>
      :command(:set_interpreter(parse_name(name), parse_names(skills), parse_rest(rest)))
    ["ABSENT", name, start, end] => :command(:mark_absent(parse_name(name), parse_span(start, end)))
    ["PRESENT", name, start, end] =>
      :command(:mark_present(parse_name(name), parse_span(start, end)))
    ["CLIENT", name] => :command(:add_client(parse_name(name)))
    ["PREFERENCE", client, interpreter, stance] =>
      :command(:set_stance(parse_name(client), parse_name(interpreter), parse_stance(stance)))
    ["JOB", name, clients, place, start, end, skills] => :command(
      :add_job(
        parse_name(name),
        parse_names(clients),
        parse_name(place),
        parse_job_span(start, end),
        parse_names(skills),
      )
    )
    ["RETIME", job, start, end] =>
      :command(:retime_job(parse_name(job), parse_job_span(start, end)))
    ["CANCEL", job] => :command(:cancel_job(parse_name(job)))
    ["TRAVEL", one, other, minutes] =>
      :command(:set_travel(parse_name(one), parse_name(other), parse_travel(minutes)))
    ["ASSIGN", job, interpreter] => :command(:assign(parse_name(job), parse_name(interpreter)))
    ["UNASSIGN", job, interpreter] => :command(:unassign(parse_name(job), parse_name(interpreter)))
    ["COVER", job, depth] => :session(:cover(parse_name(job), parse_depth(depth)))
    ["FETCH", count] => :session(:fetch(parse_count(count)))
    ["DECLINE", interpreter] => :session(:decline(Decline { interpreter: parse_name(interpreter) }))
    ["DECLINE", interpreter, job] =>
      :session(:decline(Decline { interpreter: parse_name(interpreter), job: parse_name(job) }))
    ["TRY", number] => :session(:try_chain(parse_number(number)))
    ["PREVIEW", word, ..] if is_command(word) => :session(:preview(parse_query(words[1..])))
    ["CALLS"] => :session(:calls)
    ["AGREE", interpreter] => :session(:agree(parse_name(interpreter)))
    ["KEEP"] => :session(:keep)
    ["PLAN"] => :session(:plan)
    ["DROP", vacancy] => :session(:drop(parse_name(vacancy)))
    ["COMMIT"] => :session(:commit)
    ["CLOSE"] => :session(:close)
    else => :query(parse_query(words))
  }
}

// The rest of the line needn't be well formed.
pub fn is_try(line: [u8]) -> Bool { line.words().first() is some(word) and word == "TRY" }

fn parse_query(words: [Str]) -> Query {
  match words {
    ["INTERPRETERS"] => :interpreters
    ["SHOW", job] => :show(parse_name(job))
    ["VACANCIES", start, end] => :vacancies(parse_span(start, end))
    ["SCHEDULE", interpreter, start, end] =>
      :schedule(parse_name(interpreter), parse_span(start, end))
    ["ABSENCES", interpreter] => :absences(parse_name(interpreter))
    ["PREFERENCES", client] => :preferences(parse_name(client))
    [word, ..] if is_command(word) => fail Rejection(:args)
    else => fail Rejection(:unknown)
  }
}

fn is_command(word: Str) -> Bool {
  word is "INTERPRETER" | "ABSENT" | "PRESENT" | "CLIENT" | "PREFERENCE" | "JOB" | "CANCEL"
    | "TRAVEL" | "ASSIGN" | "UNASSIGN" | "INTERPRETERS" | "SHOW" | "VACANCIES" | "SCHEDULE"
    | "ABSENCES" | "PREFERENCES" | "COVER" | "FETCH" | "DECLINE" | "TRY" | "PREVIEW" | "AGREE"
    | "CALLS" | "KEEP" | "PLAN" | "DROP" | "COMMIT" | "CLOSE" | "RETIME"
}

fn parse_name(word: Str) -> Name { Name.of(word) else fail Rejection(:bad, "name") }

// Reads what `values.list_text` writes.
fn parse_names(word: Str) -> List<Name> {
  var names = List<Name>()
  if word == "-" { return names }
  for part in word.split(',') {
    names.push_unique(parse_name(part))
    if names.size > max_names_in_list { fail Rejection(:bad, "list") }
  }

  names
}

fn parse_number(word: Str) -> Int { word.parse_digits(10) else fail Rejection(:bad, "number") }

fn parse_rest(word: Str) -> RestMinutes {
  RestMinutes.of(parse_number(word)) else fail Rejection(:bad, "rest")
}

fn parse_travel(word: Str) -> TravelMinutes {
  TravelMinutes.of(parse_number(word)) else fail Rejection(:bad, "travel")
}

fn parse_depth(word: Str) -> Depth {
  Depth.of(parse_number(word)) else fail Rejection(:bad, "depth")
}

fn parse_count(word: Str) -> FetchCount {
  FetchCount.of(parse_number(word)) else fail Rejection(:bad, "count")
}

fn parse_stance(word: Str) -> Stance {
  Stance.from_name(word) else fail Rejection(:bad, "preference")
}

fn parse_time(word: Str) -> Minute { spans.parse_minute(word) else fail Rejection(:bad, "time") }

fn parse_span(start_word: Str, end_word: Str) -> Span {
  (start, end) = (parse_time(start_word), parse_time(end_word))
  if start >= end { fail Rejection(:bad, "span") }
  Span { start, end }
}

fn parse_job_span(start: Str, end: Str) -> JobSpan {
  JobSpan.of(parse_span(start, end)) else fail Rejection(:bad, "span")
}
