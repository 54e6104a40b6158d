// The requests that only read.
import ./jobs { Job }
import ./protocol { Query }
import ./rejection { Rejection }
import ./roster { Roster }
import ./spans { Span }
import ./values { list_text, Name }

const max_vacancies_listed = 10_000

// Returns the reply.
pub fn run(roster: Roster, query: Query) -> Text {
  match query {
    :interpreters => listing(interpreter_lines(roster))
    :show(name) => "OK {job_line(name, roster.job(name))}"
    :vacancies(span) => listing(vacancy_lines(roster, span))
  }
}

// A reply of several lines begins with their count.
pub fn listing(lines: [Text]) -> Text {
  var reply = "OK {lines.size}"
  for line in lines { reply.add("\n{line}") }
  reply
}

fn interpreter_lines(roster: Roster) -> List<Text> {
  roster.interpreters.all()
    .to_list()
    .map(((name, interpreter)) => { "{name} {list_text(interpreter.skills)} {interpreter.rest}" })
}

fn job_line(name: Name, job: Job) -> Text {
  what = "{list_text(job.clients)} {job.place} {job.span.text()} {list_text(job.skills)}"
  "{name} {what} {job.team.size}/{job.seats} {list_text(job.team)}"
}

fn vacancy_lines(roster: Roster, span: Span) -> List<Text> {
  var lines = List<Text>()
  for row in roster.jobs.all_by(it => it.vacant).from(jobs.earliest_start(span)).before(span.end) {
    job = row.value()
    if not job.span.overlaps(span) { continue }
    if lines.size == max_vacancies_listed { fail Rejection(:long) }
    lines.push(job_line(row.key(), job))
  }

  lines
}
