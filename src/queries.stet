// The requests that only read.
import server/store
import ./jobs { Job }
import ./protocol { Query }
import ./rejection { Rejection }
import ./roster { Roster }
import ./spans { Span }
import ./values { list_text, Name }

const max_jobs_listed = 10_000

// Returns the reply.
pub fn run(roster: Roster, query: Query) -> Text {
  match query {
    :interpreters => listing(interpreter_lines(roster))
    :show(name) => "OK {job_line(name, roster.job(name))}"
    :vacancies(span) => job_listing(vacancies(roster, span))
    :schedule(name, span) => {
      roster.check_interpreter(name)
      job_listing(schedule(roster, name, span))
    }
    :absences(name) => {
      absences = roster.interpreter(name).absences.sorted_by(absence => absence.start)
      listing(absences.map(absence => absence.text()))
    }
    :preferences(client) =>
      listing(roster.stances_of(client).map(((name, stance)) => "{name} {stance.name}"))
  }
}

// A reply of several lines begins with their count.
pub fn listing(lines: [Text]) -> Text {
  var reply = "OK {lines.size}"
  for line in lines { reply.add("\n{line}") }
  reply
}

fn interpreter_lines(roster: Roster) -> List<Text> {
  roster.interpreters.all()
    .to_list()
    .map(((name, interpreter)) => { "{name} {list_text(interpreter.skills)} {interpreter.rest}" })
}

fn job_line(name: Name, job: Job) -> Text {
  what = "{list_text(job.clients)} {job.place} {job.span.text()} {list_text(job.skills)}"
  "{name} {what} {job.team.size}/{job.seats} {list_text(job.team)}"
}

fn job_listing(found: [(Name, Job)]) -> Text {
  // Whoever gathers the jobs has to stop once there are too many, since there may be 500,000.
  proved require found.size <= max_jobs_listed + 1

  if found.size > max_jobs_listed { fail Rejection(:long) }
  listing(found.map(((name, job)) => job_line(name, job)))
}

// Takes jobs in order of their start, and stops once it has found too many to list.
fn overlapping<I: store.SavedKey>(
  take rows: store.Iter<Name, Job, store.InMemory, store.ByIndex<I>>,
  span: Span,
) -> List<(Name, Job)> {
  var found = List<(Name, Job)>()
  for row in take rows {
    job = row.value()
    if job.span.overlaps(span) { found.push((row.key(), job)) }
    if found.size > max_jobs_listed { break }
  }

  found
}

fn vacancies(roster: Roster, span: Span) -> List<(Name, Job)> {
  vacant = roster.jobs.all_by(it => it.vacant)
  overlapping(vacant.from(jobs.earliest_start(span.start)).before(span.end), span)
}

fn schedule(roster: Roster, name: Name, span: Span) -> List<(Name, Job)> {
  booked = roster.jobs.all_by(it => it.booked)
  overlapping(booked.from((name, jobs.earliest_start(span.start))).before((name, span.end)), span)
}
