// The wait that someone has after they come off a job that has begun. README.md gives its terms.
part of roster

// Someone is sent to a job that they're joining, or that's being given a new start. They're staying
// if they're already on it, and it keeps its start.
type Posting = sent | staying

// Does nothing if the job hasn't begun, or if they have a wait that began later.
fn Roster.start_wait(edit self, name: Name, job_name: Name, job: Job, now: Minute) {
  if not job.has_begun(now) { return }

  interpreter = @interpreter(name)
  left_at = min(now, job.span.end)
  if interpreter.wait is some(latest) and latest.left_at > left_at { return }
  wait = Wait { job_name, place: job.place, job_start: job.span.start, left_at }
  @interpreters.put(name, Interpreter { ..interpreter, wait })
}

// Returns the job that the interpreter has left, if this one starts too soon after that.
pub fn Roster.wait_clash(
  self,
  interpreter: Interpreter,
  job_name: Name,
  job: Job,
  now: Minute,
) -> Name? {
  wait = try interpreter.wait
  is_going_back = wait.job_name == job_name and wait.place == job.place
  if is_going_back or job.has_ended(now) { return none }
  if @can_reach(wait.place, wait.left_at, job, interpreter.rest) { none } else { wait.job_name }
}

fn Roster.check_wait(
  self,
  name: Name,
  interpreter: Interpreter,
  job_name: Name,
  job: Job,
  posting: Posting,
  now: Minute,
) {
  proved require @interpreters.row(name) == some(interpreter)
  claim succeeds == (job.span.end <= now or @wait_allows(name, job_name, job, posting))

  // If they stay on a job that started before the one that they left, it's an overrun, and they're
  // already there.
  is_earlier = interpreter.wait is some(wait) and job.span.start < wait.job_start
  if posting is :staying and is_earlier { return }

  if @wait_clash(interpreter, job_name, job, now) is some(left) {
    fail Rejection(:clash, "{name} {job_name} {left}")
  }
}
