// Who may work which job, and putting them on it or taking them off.
part of roster

// ## Schedules

// Returns the interpreter's jobs that start in this range of minutes, in order.
fn Roster.jobs_starting(self, name: Name, from: Int, before: Int) -> List<(Name, Job)> {
  claim every found in result {
    @jobs.row(found.0) == some(found.1) and found.1.team.has(name)
  }

  claim every found in result { found.1.span.start < before }
  claim every job_name: Name {
    if @jobs.row(job_name) is some(job) and job.team.has(name) and from <= job.span.start < before {
      result.has((job_name, job))
    }
  }

  @jobs.all_by(it => it.booked).from((name, from)).before((name, before)).to_list()
}

// Returns the interpreter's jobs that end after one minute and start before another, in order.
fn Roster.jobs_between(self, name: Name, after: Int, before: Int) -> List<(Name, Job)> {
  var found = @jobs_starting(name, earliest_start(after), before)
  found.retain(((_, job)) => after < job.span.end)
  found
}

pub fn Roster.jobs_during(self, name: Name, span: Span) -> List<(Name, Job)> {
  @jobs_between(name, span.start, span.end)
}

// Returns the interpreter's jobs that haven't ended.
fn Roster.jobs_ahead(self, name: Name, now: Minute) -> List<(Name, Job)> {
  claim every found in result {
    @jobs.row(found.0) == some(found.1) and found.1.team.has(name) and now < found.1.span.end
  }

  claim every job_name: Name {
    if @jobs.row(job_name) is some(job) and job.team.has(name) and now < job.span.end {
      result.has((job_name, job))
    }
  }

  @jobs_between(name, now, Int.max_value())
}

// ## Travel and rest

// Whether someone who leaves the place in that minute can travel, rest and start the job.
fn Roster.can_reach(self, from: Name, left_at: Minute, job: Job, rest: RestMinutes) -> Bool {
  spare = job.span.start - left_at - rest

  // Most jobs overlap or are far apart, and then the route needn't be looked up.
  if spare < 0 { return false }
  spare >= max_travel_minutes or spare >= @travel_minutes(from, job.place)
}

pub fn Roster.can_work_both(self, one: Job, other: Job, rest: RestMinutes) -> Bool {
  @can_reach(one.place, one.span.end, other, rest)
    or @can_reach(other.place, other.span.end, one, rest)
}

// Returns the interpreter's jobs that they couldn't work as well as this one. It has the job itself
// if they're on it.
pub fn Roster.clashes(self, name: Name, rest: RestMinutes, job: Job) -> List<(Name, Job)> {
  reach = max_travel_minutes + rest
  @jobs_starting(name, earliest_start(job.span.start - reach), job.span.end + reach)
    .filter(((_, other)) => not @can_work_both(job, other, rest))
}

// ## Assignments

// Says why the interpreter couldn't work the job even if they had no others.
pub fn Roster.obstacle(self, name: Name, interpreter: Interpreter, job: Job) -> Reason? {
  if not job.skills.all(skill => interpreter.skills.has(skill)) { return :unskilled }
  if interpreter.absences.any(absence => absence.overlaps(job.span)) { return :absent }
  if job.clients.any(client => @stance(client, name) is :excluded) { return :excluded }
  none
}

// Checks their skills, absences and exclusions, then their other jobs, and then their wait.
fn Roster.check_can_work(
  self,
  name: Name,
  interpreter: Interpreter,
  job_name: Name,
  job: Job,
  posting: Posting,
  now: Minute,
) {
  proved require @interpreters.row(name) == some(interpreter)
  claim if succeeds { @can_work(name, job_name, job) }
  claim if succeeds and now < job.span.end { @wait_allows(name, job_name, job, posting) }

  if @obstacle(name, interpreter, job) is some(reason) {
    fail Rejection(reason, "{name} {job_name}")
  }

  for (other_name, _) in @clashes(name, interpreter.rest, job) {
    if other_name != job_name { fail Rejection(:clash, "{name} {job_name} {other_name}") }
  }

  @check_wait(name, interpreter, job_name, job, posting, now)
}

// This is the only way onto a job's team.
pub fn Roster.assign(edit self, job_name: Name, name: Name, now: Minute) {
  claim if succeeds { @has_same_facts(old self) and @has_same_waits(old self) }
  claim if succeeds { @marks_changes(old self) }
  claim if succeeds { @sends_nobody_early(old self, now) }
  claim if succeeds and (old self).is_sound(now) { @is_sound(now) }

  claim if succeeds {
    every other: Name {
      @seats_on(other) == (old self).seats_on(other)
        and @team_size(other) >= (old self).team_size(other)
    }
  }

  claim if succeeds {
    every who: Name, other: Name {
      @is_on(who, other) == ((old self).is_on(who, other) or (who == name and other == job_name))
    }
  }

  var job = @job(job_name)
  if job.team.has(name) { fail Rejection(:assigned, "{name} {job_name}") }
  if job.is_covered() { fail Rejection(:covered, job_name) }
  @check_can_work(name, @interpreter(name), job_name, job, :sent, now)

  job.team.push(name)
  @save_job(job_name, job)
  @note_schedule_change(name)
}

pub fn Roster.unassign(edit self, job_name: Name, name: Name, now: Minute) {
  claim if succeeds { @has_same_facts(old self) }
  claim if succeeds { @marks_changes(old self) }
  claim if succeeds and (old self).is_sound(now) { @is_sound(now) }

  claim if succeeds { @records_waits(old self, now) }
  claim if succeeds { @jobs.differs_only_at(old @jobs, job_name) }
  claim if succeeds { @seats_on(job_name) == (old self).seats_on(job_name) }
  claim if succeeds {
    every who: Name {
      @is_on(who, job_name) == ((old self).is_on(who, job_name) and who != name)
    }
  }

  var job = @job(job_name)
  seat = job.team.find(name) else fail Rejection(:unassigned, "{name} {job_name}")
  _ = job.team.remove(seat)
  @save_job(job_name, job)
  @note_leaving(name, job_name, job, now)
}

// Every way off a job's team calls this.
fn Roster.note_leaving(edit self, name: Name, job_name: Name, job: Job, now: Minute) {
  @note_schedule_change(name)
  @start_wait(name, job_name, job, now)
}

// Takes the interpreter off these jobs.
pub fn Roster.release(edit self, name: Name, job_names: [Name], now: Minute) {
  claim if succeeds { @has_same_facts(old self) }
  claim if succeeds { @marks_changes(old self) }
  claim if succeeds and (old self).is_sound(now) { @is_sound(now) }

  claim if succeeds {
    every job_name: Name {
      @seats_on(job_name) == (old self).seats_on(job_name)
        and (job_names.has(job_name) or @jobs.row(job_name) == (old self).jobs.row(job_name))
    }
  }

  claim if succeeds { @has_released(old self, name, job_names) }
  claim if succeeds { @records_waits(old self, now) }

  for i, job_name in job_names {
    // The jobs keep their places and times, and only this person comes off any.
    invariant @has_same_bookings(old self) and @has_released(old self, name, job_names[..i])

    spec earlier = self
    @unassign(job_name, name, now)

    // So each wait comes from an earlier turn or from this one.
    prove every other: Name {
      @span_of(other) == (old self).span_of(other) and earlier.span_of(other) == @span_of(other)
    }

    prove every who: Name, other: Name {
      @wait_from(old self, who, other, now)
        == (earlier.wait_from(old self, who, other, now) else @wait_from(earlier, who, other, now))
    }
  }
}
