// Giving a job new times.
part of roster

// The job keeps its team, even if that takes more seats. Fails if one of them couldn't work the new
// times.
pub fn Roster.retime_job(edit self, name: Name, span: JobSpan, seats: Seats, now: Minute) {
  claim if succeeds and (old self).is_sound(now) { @is_sound(now) }
  claim if succeeds {
    (old @jobs).row(name) is some(was)
      and @jobs.row(name) is some(job)
      and job == Job { ..was, span, seats: max(seats, was.team.size), changed_at: job.changed_at }
      and @jobs.differs_only_at(old @jobs, name)
  }

  claim if succeeds { @has_same_terms(old self) and @has_same_absences(old self) }
  claim if succeeds { @records_waits(old self, now) }
  claim if succeeds { @marks_changes(old self) }
  claim if succeeds { @sends_nobody_early(old self, now) }

  // It never squeezes anyone's travel and rest, even between two jobs that have ended.
  claim if succeeds and @has_two_way_routes() {
    every who: Name, other: Name {
      if other != name and (old self).has_time_between(who, name, other) {
        @has_time_between(who, name, other)
      }
    }
  }

  was = @job(name)
  job = Job { ..was, span, seats: max(seats, was.team.size) }
  if job == was { return }

  // Those who went to the job need a wait, if its new times no longer show that they did.
  is_moved_away = not job.has_begun(now) or span.end <= was.span.start
  @note_new_times(name, was, is_moved_away, now)
  @save_job(name, job)

  posting: Posting = if span.start == was.span.start { :staying } else { :sent }
  for member in job.team {
    if job.has_ended(now) {
      @check_ended_times(member, name, was, job, now)
    } else {
      @check_can_work(member, @interpreter(member), name, job, posting, now)
    }
  }
}

// `was` is the job at its old times.
fn Roster.note_new_times(edit self, job_name: Name, was: Job, is_moved_away: Bool, now: Minute) {
  spec wait = Wait {
    job_name,
    place: was.place,
    job_start: was.span.start,
    left_at: min(now, was.span.end),
  }

  spec has_wait = is_moved_away and was.span.start <= now
  claim if succeeds { identical(@jobs, old @jobs) and @has_same_facts(old self) }
  claim if succeeds { @marks_changes(old self) }
  claim if succeeds {
    every member in was.team { @is_marked_since(old self, member) }
  }

  claim if succeeds {
    @gives_wait(old self, if has_wait { was.team } else { [] }, wait)
  }

  for member in was.team {
    invariant identical(@jobs, old @jobs) and @has_same_facts(old self)

    @note_schedule_change(member)
    if is_moved_away { @start_wait(member, job_name, was, now) }
  }
}

// If the new times have ended, nobody is being sent, and only the time between their jobs matters.
fn Roster.check_ended_times(self, name: Name, job_name: Name, was: Job, job: Job, now: Minute) {
  claim if succeeds {
    every other_name: Name {
      if other_name != job_name and @jobs.row(other_name) is some(other) and other.team.has(name) {
        @has_time(name, job, other)
          or (other.span.end <= now and job.span.gap(other.span) >= was.span.gap(other.span))
      }
    }
  }

  for (other_name, other) in @clashes(name, @interpreter(name).rest, job) {
    // A longer rest or trip may have left two ended jobs too close already.
    is_no_worse = other.has_ended(now) and job.span.gap(other.span) >= was.span.gap(other.span)
    if other_name != job_name and not is_no_worse {
      fail Rejection(:clash, "{name} {job_name} {other_name}")
    }
  }
}
