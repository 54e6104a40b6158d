// One job, and who works it.
import ./spans { Minute, Span }
import ./values { Name, Revision }

pub const max_job_minutes = 24 * 60

pub type JobSpan = Span where it.minutes() <= max_job_minutes
pub type Seats = Int where 1 <= it <= 2

pub data Job {
  clients: List<Name>,
  place: Name,
  span: JobSpan,
  skills: List<Name>,  // Each interpreter on the team needs all of these.
  seats: Seats,
  team: List<Name> = [],
  changed_at: Revision = 0,  // When it was added, or its team, times or seats last changed.
} where team.size <= seats and (team.size < 2 or team[0] != team[1])

// A long job needs a pair of interpreters, who take turns.
pub fn seats_for(span: Span, pair_after_minutes: Int) -> Seats {
  if span.minutes() > pair_after_minutes { 2 } else { 1 }
}

pub fn Job.open_seats(self) -> Int { @seats - @team.size }

pub fn Job.is_covered(self) -> Bool { @team.size == @seats }

pub fn Job.has_begun(self, now: Minute) -> Bool { @span.start <= now }

pub fn Job.has_ended(self, now: Minute) -> Bool { @span.end <= now }

// No job that starts before this can still be under way in that minute.
pub fn earliest_start(minute: Int) -> Minute { max(minute - max_job_minutes, 0) }
