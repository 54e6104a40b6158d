// Decides when a search is stuck enough to be worth a survey, and holds the one that's under way.
import ./bottleneck { Bottleneck }
import ./candidates { Pool, work_per_schedule }
import ./survey { Survey }
import ./values { Depth, Name }

pub type Surveyor {
  survey: Survey? = none,
  stuck_since: Int,   // The work that the search had done at its last chain or survey.
  patience: Int = 1,  // Doubles after each survey that doesn't help.
}

pub fn Surveyor.new(work_done: Int) -> Surveyor { Surveyor { stuck_since: work_done } }

// A survey reads everyone's schedule for each job in its group, and may not help. So it waits until
// about that much work has found no chain, and an ordinary search doesn't pay for one. The size of
// the group is a generous guess, from the number of jobs that have been dead ends.
pub fn Surveyor.is_due(self, work_done: Int, people: Int, hard_jobs: Int) -> Bool {
  group_size = min(people, 4 * hard_jobs + 32)
  work_done - @stuck_since > @patience * group_size * people * work_per_schedule
}

// Starts a survey around the job that the search is stuck on, or goes on with it. Returns its
// bottleneck once it's finished.
pub fn Surveyor.advance(
  edit self,
  edit pool: Pool,
  vacancy: Name,
  stuck_on: Name,
  depth: Depth,
) -> Bottleneck? {
  edit survey = @survey else {
    minute = pool.job(stuck_on).span.start
    @survey = Survey(edit pool, vacancy, minute)
    return none
  }

  if not survey.is_finished() {
    survey.follow_lead(edit pool)
    return none
  }

  found = survey.bottleneck(pool, depth)
  @survey = none
  found
}

pub fn Surveyor.note_chain(edit self, work_done: Int) { @stuck_since = work_done }

pub fn Surveyor.note_survey(edit self, has_helped: Bool, work_done: Int) {
  @stuck_since = work_done
  @patience = if has_helped { 1 } else { 2 * @patience }
}
