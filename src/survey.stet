// Looks for a bottleneck whose jobs needn't share a minute, a little at a time. Travel and
// rest can keep people from working two jobs, and so can their skills.
//
// The group starts as the vacancy. Whoever could take one of its jobs brings in one of those that
// they'd give up, the nearest to a given minute first, unless someone could then work two.
import bitset { BitSet }
import ./bottleneck { Bottleneck }
import ./candidates { Pool }
import ./jobs { Job }
import ./spans { Minute, Span }
import ./values { Depth, Name }

// Who could take a seat on a job, and who could end up on it, which includes its team.
data Staff { takers: BitSet, workers: BitSet }

// A job that's in someone's way, and how far it is from the survey's minute.
data Lead { job_name: Name, person: Size, gap: Int }

// A person's number is their position in the pool, so a decline ends a survey.
pub type Survey {
  around: Span,
  numbers: Map<Name, Size>,
  group: List<(Name, Job)> = [],
  staffs: List<Staff> = [],    // One for each job in the group.
  busy: BitSet = BitSet(),     // Those who are on a job in the group.
  reached: BitSet = BitSet(),  // Those who could take one, and so have given their leads.
  leads: Heap<Lead> = Heap(),
}

pub fn Survey.new(edit pool: Pool, vacancy: Name, minute: Minute) -> Survey {
  var numbers = Map<Name, Size>()
  for person, (name, _) in pool.interpreters { numbers[name] = person }
  var survey = Survey { around: Span { start: minute, end: minute + 1 }, numbers }
  survey.try_to_add(edit pool, vacancy)
  survey
}

pub fn Survey.is_finished(self) -> Bool { @leads.is_empty() }

// It reads each person's schedule at most once.
pub fn Survey.follow_lead(edit self, edit pool: Pool) {
  require not @is_finished()

  lead = @leads.pop(is_nearer) else panic("there's a lead")
  if not @busy.has(lead.person) { @try_to_add(edit pool, lead.job_name) }
}

pub fn Survey.bottleneck(self, pool: Pool, depth: Depth) -> Bottleneck {
  Bottleneck(pool, @group, depth, (person, job) => @staffs[job].takers.has(person))
}

fn is_nearer(one: Lead, other: Lead) -> Bool { one.gap < other.gap }

fn Survey.try_to_add(edit self, edit pool: Pool, job_name: Name) {
  // The lists are no longer needed, and could fill a connection's memory.
  job = Job { ..pool.job(job_name), clients: [], skills: [] }
  candidates = pool.candidates(job_name)
  takers = BitSet.of(candidates.map(candidate => @numbers[candidate.interpreter]))
  team = BitSet.of(job.team.filter_map(name => @numbers.get(name)))
  var workers = copy takers
  workers.add_all(team)
  if @lets_someone_work_two(pool, job, workers) { return }

  @group.push((job_name, job))
  @staffs.push(Staff { takers, workers })
  @busy.add_all(team)
  for candidate in candidates {
    person = @numbers[candidate.interpreter]
    if not @reached.add(person) { continue }
    for other in candidate.clashes {
      gap = pool.job(other).span.gap(@around)
      @leads.push(Lead { job_name: other, person, gap }, is_nearer)
    }
  }
}

fn Survey.lets_someone_work_two(self, pool: Pool, job: Job, workers: BitSet) -> Bool {
  by_rest = workers.list().sorted_by(person => pool.rest_of(person))
  for i, (_, other) in @group {
    // If anyone has time for both, it's whoever needs the least rest.
    person = by_rest.first_where(person => @staffs[i].workers.has(person)) else continue
    if pool.roster.can_work_both(job, other, pool.rest_of(person)) { return true }
  }

  false
}
