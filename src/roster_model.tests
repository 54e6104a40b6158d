// A slow, plain model of the commands, written from the rules in README.md and NOTES.md. It calls
// nothing of the server's. The claims say what an accepted command does, and this says which ones
// have to be accepted.
import random
import ./wording { list_word, listing, skill_word }

const people = 3
const clients = 2
const places = 3
const job_count = 6

// Times are hours, counted so that the day of the tests begins at 48. The rest are numbers too.
const first_hour = 48 + 6
const hours_in_all = 120

data Hours { start: Int, end: Int }
data Wait { job: Int, place: Int, began: Int, hour: Int }

data Person {
  is_certified: Bool = true,
  rest: Int = 0,
  away: Set<Int> = Set(),
  waits: List<Wait> = [],      // Each time that they came off a job that had begun, oldest first.
  overruns: Set<Int> = Set(),  // The jobs of theirs that a RETIME has let clash with their wait.
}

data Task {
  clients: List<Int>,
  place: Int,
  hours: Hours,
  needs_certificate: Bool,
  seats: Int,
  team: List<Int> = [],
}

pub type Model {
  now: Int = first_hour,
  people: List<Person> = List.filled(people, Person {}),
  tasks: Map<Int, Task> = Map(),
  exclusions: Set<(Int, Int)> = Set(),
  travel: Map<(Int, Int), Int> = Map(),
}

// The reply is none if the request has to be rejected.
pub data Exchange { request: Text, reply: Text? }

pub fn Model.new() -> Model { Model {} }

pub fn Model.pass_an_hour(edit self) { @now += 1 }

pub fn Model.hours_passed(self) -> Int { @now - first_hour }

// Whether someone is on a job that's still going on, and that clashes with their wait.
pub fn Model.has_overrun(self) -> Bool {
  @people.any(person => person.overruns.any(job => @now < @tasks[job].hours.end))
}

pub fn first_requests() -> List<Text> {
  List.filled_by(people, who => "INTERPRETER {who} legal 0")
    + List.filled_by(clients, client => "CLIENT {client}")
}

// ## The rules

fn Hours.overlaps(self, other: Hours) -> Bool { max(@start, other.start) < min(@end, other.end) }

fn Hours.gap(self, other: Hours) -> Int { max(other.start - @end, @start - other.end) }

fn Hours.seats(self) -> Int {
  if @end - @start > 1 { 2 } else { 1 }
}

fn Model.trip(self, from: Int, to: Int) -> Int {
  if from == to { 0 } else { @travel.get((from, to)) else 12 }
}

// The sort is stable, so a tie goes to the newer one.
fn Person.latest_wait(self) -> Wait? { @waits.sorted_by(wait => wait.hour).last() }

fn Model.has_waited(self, who: Int, job: Int) -> Bool {
  (person, task) = (@people[who], @tasks[job])
  wait = person.latest_wait() else return true
  task.hours.end <= @now
    or person.overruns.has(job)
    or (wait.job == job and wait.place == task.place)
    or task.hours.start >= wait.hour + @trip(wait.place, task.place) + person.rest
}

fn Model.can_work(self, who: Int, job: Int) -> Bool {
  (person, task) = (@people[who], @tasks[job])
  (person.is_certified or not task.needs_certificate)
    and not person.away.any(hour => task.hours.start <= hour < task.hours.end)
    and not task.clients.any(client => @exclusions.has((client, who)))
    and @has_waited(who, job)
    and @tasks.all((other_job, other) => {
      needed = @trip(task.place, other.place) + person.rest
      other_job == job or not other.team.has(who) or task.hours.gap(other.hours) >= needed
    })
}

fn Model.is_sound(self) -> Bool {
  @tasks.all((job, task) => task.hours.end <= @now or task.team.all(who => @can_work(who, job)))
}

// Returns the jobs that pass the test, by their start and then by name.
fn Model.jobs(self, is_wanted: fn(Task) -> Bool) -> List<Int> {
  @tasks.keys()
    .filter(job => is_wanted(@tasks[job]))
    .sorted_by(job => (@tasks[job].hours.start, job))
}

fn Model.take_off(edit self, who: Int, job: Int) {
  @tasks[job].team.retain(member => member != who)
  @people[who].overruns.swap_remove(job)
  @send_away(who, job)
}

fn Model.send_away(edit self, who: Int, job: Int) {
  Task { place, hours, .. } = copy @tasks[job]
  if hours.start <= @now {
    @people[who].waits.push(Wait { job, place, began: hours.start, hour: min(@now, hours.end) })
  }
}

fn Model.release(edit self, who: Int, is_lost: fn(Task) -> Bool) -> Text {
  lost = @jobs(task => task.team.has(who) and @now < task.hours.end and is_lost(task))
  for job in lost { @take_off(who, job) }
  listing(lost.map(job => "{job}"))
}

// Returns false if that leaves someone too little time between two jobs, and less than they had.
// `is_sound` has the other rules, which are only for jobs that haven't ended.
fn Model.retime(edit self, job: Int, hours: Hours) -> Bool {
  was = copy @tasks[job]
  if hours.start > @now or hours.end <= was.hours.start {
    for who in was.team { @send_away(who, job) }
  }

  for who in was.team {
    edit person = @people[who]
    if hours.start != was.hours.start {
      person.overruns.swap_remove(job)
    } else if person.latest_wait() is some(wait) and hours.start < wait.began {
      person.overruns.add(job)
    }
  }

  @tasks[job] = Task { ..was, hours, seats: max(hours.seats(), was.team.size) }
  was.team.all(who => @tasks.all((other_job, other) => {
    needed = min(@trip(was.place, other.place) + @people[who].rest, was.hours.gap(other.hours))
    other_job == job or not other.team.has(who) or hours.gap(other.hours) >= needed
  }))
}

// ## Words

fn Hours.words(self) -> Text {
  days = ["02-28", "02-29", "03-01", "03-02", "03-03"]
  [@start, @end].map(hour => "2040-{days[hour / 24]}T{(hour % 24).zero_pad(2)}:00Z").join(" ")
}

fn Task.words(self) -> Text {
  "{list_word(@clients)} {@place} {@hours.words()} {skill_word(@needs_certificate)}"
}

fn Model.job_listing(self, is_wanted: fn(Task) -> Bool) -> Text {
  listing(@jobs(is_wanted).map(job => {
    task = @tasks[job]
    "{job} {task.words()} {task.team.size}/{task.seats} {list_word(task.team)}"
  }))
}

// ## Drawing requests

// Most spans are short and close to now. The others reach the limits of a job, a trip and a rest.
fn draw_hours(edit rng: random.Rng, now: Int) -> Hours {
  start = if rng.below(4) > 0 { now - 4 + rng.below(12) } else { rng.below(hours_in_all - 24) }
  Hours { start, end: start + if rng.below(8) > 0 { 1 + rng.below(2) } else { 24 } }
}

// Moves each end by up to an hour.
fn draw_shift(edit rng: random.Rng, hours: Hours) -> Hours {
  (start, end) = (hours.start - 1 + rng.below(3), hours.end - 1 + rng.below(3))
  if 0 <= start < end <= min(start + 24, hours_in_all - 1) { Hours { start, end } } else { hours }
}

// Runs on past now, if a job can be that long. Most keep the start.
fn draw_overrun(edit rng: random.Rng, hours: Hours, now: Int) -> Hours {
  (start, end) = (hours.start + rng.below(3) / 2, now + 1 + rng.below(2))
  if start < end <= start + 24 { Hours { start, end } } else { hours }
}

fn draw_gap(edit rng: random.Rng) -> Int {
  if rng.below(5) > 0 { rng.below(3) } else { 12 }
}

// Gives everyone a job that has ended and a wait from a later one. Returns the requests for that.
pub fn Model.set_up_overruns(edit self, edit rng: random.Rng) -> List<Text> {
  var requests = List<Text>()
  for who in 0..people {
    (place, later) = (rng.below(places), people + who)
    (end, next) = (@now - 1 - rng.below(2), @now - rng.below(2))
    for (job, start) in [(who, end - 1), (later, next)] {
      hours = Hours { start, end: start + 1 }
      task = Task { clients: [], place, hours, needs_certificate: false, seats: 1, team: [who] }
      requests.extend(["JOB {job} {task.words()}", "ASSIGN {job} {who}"])
      @tasks[job] = task
    }

    @take_off(who, later)
    requests.push("UNASSIGN {later} {who}")
  }

  requests
}

// Draws a command, and carries it out if the rules allow it.
pub fn Model.command(edit self, edit rng: random.Rng) -> Exchange {
  var draft = copy self
  exchange = draft.try_command(edit rng)
  if exchange.reply is none or not draft.is_sound() { return Exchange { ..exchange, reply: none } }
  self = draft
  exchange
}

fn answer(request: Text, is_allowed: Bool, reply: Text = "OK") -> Exchange {
  Exchange { request, reply: if is_allowed { reply } else { none } }
}

fn Model.try_command(edit self, edit rng: random.Rng) -> Exchange {
  (who, job, client) = (rng.below(people), rng.below(job_count), rng.below(clients))
  (place, has_job, kind) = (rng.below(places), @tasks.has(job), rng.below(28))

  // Half of the absences and presences run from now on, like a sick call.
  hours = if kind is 2..=4 and rng.below(2) == 0 {
    Hours { start: @now, end: hours_in_all - 1 }
  } else {
    draw_hours(edit rng, @now)
  }

  match kind {
    0 | 1 => {
      (is_certified, rest) = (rng.below(3) > 0, draw_gap(edit rng))
      @people[who] = Person { ..@people[who], is_certified, rest }
      answer("INTERPRETER {who} {skill_word(is_certified)} {60 * rest}", true)
    }
    2 => {
      for hour in hours.start..hours.end { @people[who].away.add(hour) }
      answer(
        "ABSENT {who} {hours.words()}",
        true,
        @release(who, task => task.hours.overlaps(hours)),
      )
    }
    3 | 4 => {
      @people[who].away.retain(hour => not (hours.start <= hour < hours.end))
      if @people[who].latest_wait() is some(wait) and hours.start <= wait.began < hours.end {
        @people[who].waits.clear()
      }

      answer("PRESENT {who} {hours.words()}", true)
    }
    5 => {
      @exclusions.add((client, who))
      reply = @release(who, task => task.clients.has(client))
      answer("PREFERENCE {client} {who} excluded", true, reply)
    }
    6 | 7 => {
      @exclusions.swap_remove((client, who))
      stance = if rng.below(2) == 0 { "preferred" } else { "neutral" }
      answer("PREFERENCE {client} {who} {stance}", true, "OK 0")
    }
    8..=10 => {
      (other, trip) = (rng.below(places), draw_gap(edit rng))
      for route in [(place, other), (other, place)] { @travel[route] = trip }
      answer("TRAVEL {place} {other} {60 * trip}", place != other)
    }
    11..=13 => {
      served = List.filled_by(clients, each => each).filter(_ => rng.below(2) == 0)
      needs_certificate = rng.below(3) == 0
      task = Task { clients: served, place, hours, needs_certificate, seats: hours.seats() }
      @tasks[job] = task
      answer("JOB {job} {task.words()}", not has_job, "OK {task.seats}")
    }
    14 => {
      for member in copy (@tasks.get(job)?.team else []) { @take_off(member, job) }
      answer("CANCEL {job}", @tasks.swap_remove(job) is not none)
    }
    15 => {
      is_on = has_job and @tasks[job].team.has(who)
      if is_on { @take_off(who, job) }
      answer("UNASSIGN {job} {who}", is_on)
    }
    16..=19 => {
      if not has_job { return answer("RETIME {job} {hours.words()}", false) }
      moved = match kind {
        16 => hours
        17 => draw_overrun(edit rng, @tasks[job].hours, @now)
        else => draw_shift(edit rng, @tasks[job].hours)
      }

      is_allowed = @retime(job, moved)
      answer("RETIME {job} {moved.words()}", is_allowed, "OK {@tasks[job].seats}")
    }
    else => {
      fits = has_job
        and not @tasks[job].team.has(who)
        and @tasks[job].team.size < @tasks[job].seats
        and @can_work(who, job)
      if fits { @tasks[job].team.push(who) }
      answer("ASSIGN {job} {who}", fits)
    }
  }
}

// Draws a span, and returns each listing of the jobs in it.
pub fn Model.queries(self, edit rng: random.Rng) -> List<Exchange> {
  hours = if rng.below(2) == 0 {
    draw_hours(edit rng, @now)
  } else {
    Hours { start: 0, end: hours_in_all - 1 }
  }

  vacancies = @job_listing(task => task.team.size < task.seats and task.hours.overlaps(hours))
  var exchanges: List<Exchange> = [answer("VACANCIES {hours.words()}", true, vacancies)]
  for who in 0..people {
    schedule = @job_listing(task => task.team.has(who) and task.hours.overlaps(hours))
    exchanges.push(answer("SCHEDULE {who} {hours.words()}", true, schedule))
  }

  exchanges
}
