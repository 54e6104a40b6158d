// A slow, plain model of one coordinator's plan, written from the rules in README.md and NOTES.md.
// It works in the worlds of chain_model.tests, and calls nothing of the server's.
import random
import ./chain_model { job_count, now, people, Step, steps_text, World }
import ./roster_model { Exchange }
import ./wording { list_word, listing, span_words }

const depth = 3

// `events_seen` is how many events there had been at its COVER.
data Idea { vacancy: Int, steps: List<Step>, events_seen: Int }

// Another request has changed a person's schedule or a job.
type Event = schedule(Int) | job(Int)

// `terms` spells out each job that's gained or lost.
data Ask { who: Int, line: Text, terms: Text }

data Notebook {
  vacancy: Int,
  offers: List<(Int, Idea)>? = none,
  trial: (Idea, List<Ask>)? = none,
  kept: List<Idea> = [],
  has_kept: Bool = false,
  declined: Set<(Int, Int)> = Set(),
  agreed: Map<Int, Text> = Map(),
}

pub type Planner { world: World, events: List<Event> = [], notes: Notebook? = none }

pub fn Planner.new(world: World) -> Planner { Planner { world } }

type Refusal { reply: Text? }

fn refusal(reply: Text) -> Refusal { Refusal { reply: "ERR {reply}" } }

// ## The rules

fn Notebook.has_declined(self, steps: [Step]) -> Bool {
  steps.any(step => @declined.has((step.who, step.job)))
}

// Returns none if the chain can't be made in that world.
fn Planner.after(self, world: World, idea: Idea) -> World? {
  for event in @events[idea.events_seen..] {
    is_affected = idea.steps.any(step => match event {
      :schedule(who) => step.who == who
      :job(job) => step.job == job or step.leaves.has(job)
    })

    if is_affected { return none }
  }

  world.after(idea.vacancy, idea.steps)
}

fn Planner.review(self, notes: Notebook) -> (World, List<Int>) {
  var world = copy @world, broken = List<Int>()
  for idea in notes.kept {
    match @after(world, idea) {
      some(next) if not notes.has_declined(idea.steps) => world = next
      else => broken.push(idea.vacancy)
    }
  }

  (world, broken)
}

fn Planner.planned(self, notes: Notebook) -> World {
  (world, broken) = @review(notes)
  if not broken.is_empty() { fail refusal("broken {list_word(broken)}") }
  world
}

fn Planner.outcome(self, notes: Notebook) -> World {
  planned = @planned(notes)
  if notes.trial is some((idea, _)) {
    return @after(planned, idea) else fail Refusal { reply: none }
  }

  if notes.kept.is_empty() { fail refusal("no_trial") }
  planned
}

// Compares everyone's whole schedule, before and after.
fn Planner.asks_for(self, after: World, ideas: [Idea]) -> List<Ask> {
  movers = ideas.flat_map(idea => idea.steps.map(step => step.who))
  List
    .filled_by(people, who => {
      gains = after.jobs_of(who).filter(job => not @world.jobs_of(who).has(job))
      loses = @world.jobs_of(who).filter(job => not after.jobs_of(who).has(job))
      line = "{who} {list_word(gains)} {list_word(loses)}"
      Ask { who, line, terms: "{line} {(gains + loses).map(job => after.terms(job))}" }
    })
    .filter(ask => not ask.line.ends_with(" - -"))
    .sorted_by(ask => movers.find(ask.who) else panic("only a move changes a schedule"))
}

fn Planner.asks(self, notes: Notebook) -> List<Ask> {
  _ = @planned(notes)
  if notes.trial is some((_, asks)) { asks } else { @asks_for(@outcome(notes), notes.kept) }
}

fn Notebook.waiting(self, asks: [Ask]) -> List<Int> {
  asks.filter(ask => @agreed.get(ask.who) != ask.terms).map(ask => ask.who)
}

// ## The requests

fn Planner.open_notes(self) -> Notebook { @notes else fail refusal("no_session") }

// Returns the reply to the FETCH that follows it.
fn Planner.cover(edit self, vacancy: Int) -> Text {
  earlier = @notes else Notebook { vacancy }
  world = @planned(earlier)
  if world.open_seats(vacancy) == 0 { fail refusal("covered {vacancy}") }

  var notes = if earlier.has_kept {
    Notebook { ..earlier, trial: none }
  } else {
    Notebook {
      vacancy,
      declined: if earlier.vacancy == vacancy { earlier.declined } else { Set() },
    }
  }

  found = world.ranked(world.solutions(depth, vacancy), vacancy)
    .filter(steps => not notes.has_declined(steps))
  offers = List.filled_by(found.size, i => {
    (i + 1, Idea { vacancy, steps: found[i], events_seen: @events.size })
  })

  notes.offers = offers
  @notes = notes
  listing(offers.map(((number, idea)) => "{number} {steps_text(idea.steps)}"), " end")
}

fn Planner.try_offer(edit self, number: Int) -> Text {
  notes = Notebook { ..@open_notes(), trial: none }
  @notes = notes
  planned = @planned(notes)
  offers = notes.offers else fail refusal("no_session")
  (_, idea) = offers.first_where(offer => offer.0 == number) else fail refusal("missing {number}")
  after = @after(planned, idea) else fail Refusal { reply: none }
  asks = @asks_for(after, notes.kept + [idea])
  @notes = Notebook { ..notes, trial: (idea, asks) }
  "OK {list_word(notes.waiting(asks))}"
}

fn Planner.mistype_try(edit self, edit rng: random.Rng) -> Exchange {
  @notes = @notes.map(notes => Notebook { ..notes, trial: none })
  typos = [("TRY 1.", "bad number"), ("TRY -1", "bad number"), ("TRY 1 1", "args"), ("TRY", "args")]
  (request, reason) = typos[rng.below(typos.size)]
  Exchange { request, reply: "ERR {reason}" }
}

fn Planner.keep(edit self) -> Text {
  notes = @notes else fail refusal("no_trial")
  _ = @outcome(notes)
  (idea, _) = notes.trial else fail refusal("no_trial")
  kept = notes.kept + [idea]
  @notes = Notebook { ..notes, kept, has_kept: true, offers: none, trial: none }
  "OK {kept.size}"
}

fn Planner.drop(edit self, vacancy: Int) -> Text {
  notes = @notes else fail refusal("missing {vacancy}")
  var kept = notes.kept.filter(idea => idea.vacancy != vacancy)
  if kept.size == notes.kept.size { fail refusal("missing {vacancy}") }
  if notes.trial is some((idea, _)) { kept.push(idea) }
  @notes = Notebook { ..notes, kept, offers: none, trial: none }
  "OK"
}

fn Planner.plan(self) -> Text {
  notes = @notes else return "OK 0"
  (_, broken) = @review(notes)
  listing(notes.kept.map(idea => {
    state = if broken.has(idea.vacancy) { "broken" } else { "ok" }
    "{idea.vacancy} {state} {steps_text(idea.steps)}"
  }))
}

fn Planner.calls(self) -> Text {
  notes = @open_notes()
  asks = @asks(notes)
  listing(asks.map(ask => {
    "{ask.line} {if notes.waiting(asks).has(ask.who) { "waiting" } else { "agreed" }}"
  }))
}

fn Planner.agree(edit self, who: Int) -> Text {
  var notes = @open_notes()
  asks = @asks(notes)
  ask = asks.first_where(ask => ask.who == who) else fail refusal("uninvolved {who}")
  notes.agreed[who] = ask.terms
  @notes = notes
  "OK {list_word(notes.waiting(asks))}"
}

fn Planner.decline(edit self, who: Int, jobs: [Int]) -> Text {
  var notes = @open_notes()
  for job in jobs { notes.declined.add((who, job)) }
  notes.offers = notes.offers.map(all => all.filter(offer => not notes.has_declined(offer.1.steps)))
  if notes.trial is some((idea, _)) and notes.has_declined(idea.steps) { notes.trial = none }
  @notes = notes
  "OK"
}

fn Planner.commit(edit self) -> Text {
  notes = @open_notes()
  waiting = notes.waiting(@asks(notes))
  if not waiting.is_empty() { fail refusal("waiting {list_word(waiting)}") }
  @world = @outcome(notes)
  @notes = none
  "OK"
}

// ## Drawing requests

fn exchange(request: Text, reply: fn() -> Text fails Refusal) -> Exchange {
  Exchange {
    request,
    reply: reply() catch refused { return Exchange { request, reply: refused.reply } },
  }
}

fn accepted(request: Text, reply: Text = "OK") -> Exchange { Exchange { request, reply } }

// Draws what the coordinator does next, which is most often what moves the plan along.
pub fn Planner.step(edit self, edit rng: random.Rng) -> List<Exchange> {
  (who, job) = (rng.below(people), rng.below(job_count))
  notes = @notes else Notebook { vacancy: 0 }
  (planned, broken) = @review(notes)
  offers = notes.offers else []
  if rng.below(2) == 0 {
    if rng.choice(broken) is some(vacancy) {
      return [exchange("DROP {vacancy}", () => @drop(vacancy))]
    }

    if notes.trial is not none { return [exchange("KEEP", () => @keep())] }
    if rng.choice(offers) is some((number, _)) {
      return [exchange("TRY {number}", () => @try_offer(number))]
    }

    open = List.filled_by(job_count, i => i).filter(i => planned.open_seats(i) > 0)
    return @search(rng.choice(open) else job)
  }

  match rng.below(30) {
    0..=3 => @search(job)
    4 | 23 | 24 => [exchange("TRY {who}", () => @try_offer(who))]
    5 => [exchange("KEEP", () => @keep())]
    6 | 7 => [exchange("DROP {job}", () => @drop(job))]
    8 | 9 => [exchange("DECLINE {who} {job}", () => @decline(who, [job]))]
    10 if job == 0 => [
      exchange("DECLINE {who}", () => @decline(who, List.filled_by(job_count, i => i))),
    ]
    10 if job == 1 => {
      @notes = none
      [accepted("CLOSE")]
    }
    11 | 12 => [exchange("PREVIEW SHOW {job}", () => @outcome(@open_notes()).shown(job))]
    13 => [exchange("COMMIT", () => @commit())]
    14 => List.filled_by(people, one => exchange("AGREE {one}", () => @agree(one)))
      + [exchange("COMMIT", () => @commit())]
    15..=19 => @disturb(who, job, edit rng)
    20..=22 => @retime(job, edit rng)
    29 => [@mistype_try(edit rng)]
    else => [exchange("AGREE {who}", () => @agree(who))]
  }
}

fn Planner.search(edit self, vacancy: Int) -> List<Exchange> {
  fetched = @cover(vacancy) catch refused {
    return [Exchange { request: "COVER {vacancy} {depth}", reply: refused.reply }]
  }

  [accepted("COVER {vacancy} {depth}"), accepted("FETCH 1000", fetched)]
}

// Changes the roster under the plan. It leaves alone the jobs that have begun.
fn Planner.disturb(edit self, who: Int, job: Int, edit rng: random.Rng) -> List<Exchange> {
  match rng.below(4) {
    0 => {
      @events.push(:schedule(who))
      [accepted("PRESENT {who} @00:00 @00:01")]
    }
    1 => {
      var world = copy @world
      world.people[who].is_certified = rng.below(2) == 0
      world.people[who].rest = 15 * rng.below(2)
      if not world.is_sound() { return [] }
      @world = world
      [accepted(world.person_request(who))]
    }
    else => {
      if @world.tasks[job].start <= now { return [] }
      @events.push(:job(job))
      for member in @world.tasks[job].team { @events.push(:schedule(member)) }

      delay = 15 * rng.below(2)
      edit task = @world.tasks[job]
      task.team.clear()
      task.start += delay
      task.end += delay
      [accepted("CANCEL {job}"), accepted(@world.job_request(job), "OK {@world.open_seats(job)}")]
    }
  }
}

// A world's seats go by a job's length, so this leaves out a pair whose job would become short.
fn Planner.retime(edit self, job: Int, edit rng: random.Rng) -> List<Exchange> {
  var world = copy @world
  world.tasks[job].start += 15 * rng.below(2)
  world.tasks[job].end += 15 * rng.below(3)
  (was, task) = (copy @world.tasks[job], world.tasks[job])
  if was.start <= now or task.start == task.end or world.open_seats(job) < 0 { return [] }
  if not world.is_sound() { return [] }

  if task != was {
    @events.push(:job(job))
    for member in task.team { @events.push(:schedule(member)) }
  }

  @world = world
  seats = task.team.size + world.open_seats(job)
  [accepted("RETIME {job} {span_words(task.start, task.end)}", "OK {seats}")]
}

// Returns the replies that show all of the plan, and one job of the saved roster.
pub fn Planner.views(self, job: Int) -> List<Exchange> {
  [
    accepted("PLAN", @plan()),
    exchange("CALLS", () => @calls()),
    accepted("SHOW {job}", @world.shown(job)),
  ]
}
