// Searches for the chains that cover a vacancy, shortest first, a little at a time.
//
// The vacancy's open seats start a queue. Each move fills the next seat in the queue, and adds the
// seats that its interpreter gives up, so a chain is complete when it has as many moves as seats.
// The search is depth first, and is run again for each length, so it holds one chain at a time.
//
// Two things keep it from trying every way to begin a chain that can't be finished. Bottlenecks
// rule out the moves that would make it too long. And a seat that has often been a dead end is
// filled out of turn, so that it fails before the easy seats have been filled in every way. That
// only shows whether the chain can be finished. If it can, the search goes back and takes the seats
// in turn, which is what gives the chains their order.
import ./bounds { Bounds }
import ./candidates { Candidate, Pool, work_per_schedule }
import ./chains { Chain, Move }
import ./declines { Decline }
import ./surveyor { Surveyor }
import ./values { Depth, Name, Revision }

// The candidates for one seat, and how many of them have been tried.
type Choice {
  job_name: Name,
  candidates: Frozen<List<Candidate>>,
  seat: Int,              // Where it was in the queue, before it was swapped to the front.
  completed_before: Int,  // The search's `completed` when it came to this seat.
  tried: Size = 0,
}

pub type Search {
  pub readonly pool: Pool,
  bounds: Bounds,
  pub readonly vacancy: Name,
  depth: Depth,
  pub readonly found_at: Revision,
  pub readonly length: Int = 1,  // Every shorter chain has been found.
  seats: List<Name>,
  moves: List<Move> = [],
  choices: List<Choice> = [],  // One for each move, and then one for the seat that's being filled.
  work: Int = 0,  // Apart from the schedules that the pool has read.
  completed: Int = 0,  // How often every seat has been filled.
  dead_ends: Map<Name, Int> = Map(),  // How often no candidate for each job has led to that.
  surveyor: Surveyor = Surveyor(0),
}
  claim every move in @moves { @pool.may_move(move.interpreter, move.takes, move.leaves) }
  claim every choice in @choices {
    every candidate in choice.candidates {
      @pool.may_move(candidate.interpreter, choice.job_name, candidate.clashes)
    }
  }

pub spec fn Search.may_offer(self, chain: Chain) -> Bool {
  chain.vacancy == @vacancy
    and chain.found_at == @found_at
    and every move in chain.moves { @pool.may_move(move.interpreter, move.takes, move.leaves) }
}

pub fn Search.new(take pool: Pool, vacancy: Name, depth: Depth, found_at: Revision) -> Search {
  seats = List.filled(pool.job(vacancy).open_seats(), vacancy)
  bounds = Bounds(pool, vacancy, depth)
  Search { pool, bounds, vacancy, depth, found_at, seats }
}

pub fn Search.is_finished(self) -> Bool { @length > @depth }

// A unit of work is about what it takes to try one candidate, which is under a microsecond.
pub fn Search.work_done(self) -> Int { @work + @pool.schedules_read * work_per_schedule }

// Goes back to the start of the current length, so some chains will be found again.
pub fn Search.rule_out(edit self, decline: Decline) {
  @go_back_to(0)
  @pool.rule_out(decline)
  @bounds = Bounds(@pool, @vacancy, @depth)
  @surveyor = Surveyor(@work_done())
}

// Tries one more candidate, or goes on with a survey. Either may read everyone's schedule, which is
// thousands of units of work. Returns the chain if that completes one. The same moves may be found
// in more than one order.
pub fn Search.advance(edit self) -> Chain? {
  require not @is_finished()
  claim if result is some(chain) { @may_offer(chain) }

  if @surveyor.is_due(@work_done(), @pool.interpreters.size, @dead_ends.size) {
    @go_on_surveying()
    return none
  }

  chain = try @try_candidate()
  @surveyor.note_chain(@work_done())
  chain
}

// ## Filling seats

fn Search.try_candidate(edit self) -> Chain? {
  claim if result is some(chain) { @may_offer(chain) }

  @work += 1
  position = @moves.size
  if @choices.size == position { @open_choice(@hardest_seat()) }

  tried = @choices[position].tried
  if tried == @choices[position].candidates.size {
    if @choices[position].completed_before == @completed { @dead_ends.increment(@seats[position]) }
    @close_choice()
    if position == 0 { @length += 1 } else { @undo_move() }
    return none
  }

  @choices[position].tried += 1
  move = try @move_onto(@choices[position].job_name, @choices[position].candidates[tried])
  @make_move(move)
  if @moves.size < @seats.size { return none }

  @completed += 1
  if @moves.size == @length and @first_out_of_turn() is some(seat) {
    @go_back_to(seat)
    @open_choice(seat)
    return none
  }

  // A shorter chain was found when that length was searched.
  chain: Chain? = if @moves.size == @length { @chain() } else { none }
  @undo_move()
  chain
}

fn Search.chain(self) -> Chain {
  Chain { vacancy: @vacancy, moves: @moves, found_at: @found_at }
}

// Returns the open seat with the most dead ends, or the first of them on a tie.
fn Search.hardest_seat(self) -> Int {
  hardest = @seats[@moves.size..].find_min_by(job_name => -(@dead_ends.get(job_name) else 0))
  @moves.size + (hardest else panic("a seat is open"))
}

fn Search.first_out_of_turn(self) -> Int? {
  for position, choice in @choices {
    if choice.seat != position { return position }
  }

  none
}

fn Search.open_choice(edit self, seat: Int) {
  job_name = @seats[seat]
  candidates = @pool.candidates(job_name)
  @choices.push(Choice { job_name, candidates, seat, completed_before: @completed })
  @seats.swap(@moves.size, seat)
}

fn Search.close_choice(edit self) {
  choice = @choices.pop() else panic("there's a choice to close")
  @seats.swap(@moves.size, choice.seat)
}

// Keeps just this many moves, and their choices.
fn Search.go_back_to(edit self, position: Size) {
  while @moves.size > position or @choices.size > position {
    if @choices.size > @moves.size { @close_choice() } else { @undo_move() }
  }
}

fn Search.make_move(edit self, take move: Move) {
  proved require @pool.may_move(move.interpreter, move.takes, move.leaves)

  @seats.extend(move.leaves)
  @bounds.count(move)
  @moves.push(move)
}

fn Search.undo_move(edit self) {
  move = @moves.pop() else panic("there's a move to undo")
  @seats.truncate(@seats.size - move.leaves.size)
  @bounds.forget(move)
}

// Returns none if the move would make the chain too long, or clashes with an earlier one.
fn Search.move_onto(self, job_name: Name, candidate: Candidate) -> Move? {
  name = candidate.interpreter
  opened = candidate.clashes.count(other => not @has_left(name, other))
  if @seats.size + opened > @length { return none }

  leaves = candidate.clashes.filter(other => not @has_left(name, other))
  move = Move { interpreter: name, takes: job_name, leaves }
  if @bounds.rules_out(move, @length) { return none }

  for earlier in @moves {
    if earlier.interpreter != name { continue }
    (one, other) = (@pool.job(earlier.takes), @pool.job(job_name))
    if not @pool.roster.can_work_both(one, other, candidate.rest) { return none }
  }

  move
}

fn Search.has_left(self, name: Name, job_name: Name) -> Bool {
  @moves.any(move => move.interpreter == name and move.leaves.has(job_name))
}

// ## Finding more bottlenecks

fn Search.go_on_surveying(edit self) {
  @work += @pool.interpreters.size
  stuck_on = @choices.last()?.job_name else @vacancy
  var found = @surveyor.advance(edit @pool, @vacancy, stuck_on, @depth) else return
  for move in @moves { found.count(move) }

  // It's only worth keeping if it gets the search out of where it is.
  has_helped = found.fewest_moves > @length
  if has_helped { @bounds.add(found) }
  @surveyor.note_survey(has_helped, @work_done())
}
