// Walks depth first through the chains for a vacancy, and holds just the one that it's building.
//
// The vacancy's open seats start a queue. Each move fills a seat in the queue, and adds the seats
// that its interpreter gives up, so a chain is complete when it has as many moves as seats.
import ./bottleneck { Bottleneck }
import ./bounds { Bounds }
import ./candidates { Candidate, Pool }
import ./chains { Move }
import ./values { Depth, Name }

// The candidates for one seat, and how many of them have been tried.
type Choice {
  job_name: Name,
  candidates: Frozen<List<Candidate>>,
  seat: Int,  // Where it was in the queue, before it was swapped to the front.
  tried: Size = 0,
  has_led_to_chain: Bool = false,
}

pub type Walk {
  seats: List<Name>,
  pub readonly moves: List<Move> = [],
  choices: List<Choice> = [],  // One for each move, and then one for the seat that's being filled.
  bounds: Bounds,
}

// The pool allows each move that has been made, and each that's waiting to be tried.
pub spec fn Walk.keeps_to(self, pool: Pool) -> Bool {
  (every move in @moves { pool.may_move(move.interpreter, move.takes, move.leaves) })
    and every choice in @choices {
      every candidate in choice.candidates {
        pool.may_move(candidate.interpreter, choice.job_name, candidate.clashes)
      }
    }
}

pub fn Walk.new(pool: Pool, vacancy: Name, depth: Depth) -> Walk {
  seats = List.filled(pool.job(vacancy).open_seats(), vacancy)
  Walk { seats, bounds: Bounds(pool, vacancy, depth) }
}

pub fn Walk.is_complete(self) -> Bool { @moves.size == @seats.size }

// Returns the job of each seat that has no move yet, in the order of the queue.
pub fn Walk.open_seats(self) -> [Name] { @seats[@moves.size..] }

// Returns the job of the seat that it came to last.
pub fn Walk.latest_job(self) -> Name? { @choices.last()?.job_name }

// ## Going on

pub fn Walk.is_filling_seat(self) -> Bool { @choices.size > @moves.size }

// Takes a position in `open_seats`. Any but the first is filled out of turn.
pub fn Walk.start_seat(edit self, edit pool: Pool, position: Int) {
  seat = @moves.size + position
  job_name = @seats[seat]
  candidates = pool.candidates(job_name)
  @choices.push(Choice { job_name, candidates, seat })
  @seats.swap(@moves.size, seat)
}

pub fn Walk.has_candidate(self) -> Bool {
  choice = @choices[@moves.size]
  choice.tried < choice.candidates.size
}

// Gives the seat to its next candidate. Returns false if a chain of that length has no room for
// their move, or if it clashes with an earlier one.
pub fn Walk.try_candidate(edit self, pool: Pool, length: Int) -> Bool {
  position = @moves.size
  tried = @choices[position].tried
  @choices[position].tried += 1

  choice = @choices[position]
  move = @move_onto(pool, choice.job_name, choice.candidates[tried], length) else return false
  @seats.extend(move.leaves)
  @bounds.count(move)
  @moves.push(move)
  if @is_complete() {
    for edit taken in @choices { taken.has_led_to_chain = true }
  }

  true
}

fn Walk.move_onto(self, pool: Pool, job_name: Name, candidate: Candidate, length: Int) -> Move? {
  claim if result is some(move)
      and pool.may_move(candidate.interpreter, job_name, candidate.clashes) {
    pool.may_move(move.interpreter, move.takes, move.leaves)
  }

  name = candidate.interpreter
  opened = candidate.clashes.count(other => not @has_left(name, other))
  if @seats.size + opened > length { return none }

  leaves = candidate.clashes.filter(other => not @has_left(name, other))
  move = Move { interpreter: name, takes: job_name, leaves }
  if @bounds.rules_out(move, length) { return none }

  for earlier in @moves {
    if earlier.interpreter != name { continue }
    (one, other) = (pool.job(earlier.takes), pool.job(job_name))
    if not pool.roster.can_work_both(one, other, candidate.rest) { return none }
  }

  move
}

fn Walk.has_left(self, name: Name, job_name: Name) -> Bool {
  @moves.any(move => move.interpreter == name and move.leaves.has(job_name))
}

// Keeps the bottleneck just if it shows that the moves so far can't lead to a chain of that length.
// Returns whether it does.
pub fn Walk.try_bottleneck(edit self, take bottleneck: Bottleneck, length: Int) -> Bool {
  for move in @moves { bottleneck.count(move) }
  if bottleneck.fewest_moves <= length { return false }
  @bounds.add(bottleneck)
  true
}

// ## Going back

// Stops filling the seat. Returns its job if none of its candidates led to a complete chain.
pub fn Walk.leave_seat(edit self) -> Name? {
  choice = @choices.pop() else panic("a seat is being filled")
  @seats.swap(@moves.size, choice.seat)
  if choice.has_led_to_chain { none } else { choice.job_name }
}

pub fn Walk.undo_move(edit self) {
  move = @moves.pop() else panic("there's a move to undo")
  @seats.truncate(@seats.size - move.leaves.size)
  @bounds.forget(move)
}

// Returns how many moves come before the first whose seat was filled out of turn.
pub fn Walk.first_out_of_turn(self) -> Int? {
  for position, choice in @choices {
    if choice.seat != position { return position }
  }

  none
}

// Keeps just this many moves, and their choices.
pub fn Walk.go_back_to(edit self, position: Size) {
  while @moves.size > position or @choices.size > position {
    if @is_filling_seat() { _ = @leave_seat() } else { @undo_move() }
  }
}
