// Searches for the chains that cover a vacancy, shortest first, a little at a time. It walks
// through them again for each length.
//
// Two things keep it from trying every way to begin a chain that can't be finished. Bottlenecks
// rule out the moves that would make it too long, and a survey looks for another when the search is
// stuck. And a seat that has often been a dead end is filled out of turn, so that it fails before
// the easy seats have been filled in every way.
import ./candidates { Pool, work_per_schedule }
import ./chains { Chain }
import ./declines { Decline }
import ./surveyor { Surveyor }
import ./values { Depth, Name, Revision }
import ./walk { Walk }

pub type Search {
  pub readonly pool: Pool,
  pub readonly vacancy: Name,
  depth: Depth,
  pub readonly found_at: Revision,
  pub readonly length: Int = 1,  // Every shorter chain has been found.
  work: Int = 0,                 // Apart from the schedules that the pool has read.
  walk: Walk,
  dead_ends: Map<Name, Int> = Map(),  // How often no candidate for each job has led to a chain.
  surveyor: Surveyor = Surveyor(0),
}
  claim @walk.keeps_to(@pool)

pub spec fn Search.may_offer(self, chain: Chain) -> Bool {
  chain.vacancy == @vacancy
    and chain.found_at == @found_at
    and every move in chain.moves { @pool.may_move(move.interpreter, move.takes, move.leaves) }
}

pub fn Search.new(take pool: Pool, vacancy: Name, depth: Depth, found_at: Revision) -> Search {
  walk = Walk(pool, vacancy, depth)
  Search { pool, vacancy, depth, found_at, walk }
}

pub fn Search.is_finished(self) -> Bool { @length > @depth }

// A unit of work is about what it takes to try one candidate, which is under a microsecond.
pub fn Search.work_done(self) -> Int { @work + @pool.schedules_read * work_per_schedule }

// Goes back to the start of the current length, so some chains will be found again. Bottlenecks and
// surveys go by who is in the pool, so they start afresh. The dead ends are kept, since a decline
// makes no seat easier to fill.
pub fn Search.rule_out(edit self, decline: Decline) {
  @pool.rule_out(decline)
  @walk = Walk(@pool, @vacancy, @depth)
  @surveyor = Surveyor(@work_done())
}

// Tries one more candidate, or goes on with a survey. Either may read everyone's schedule, which is
// thousands of units of work. Returns the chain if that completes one. The same moves may be found
// in more than one order.
pub fn Search.advance(edit self) -> Chain? {
  require not @is_finished()
  claim if result is some(chain) { @may_offer(chain) }

  if @surveyor.is_due(@work_done(), @pool.interpreters.size, @dead_ends.size) {
    @go_on_surveying()
    return none
  }

  chain = try @go_on_walking()
  @surveyor.note_chain(@work_done())
  chain
}

// ## Walking

fn Search.go_on_walking(edit self) -> Chain? {
  claim if result is some(chain) { @may_offer(chain) }

  @work += 1
  if not @walk.is_filling_seat() { @walk.start_seat(edit @pool, @hardest_seat()) }
  if not @walk.has_candidate() {
    @give_up_seat()
    return none
  }

  has_moved = @walk.try_candidate(@pool, @length)
  if has_moved and @walk.is_complete() { @finish_chain() } else { none }
}

fn Search.give_up_seat(edit self) {
  if @walk.leave_seat() is some(dead_end) { @dead_ends.increment(dead_end) }
  if @walk.moves.is_empty() { @length += 1 } else { @walk.undo_move() }
}

// Returns the complete chain if this is its turn to be offered, and goes back to look for the next.
fn Search.finish_chain(edit self) -> Chain? {
  claim if result is some(chain) { @may_offer(chain) }

  // A shorter chain was found when that length was searched.
  if @walk.moves.size != @length {
    @walk.undo_move()
    return none
  }

  if @walk.first_out_of_turn() is some(position) {
    @go_back_in_turn(position)
    return none
  }

  chain = Chain { vacancy: @vacancy, moves: @walk.moves, found_at: @found_at }
  @walk.undo_move()
  chain
}

// ## Filling a seat out of turn

// Returns the open seat with the most dead ends, or the first of them on a tie.
fn Search.hardest_seat(self) -> Int {
  @walk.open_seats().find_min_by(job_name => -(@dead_ends.get(job_name) else 0))
    else panic("a seat is open")
}

// A seat that was filled out of turn only shows that the moves before it can lead to a chain. It's
// taking the seats in turn that gives the chains their order.
fn Search.go_back_in_turn(edit self, position: Size) {
  @walk.go_back_to(position)
  @walk.start_seat(edit @pool, 0)
}

// ## Finding more bottlenecks

fn Search.go_on_surveying(edit self) {
  @work += @pool.interpreters.size
  stuck_on = @walk.latest_job() else @vacancy
  found = @surveyor.advance(edit @pool, @vacancy, stuck_on, @depth) else return
  has_helped = @walk.try_bottleneck(found, @length)
  @surveyor.note_survey(has_helped, @work_done())
}
