// Numbers the chains that a search finds, and keeps them so that they can be tried later.
import ./candidates { Pool }
import ./chains { Chain }
import ./declines { Decline, Declines }
import ./draft { Draft }
import ./rejection { Rejection }
import ./search { Search }
import ./values { Depth, Name }

const max_offers = 10_000

pub data Offer { number: Int, chain: Chain }

pub type Cursor {
  pub readonly search: Search,
  pub readonly offers: List<Offer> = [],  // Those that haven't been ruled out.
  last_number: Int = 0,
}
  claim every offer in @offers { @search.may_offer(offer.chain) }

// The cursor sees the draft's roster, whatever happens to the saved one later.
pub fn Cursor.new(
  draft: Draft,
  vacancy: Name,
  depth: Depth,
  declined: Declines = Declines(),
) -> Cursor {
  job = draft.roster.job(vacancy)
  if job.is_covered() { fail Rejection(:covered, vacancy) }
  if job.has_ended(draft.now) { fail Rejection(:ended, vacancy) }

  // The draft's own revision counts moves that aren't saved, and would hide later changes.
  pool = Pool(Frozen.of(copy draft.roster), draft.now, declined)
  Cursor { search: Search(pool, vacancy, depth, draft.saved.revision) }
}

// Returns up to `count` more offers. It returns fewer if the search ends, if the cursor is full, or
// once it has done about that much work.
pub fn Cursor.fetch(edit self, count: Int, work: Int) -> List<Offer> {
  claim every offer in result { @search.may_offer(offer.chain) }

  var found = List<Offer>(), comparisons = 0
  limit = @search.work_done() + work
  while found.size < count and @can_go_on() and @search.work_done() + comparisons < limit {
    chain = @search.advance() else continue

    // This skips a repeat in another order. Since shorter chains come first, it also skips a chain
    // that would work without some of its moves.
    comparisons += @offers.size
    if @offers.any(offer => includes(chain, offer.chain)) { continue }

    @last_number += 1
    offer = Offer { number: @last_number, chain }
    @offers.push(offer)
    found.push(offer)
  }

  found
}

pub fn Cursor.is_full(self) -> Bool { @offers.size >= max_offers }

pub fn Cursor.can_go_on(self) -> Bool { not @search.is_finished() and not @is_full() }

pub fn Cursor.chain(self, number: Int) -> Chain {
  offer =
    @offers.first_where(offer => offer.number == number) else fail Rejection(:missing, "{number}")
  offer.chain
}

// Withdraws the offers that have a move that's declined, and makes no more of them.
pub fn Cursor.rule_out(edit self, decline: Decline) {
  claim @search.pool.declined.has(decline)
  claim @search.pool.declined.includes(old @search.pool.declined)

  // It rules out no other chain.
  claim every chain: Chain {
    if (old @search).may_offer(chain)
        and every move in chain.moves { not decline.is_of(move.interpreter, move.takes) } {
      @search.may_offer(chain)
    }
  }

  @search.rule_out(decline)
  @offers.retain(offer => @search.pool.declined.allows(offer.chain))
}

fn includes(whole: Chain, part: Chain) -> Bool {
  part.moves.all(move => {
    whole.moves.any(other => other.interpreter == move.interpreter and other.takes == move.takes)
  })
}
