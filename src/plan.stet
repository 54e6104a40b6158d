// The chains that a coordinator has kept, to commit together.
import ./chains { Chain }
import ./declines { Declines }
import ./draft { Draft }
import ./rejection { Rejection }
import ./roster { Roster }
import ./spans { Minute }
import ./values { list_text, Name }

const max_kept = 16

// A vacancy names just one chain, since COVER refuses a job that the plan has covered.
pub type Plan {
  pub readonly chains: List<Chain> = [],
  pub readonly has_ever_kept: Bool = false,  // Even if every chain has since been dropped.
}
  claim @chains.size <= 16 and (@has_ever_kept or @chains.is_empty())

// The draft has the chains that aren't broken.
pub data Review { draft: Draft, broken: List<Name> }

pub fn Plan.new() -> Plan { Plan {} }

pub fn Plan.keep(edit self, chain: Chain) {
  claim succeeds == ((old @chains).size < 16)
  claim if succeeds { @chains == old @chains + [chain] } else { self == old self }

  if @chains.size >= max_kept { fail Rejection(:full, "plan") }
  @chains.push(chain)
  @has_ever_kept = true
}

pub fn Plan.drop(edit self, vacancy: Name) {
  claim succeeds == any chain in old @chains { chain.vacancy == vacancy }
  claim if succeeds {
    @has_ever_kept and @has_all_but(old @chains, vacancy)
  } else {
    self == old self
  }

  position =
    @chains.find_where(chain => chain.vacancy == vacancy) else fail Rejection(:missing, vacancy)
  _ = @chains.remove(position)
}

// It has these chains in the same order, apart from one for that vacancy.
pub spec fn Plan.has_all_but(self, before: [Chain], vacancy: Name) -> Bool {
  any i, chain in before {
    chain.vacancy == vacancy and @chains == before[..i] + before[i + 1..]
  }
}

// A chain is broken if it can't be made after the unbroken ones before it.
pub fn Plan.review(self, roster: Roster, declined: Declines, now: Minute) -> Review {
  claim identical(result.draft.saved, roster) and result.draft.now == now
  claim every chain in result.draft.chains { declined.allows(chain) }
  claim if result.broken.is_empty() { result.draft.chains == @chains }

  var draft = Draft(roster, now), broken = List<Name>()
  for chain in @chains {
    if declined.allows(chain) {
      draft = draft.followed_by(chain) catch _ {
        broken.push(chain.vacancy)
        continue
      }
    } else {
      broken.push(chain.vacancy)
    }
  }

  Review { draft, broken }
}

// Returns the roster as it is after the whole plan.
pub fn Plan.draft(self, roster: Roster, declined: Declines, now: Minute) -> Draft {
  claim if succeeds { identical(result.saved, roster) and result.now == now }
  claim if succeeds {
    result.chains == @chains and every chain in @chains { declined.allows(chain) }
  }

  Review { draft, broken } = @review(roster, declined, now)
  if not broken.is_empty() { fail Rejection(:broken, list_text(broken)) }
  copy draft
}
