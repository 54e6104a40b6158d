// The chains that a coordinator has kept, to commit together.
import ./chains { Chain }
import ./declines { Declines }
import ./draft { Draft }
import ./rejection { Rejection }
import ./roster { Roster }
import ./spans { Minute }
import ./values { list_text, Name }

const max_kept = 16

// A vacancy names just one chain, since COVER refuses a job that the plan has covered.
pub type Plan {
  pub readonly chains: List<Chain> = [],
  pub readonly has_begun: Bool = false,  // A chain has been kept, even if it was then dropped.
}

// The draft has the chains that aren't broken.
pub data Review { draft: Draft, broken: List<Name> }

pub fn Plan.new() -> Plan { Plan {} }

pub fn Plan.keep(edit self, chain: Chain) {
  if @chains.size >= max_kept { fail Rejection(:full, "plan") }
  @chains.push(chain)
  @has_begun = true
}

pub fn Plan.drop(edit self, vacancy: Name) {
  position =
    @chains.find_where(chain => chain.vacancy == vacancy) else fail Rejection(:missing, vacancy)
  _ = @chains.remove(position)
}

// A chain is broken if it can't be made after the unbroken ones before it.
pub fn Plan.review(self, roster: Roster, declined: Declines, now: Minute) -> Review {
  var draft = Draft(roster, now), broken = List<Name>()
  for chain in @chains {
    if declined.allows(chain) {
      draft = draft.followed_by(chain) catch _ {
        broken.push(chain.vacancy)
        continue
      }
    } else {
      broken.push(chain.vacancy)
    }
  }

  Review { draft, broken }
}

// Returns the roster as it is after the whole plan.
pub fn Plan.draft(self, roster: Roster, declined: Declines, now: Minute) -> Draft {
  Review { draft, broken } = @review(roster, declined, now)
  if not broken.is_empty() { fail Rejection(:broken, list_text(broken)) }
  copy draft
}
