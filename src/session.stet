// One coordinator's work on one vacancy. It belongs to their connection, and isn't saved.
import ./cursor { Cursor, Offer }
import ./roster { Roster }
import ./spans { Minute }
import ./values { Depth, Name }

pub type Session { pub readonly cursor: Cursor, declined: Set<Name> = Set() }

// If the previous session was for the same vacancy, whoever declined then is still ruled out.
pub fn Session.new(
  roster: Frozen<Roster>,
  vacancy: Name,
  depth: Depth,
  now: Minute,
  previous: Session?,
) -> Session {
  var session = Session { cursor: Cursor(roster, vacancy, depth, now) }
  if previous is some(earlier) and earlier.cursor.search.vacancy == vacancy {
    for name in earlier.declined { session.decline(name) }
  }

  session
}

pub fn Session.fetch(edit self, count: Int, work: Int) -> List<Offer> { @cursor.fetch(count, work) }

pub fn Session.decline(edit self, name: Name) {
  if @declined.add(name) { @cursor.rule_out(name) }
}
