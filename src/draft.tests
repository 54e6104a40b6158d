import ./calls { calls_for }
import ./chains { Move }
import ./helpers { keeps_rules, now, roster_after, send }
import ./rejection { Rejection }

// Ann can leave her checkup for the hearing if Bob takes it. He can then pass it on to Cy.
fn morning() -> Roster {
  roster_after([
    "INTERPRETER ann legal 0",
    "INTERPRETER bob medical 0",
    "INTERPRETER cy - 0",
    "JOB hearing - court @09:00 @10:00 legal",
    "JOB checkup - court @09:00 @10:00 -",
    "JOB intake - court @09:30 @10:30 medical",
    "ASSIGN checkup ann",
  ])
}

fn passing_on(vacancy: Name, from: Name, to: Name, roster: Roster) -> Chain {
  moves: List<Move> = [
    Move { interpreter: from, takes: vacancy, leaves: ["checkup"] },
    Move { interpreter: to, takes: "checkup", leaves: [] },
  ]
  Chain { vacancy, moves, found_at: roster.revision }
}

fn Draft.teams(self) -> Text {
  ["hearing", "checkup", "intake"].map(job => values.list_text(@roster.job(job).team)).join(" ")
}

test "a chain may move someone whom an earlier one placed, and isn't stale because of that" {
  roster = morning()
  draft = Draft(roster, now())
    .followed_by(passing_on("hearing", "ann", "bob", roster))
    .followed_by(passing_on("intake", "bob", "cy", roster))
  expect draft.teams() == "ann cy bob"
  expect keeps_rules(roster, draft.roster)
  expect calls_for(draft).map(call => call.text())
    == ["ann hearing checkup", "bob intake -", "cy checkup -"]
}

test "a later chain is stale after one change to the saved roster" {
  var roster = morning()
  (first, second) =
    (passing_on("hearing", "ann", "bob", roster), passing_on("intake", "bob", "cy", roster))
  expect send(edit roster, "ABSENT cy @20:00 @21:00") == "OK 0"

  draft = Draft(roster, now()).followed_by(first)
  expect draft.followed_by(second) fails Rejection { reason: :stale, about: "cy" }
  expect draft.teams() == "ann bob -"
}

test "a chain can't be made without the one that it depends on" {
  roster = morning()
  chain = passing_on("intake", "bob", "cy", roster)
  expect Draft(roster, now()).followed_by(chain) fails Rejection { reason: :unassigned, .. }
}
