// Helpers for tests that send requests straight to a roster, with no server and no disk.
import server/saved_state
import ./chain_model { World }
import ./commands
import ./protocol
import ./queries
import ./roster { Roster }
import ./spans { Minute }
import ./values { Name }

// Most tests take place on one day, and write a time on it as @09:30.
pub fn with_dates(line: Str) -> Text {
  line.split(' ')
    .map(word => {
      if word.strip_prefix("@") is some(time) { "2040-03-01T{time}Z" } else { "{word}" }
    })
    .join(" ")
}

pub fn at(time: Str) -> Minute {
  spans.parse_minute(with_dates("@{time}")) else panic("bad time")
}

// Unless they're given a time, these helpers send each request at 06:00 on that day.
pub fn now() -> Minute { at("06:00") }

// Handles a request as talk.stet does. A rejected request's draft is discarded.
pub fn send(edit roster: Roster, line: Str, time: Minute = now()) -> Text {
  var draft = copy roster
  reply = respond(edit draft, with_dates(line), time) catch rejection { return rejection.reply() }
  expect keeps_rules(roster, draft)
  roster = draft
  reply
}

// Whether the store would save this change.
pub fn keeps_rules(before: Roster, after: Roster) -> Bool {
  var tx = saved_state.fake_tx("", Moment.epoch())
  saved_state.run_rules(before, after, edit tx)
  tx.broken_rule is none
}

fn respond(edit roster: Roster, line: Str, time: Minute) -> Text {
  match protocol.parse(line) {
    :query(query) => queries.run(roster, query)
    :command(command) => commands.run(edit roster, command, time, 60)
    :session(_) => panic("a session needs a server")
  }
}

pub fn roster_after(lines: [Text]) -> Roster {
  var roster = Roster()
  for line in lines { expect send(edit roster, line).starts_with("OK") }
  roster
}

pub fn roster_of(world: World) -> Roster { roster_after(world.requests()) }

// The models name people and jobs by their numbers.
pub fn name_of(number: Int) -> Name { Name.of("{number}") else panic("it's a name") }

// Only Ann can work the trial, and only Bob can take her exam. Cy and Di can both take his talk.
pub const ladder: List<Text> = [
  "INTERPRETER ann legal,medical 10",
  "INTERPRETER bob medical 10",
  "INTERPRETER cy - 10",
  "INTERPRETER di - 10",
  "CLIENT kim",
  "JOB trial kim court @09:00 @10:00 legal",
  "JOB exam kim clinic @09:00 @10:00 medical",
  "JOB talk kim hall @09:00 @10:00 -",
  "ASSIGN exam ann",
  "ASSIGN talk bob",
]

pub fn ladder_roster() -> Roster { roster_after(ladder) }

// Ann has half an hour between a job at the clinic and one at the hall.
pub fn roster_with_tight_gap(hours: (Str, Str)) -> Roster {
  roster_after([
    "INTERPRETER ann asl 10",
    "TRAVEL clinic hall 20",
    "JOB exam - clinic @{hours.0}:00 @{hours.0}:30 asl",
    "JOB talk - hall @{hours.1}:00 @{hours.1}:30 asl",
    "ASSIGN exam ann",
    "ASSIGN talk ann",
  ])
}
