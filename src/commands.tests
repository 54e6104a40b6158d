import ./helpers { roster_after, send }

test "a rejected request is told why" {
  var roster = roster_after(["CLIENT kim", "JOB exam kim clinic @09:00 @10:00 asl"])
  for (line, rejection) in [
    ("", "unknown"),
    ("client kim", "unknown"),
    ("CLIENT", "args"),
    ("CLIENT -", "bad name"),
    ("CLIENT é", "bad name"),
    ("INTERPRETER ann asl, 0", "bad name"),
    ("INTERPRETER ann asl -1", "bad number"),
    ("INTERPRETER ann asl 721", "bad rest"),
    ("JOB exam kim clinic @11:00 @12:00 asl", "exists exam"),
    ("JOB talk kim,kin hall @11:00 @12:00 asl", "missing kin"),
    ("JOB talk kim hall 11:00 12:00 asl", "bad time"),
    ("JOB talk kim hall @11:00 @11:00 asl", "bad span"),
    ("JOB talk kim hall @11:00 2040-03-02T11:01Z asl", "bad span"),
    ("CANCEL talk", "missing talk"),
    ("SHOW talk", "missing talk"),
  ] {
    expect send(edit roster, line) == "ERR {rejection}"
  }
}

test "a job of over an hour needs a pair" {
  var roster = roster_after(["CLIENT kim", "CLIENT lee"])
  expect send(edit roster, "JOB exam kim clinic @09:00 @10:00 asl") == "OK 1"
  expect send(edit roster, "JOB talk kim,lee hall @09:00 @10:01 -") == "OK 2"
  expect send(edit roster, "SHOW talk")
    == "OK talk kim,lee hall 2040-03-01T09:00Z 2040-03-01T10:01Z - 0/2 -"
}

// Returns the first word of each line of a listing.
fn listed(edit roster: Roster, request: Str) -> List<Text> {
  lines = send(edit roster, request).lines().map(line => "{line}")
  expect lines[0] == "OK {lines.size - 1}"
  lines[1..].map(line => "{line.cut(' ').0}")
}

test "the vacancies that overlap a span are listed in the order that they start" {
  var roster = roster_after([
    "JOB late - hall @12:00 @13:00 -",
    "JOB middle - hall @10:00 @11:00 -",
    "JOB early - hall @08:00 @09:00 -",
    "JOB overnight - hall 2040-02-29T09:01Z @09:01 -",
  ])
  expect listed(edit roster, "VACANCIES @09:00 @12:00") == ["overnight", "middle"]
  expect send(edit roster, "CANCEL middle") == "OK"
  expect listed(edit roster, "VACANCIES @08:59 @12:01") == ["overnight", "early", "late"]
}
