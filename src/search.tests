// Days on which a search could try a great many chains that lead nowhere.
import ./cursor { Cursor }
import ./draft { Draft }
import ./helpers { now, roster_after }

// The built server does this much in well under a second.
const quick = 5_000_000

// Returns up to `count` chains. The search has to find that many or end, and do so quickly.
fn quick_chains(requests: [Text], vacancy: Name, depth: Depth, count: Int) -> List<Text> {
  setup: List<Text> = ["CLIENT kim", "TRAVEL court clinic 30"]
  roster = roster_after((setup + requests).map(line => line[..]))
  var cursor = Cursor(Draft(roster, now()), vacancy, depth)
  offers = cursor.fetch(count, quick)
  expect offers.size == count or cursor.search.is_finished()
  offers.map(offer => offer.chain.text())
}

fn booking(job: Str, terms: Str, person: Str) -> List<Text> {
  ["JOB {job} kim {terms}", "ASSIGN {job} {person}"]
}

// ## Everyone is booked next to the vacancy

fn crowd_at_clinic(people: Int, times: Str) -> List<Text> {
  var requests: List<Text> = ["JOB v kim court @09:00 @10:00 asl"]
  for i in 0..people {
    requests.push("INTERPRETER p{i} asl 15")
    requests.append(booking("j{i}", "clinic {times} asl", "p{i}"))
  }

  requests
}

test "a search ends quickly when everyone is booked just after the vacancy, or just before it" {
  set_time_limit(120s)
  requests = crowd_at_clinic(each(10, 100), each("@10:00 @11:00", "@08:00 @09:00"))
  expect quick_chains(requests, "v", 16, 1) == []
}

test "those people don't hide a long chain of specialists" {
  set_time_limit(120s)
  var requests = crowd_at_clinic(30, "@10:00 @11:00")
  requests.push("INTERPRETER r0 asl,k1 15")
  for i in 1..=6 {
    requests.push("INTERPRETER r{i} k{i},k{i + 1} 15")
    requests.append(booking("s{i}", "clinic @10:00 @11:00 k{i}", "r{i - 1}"))
  }

  expect quick_chains(requests, "v", 7, 2)
    == ["r0:v:s1 r1:s1:s2 r2:s2:s3 r3:s3:s4 r4:s4:s5 r5:s5:s6 r6:s6:-"]
}
