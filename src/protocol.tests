import server/scenarios
import ./helpers { with_dates }
import ./scenes { expect_replies }
import ./setups { with_ann_and_bob }

with scenarios

fn refusal(line: Str) -> Text? {
  _ = parse(with_dates(line)) catch rejection { return rejection.reply() }
  none
}

// One of each, with all the arguments that it can take. desk.tests has the mistyped TRYs.
const reading_requests: List<Text> = [
  "INTERPRETERS",
  "SHOW a",
  "VACANCIES @09:00 @10:00",
  "SCHEDULE ann @09:00 @10:00",
  "ABSENCES ann",
  "PREFERENCES kim",
]

const other_requests: List<Text> = [
  "INTERPRETER ann asl 15",
  "ABSENT ann @09:00 @10:00",
  "PRESENT ann @09:00 @10:00",
  "CLIENT kim",
  "PREFERENCE kim ann preferred",
  "JOB a kim court @09:00 @10:00 asl",
  "RETIME a @09:00 @10:00",
  "CANCEL a",
  "TRAVEL court clinic 30",
  "ASSIGN a ann",
  "UNASSIGN a ann",
  "COVER a 3",
  "FETCH 5",
  "DECLINE ann a",
  "PREVIEW SHOW a",
  "CALLS",
  "AGREE ann",
  "KEEP",
  "PLAN",
  "DROP a",
  "COMMIT",
  "CLOSE",
]

test "a request with too many or too few arguments is told so, and one in lower case is unknown" {
  for line in reading_requests + other_requests {
    (verb, arguments) = line.cut(' ')
    expect refusal(line) is none
    expect refusal("{line} EXTRA") == "ERR args"
    if arguments is not none { expect refusal(verb) == "ERR args" }
    expect refusal(line.lower_ascii()) == "ERR unknown"
  }
}

test "only a reading request can be previewed" {
  for line in reading_requests { expect refusal("PREVIEW {line}") is none }
  for line in other_requests { expect refusal("PREVIEW {line}") == "ERR args" }
  expect refusal("PREVIEW SHOW A") == "ERR bad name"
  expect refusal("PREVIEW CANCEL A") == "ERR args"
}

test "a name that's repeated in a list counts once" {
  with_ann_and_bob(() => expect_replies("desk", [
    ("INTERPRETER ann legal,asl,legal 15", "OK"),
    ("INTERPRETERS", "OK 2\nann legal,asl 15\nbob asl 15"),
    ("CLIENT lee", "OK"),
    ("PREFERENCE lee ann preferred", "OK 0"),
    ("PREFERENCE kim bob preferred", "OK 0"),
    ("JOB a kim,lee,kim court @09:00 @10:00 asl", "OK 1"),
    ("SHOW a", with_dates("OK a kim,lee court @09:00 @10:00 asl 0/1 -")),
    ("COVER a 1", "OK"),
    ("FETCH 5", "OK 2 end\n1 ann:a:-\n2 bob:a:-"),
  ]))
}
