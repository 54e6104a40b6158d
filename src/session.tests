import ./helpers { now, roster_after }

fn session_on(roster: Roster, vacancy: Name, depth: Depth) -> Session {
  var session = Session(roster, vacancy, depth, now(), none)
  _ = session.fetch(1_000, 1_000_000)
  session
}

// Tries the offered chain that reads like this, and returns who has yet to agree.
fn Session.try_text(edit self, roster: Roster, text: Str) -> Text {
  offer = @open_cursor().offers.first_where(offer => offer.chain.text() == text)
    else panic("it's offered")
  calls = @try_chain(offer.number, roster, now())
  list_text(@awaited(calls))
}

test "an agreement carries over to a chain that asks for the same moves in another order" {
  roster = roster_after([
    "INTERPRETER ann legal 0",
    "INTERPRETER bob - 0",
    "INTERPRETER cy legal 0",
    "INTERPRETER di legal 0",
    "JOB trial - hall @09:00 @12:00 legal",
    "JOB early - hall @09:00 @10:30 -",
    "JOB late - hall @11:00 @12:00 -",
    "ASSIGN early ann",
    "ASSIGN early di",
    "ASSIGN late cy",
  ])
  var session = session_on(roster, "trial", 4)
  expect session.try_text(roster, "ann:trial:early cy:trial:late bob:early:- bob:late:-")
    == "ann,cy,bob"
  for name in ["bob", "cy"] { session.agree(name, session.calls(roster, now())) }
  expect session.try_text(roster, "cy:trial:late di:trial:early bob:late:- bob:early:-") == "di"

  // Bob agreed to both jobs together, which isn't agreeing to one of them.
  expect session.try_text(roster, "ann:trial:early cy:trial:late bob:early:- di:late:-")
    == "ann,bob,di"
}

test "an agreement carries over whichever of a person's moves lists the job that they give up" {
  roster = roster_after([
    "INTERPRETER ann asl,legal 0",
    "INTERPRETER bob asl 0",
    "INTERPRETER cy asl,legal 0",
    "INTERPRETER di asl,legal 0",
    "INTERPRETER eve - 0",
    "JOB trial - hall @09:00 @12:00 legal",
    "JOB early - hall @09:00 @10:30 asl",
    "JOB late - hall @11:00 @12:00 asl",
    "JOB own - hall @10:15 @11:15 -",
    "ASSIGN early ann",
    "ASSIGN early di",
    "ASSIGN late cy",
    "ASSIGN own bob",
  ])
  var session = session_on(roster, "trial", 5)
  first = "ann:trial:early cy:trial:late bob:early:own bob:late:- eve:own:-"
  second = "cy:trial:late di:trial:early bob:late:own bob:early:- eve:own:-"
  expect session.try_text(roster, first) == "ann,cy,bob,eve"
  for name in ["cy", "bob", "eve"] { session.agree(name, session.calls(roster, now())) }
  expect session.try_text(roster, second) == "di"
}
