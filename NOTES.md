# Notes

## Open questions
- **Should a PRESENT bring back an earlier wait?** It doesn't, since only the latest counts. Say that Ann
  leaves the court at 10:00, is booked there again for 10:15, and is taken off that job at 10:16. After
  a PRESENT that says she never went to it, she can be sent to a clinic 30 minutes away for 10:20.
  Bringing the first wait back would prevent that, but could clash with a job that she has since taken.

## Rules that must always hold
1. A chain never uncovers a job that was covered, and it covers the vacancy that it was offered for.
2. Nobody is sent to a client who has excluded them, to a job that they lack a skill for, or to work
   while they're absent.
3. Every interpreter has time to travel and rest between any two of their jobs, and after a job that
   they began, even if they came off it early or it was canceled. README.md gives that wait's terms.
4. A chain is applied whole or not at all, even if the power fails. If a schedule that it affects has
   changed since it was found, none of it is applied.
5. Nobody is moved by a chain unless they agreed to that move, and whoever declines isn't offered again.
6. Trying a chain changes nothing that another coordinator can see.
7. The cursor offers every chain up to the chosen depth that keeps these rules, once each and shortest
   first, and no other.

## Other rules
- A long job is over 60 minutes, unless the server is started with `--pair-after`. A chain fills both of
  its open seats, or isn't offered. A coordinator who can find only one person uses ASSIGN.
- A route that isn't loaded counts as 12 hours. Travel counts between any two of a person's jobs, even
  with another between them, so someone who works at A, B and then C needs time to go from A to C.
- An exclusion takes the person off that client's jobs that haven't ended, and those become vacancies.
- Going back on a job doesn't end the wait for other jobs. ASSIGN to a job that has ended ignores it.
- If a job clashes with one that the person is on and with one that they left, `ERR clash` names the
  one that they're on.
- A chain never takes someone off a job that has begun. A vacancy can be covered until it ends.
- Among chains of one length, each seat in turn goes first to whoever more of that job's clients prefer,
  and then by name. A preference never makes a longer chain come first.
- A schedule has changed if the interpreter gained or lost any job, or had an absence set or cleared,
  or if a job in the chain was canceled or had its team changed. That holds even if it was then undone.
- A change to skills, rest, travel or preferences doesn't make a chain stale, but the chain still has
  to keep every rule when it's committed.
- Only those whom a chain moves have to agree. Clients and the partners who stay on a job aren't asked.
- An agreement carries over to another chain in which that person gains and loses just the same jobs.
  Only their latest agreement is kept.
- A new COVER forgets agreements and numbers its chains from 1. A decline doesn't outlast its session,
  apart from a new COVER of the same job.
- A decline rules the person out of every move in that session. They keep the jobs that they have.
- A TRY that fails leaves no chain being tried.
- A session isn't saved and reserves nobody. It ends with its connection, which may be idle for 4 hours.
- A change to skills, rest or travel is rejected if it would break a job that hasn't ended. Jobs that
  have ended are left as they were, by absences and exclusions too.
- A job can't be edited, so cancel it and add it again. Its number of seats is fixed when it's added.
- Interpreters and clients can't be removed. Mark someone who has left as absent.
- Every coordinator may do everything.
- Sizes: a job lasts up to 24 hours, travel and rest up to 12 hours each, a list has up to 32 names, a
  line 8,192 bytes, a chain 16 moves, a FETCH 1,000 chains and a listing 10,000 jobs.
- Quotas: 2,000 interpreters with 1,000 absences each, 100,000 clients, 500,000 jobs (ended ones count
  until they're canceled), a million routes, a million preferences, and 10,000 chains in a session.
- One person's jobs have no limit of their own. With over 10,000 ahead of them, INTERPRETER can hold up
  other writes for 10 seconds or more.
- ABSENT and an exclusion list every job that they free, even if that's over 10,000. Like any change,
  each may save up to 64 MiB, which is some 15,000 of the largest jobs. Past that it gets `ERR down` and
  changes nothing, so send ABSENT for shorter spans first.
- A full quota refuses whatever needs one more entry, even a sick call, an exclusion, or a PRESENT that
  would split an absence in two. Absences that have ended count until a PRESENT clears them.
