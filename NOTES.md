# Notes

## Open questions
None.

## Rules that must always hold
1. A chain or a plan never uncovers a job that was covered, and it covers each vacancy that it's for.
2. Nobody is sent to a client who has excluded them, to a job that they lack a skill for, or to work
   while they're absent.
3. Every interpreter has time to travel and rest between any two of their jobs, and after a job that
   they began, even if they came off it early, or it was canceled or moved. Only an earlier job that runs
   over may clash with that wait, and no ASSIGN or chain puts anyone on a job that does. README.md gives
   the wait's terms.
4. A plan, with any chain that's being tried, is applied whole or not at all, even if the power fails,
   and never while one of its chains is broken. If a schedule that a chain affects has changed since
   that chain's COVER, none of it is applied. The plan's own moves don't count as changes. A COMMIT
   applies just those chains, and a DROP loses only the one that it names.
5. A chain or a plan changes a person's jobs only in the way that they last agreed to, and a move that
   has been declined isn't offered again or made.
6. Trying or keeping a chain changes nothing that another coordinator can see.
7. The cursor offers every chain up to the chosen depth that keeps these rules after the plan, once each
   and shortest first, and no other.
8. A RETIME changes no job's team, and no other job's times. One that's accepted survives a restart, and
   one that's refused changes nothing.

## Other rules
- A long job is over 60 minutes, unless the server is started with `--pair-after`. A chain fills both of
  its open seats, or isn't offered. A coordinator who can find only one person uses ASSIGN.
- A route that isn't loaded counts as 12 hours. Travel counts between any two of a person's jobs, even
  with another between them, so someone who works at A, B and then C needs time to go from A to C.
- An exclusion takes the person off that client's jobs that haven't ended, and those become vacancies.
- Going back on a job doesn't end the wait for other jobs. ASSIGN to a job that has ended ignores it.
- A PRESENT that ends a wait doesn't bring back an earlier one.
- If a job clashes with one that the person is on and with one that they left, `ERR clash` names the
  one that they're on.
- A chain never takes someone off a job that has begun. A vacancy can be covered until it ends.
- The first chain, or the end, comes within five seconds of a COVER when everyone is booked just before or
  after the vacancy, or when a candidate for a long job has one that nobody else can work. README.md says
  what can still be slow.
- Among chains of one length, each seat in turn goes first to whoever more of that job's clients prefer,
  and then by name. A preference never makes a longer chain come first.
- A schedule has changed if the interpreter gained or lost any job, or had an absence set or cleared,
  or if RETIME changed any job of theirs, or if a job in the chain was canceled or had its team, times
  or seats changed. That holds even if it was then undone.
- A change to skills, rest, travel or preferences doesn't make a chain stale, but the chain still has
  to keep every rule when it's committed.
- Only those whose jobs would end up different have to agree. Clients and the partners who stay on a job
  aren't asked.
- Only a person's latest agreement is kept. It counts whenever they'd gain and lose just the same jobs,
  with the same clients (in any order), places and times. A job's skills aren't part of it.
- CALLS and AGREE don't check the chain that's being tried again, so they go by its jobs as TRY saw them.
- A new COVER numbers its chains from 1. Before the first KEEP, it forgets agreements, and also declines
  unless it's for the same job. From then on it forgets neither, even if DROP has emptied the plan.
- A decline rules the person out of every move in that session, or just of those onto the job that it
  names. They keep the jobs that they have. A decline of one job leaves their agreement standing.
- A decline of one job goes by the job's name, so it still holds if that job is given a new time, or is
  canceled and added again.
- A declined move breaks its chain even if a later chain would take the person off that job again.
- Any refused line whose first word is `TRY` leaves no chain being tried, even if it's malformed or gets
  `ERR broken`. The search, plan, agreements and declines stay. `try 2` and `TRY2` are unknown commands, and
  change nothing, like a KEEP or a DROP that fails.
- `ERR broken` comes before any other refusal of a well-formed request. Next, COMMIT says who has yet to
  agree, and only then what's wrong with the chain that's being tried.
- A chain that's broken only by a rule is ok again once it keeps that rule. One that was found after a
  broken or dropped chain is ok if it can still be made as written.
- With no session, PLAN gives `OK 0`, DROP gives `ERR missing` and KEEP gives `ERR no_trial`. A plan that
  DROP has emptied is still a session, so DECLINE works and COMMIT gives `ERR no_trial`.
- A session and its plan aren't saved and reserve nobody. They end with their connection, which may be
  idle for 4 hours.
- A change to skills, rest or travel is rejected if it would break a job that hasn't ended. Jobs that
  have ended are left as they were, by absences and exclusions too.
- Only a job's times can be edited. For anything else, cancel it and add it again. Its seats are set by
  JOB and RETIME alone, so a short job that kept its pair has two until the next RETIME, even if one leaves.
- RETIME is refused, with ASSIGN's errors, if someone on the job couldn't work it at its new times. It
  names the first of the team who couldn't.
- An overrun into another job of the person's is refused until that job is moved or they're taken off it,
  even if both have ended. Until then the roster has the old end.
- If the new times have ended, nobody is being sent, so RETIME ignores skills, absences, exclusions and
  waits. Two ended jobs that a longer rest or trip has left too close may stay so, but get no closer.
- A RETIME of a job that has begun gives its team a wait if the job would then start after this minute,
  or end by its old start. If it's only cut short, its new end is believed. A RETIME doesn't alter the wait
  of someone who had already come off the job.
- A RETIME that leaves the times and the seats as they were changes nothing, and makes no chain stale.
- Interpreters and clients can't be removed. Mark someone who has left as absent.
- Every coordinator may do everything.
- Sizes: a job lasts up to 24 hours, travel and rest up to 12 hours each, a list has up to 32 names, a
  line 8,192 bytes, a chain 16 moves, a FETCH 1,000 chains and a listing 10,000 jobs. A plan has up to
  16 chains, and one more may be tried and committed with them.
- Quotas: 2,000 interpreters with 1,000 absences each, 100,000 clients, 500,000 jobs (ended ones count
  until they're canceled), a million routes, a million preferences, and 10,000 chains in a search.
- One person's jobs have no limit of their own. With over 10,000 ahead of them, INTERPRETER can hold up
  other writes for 10 seconds or more.
- Each request that checks a plan reads the schedules around all of its moves. If 16 people are booked
  minute by minute for two days, a full plan holds up other requests for half a second, or for 3 seconds
  if every job has 32 clients. COMMIT checks it twice.
- ABSENT and an exclusion list every job that they free, even if that's over 10,000. Like any change,
  each may save up to 64 MiB, which is some 15,000 of the largest jobs. Past that it gets `ERR down` and
  changes nothing, so send ABSENT for shorter spans first.
- A full quota refuses whatever needs one more entry, even a sick call, an exclusion, or a PRESENT that
  would split an absence in two. Absences that have ended count until a PRESENT clears them.
