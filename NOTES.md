# Notes

## Open questions
None.

## Rules that must always hold
1. A chain or a plan never uncovers a job that was covered, and it covers each vacancy that it's for.
2. Nobody is sent to a client who has excluded them, to a job that they lack a skill for, or to work
   while they're absent.
3. Every interpreter has time to travel and rest between any two of their jobs, and after a job that
   they began, even if they came off it early, or it was canceled or moved. Only an earlier job that runs
   over may clash with that wait, and no ASSIGN or chain puts anyone on a job that does. README.md gives
   the wait's terms.
4. A plan, with any chain that's being tried, is applied whole or not at all, even if the power fails,
   and never while one of its chains is broken. If a schedule that a chain affects has changed since
   that chain's COVER, none of it is applied. The plan's own moves don't count as changes. A COMMIT
   applies just those chains, and a DROP loses only the one that it names.
5. A chain or a plan changes a person's jobs only in the way that they last agreed to, and a move that
   has been declined isn't offered again or made.
6. Trying or keeping a chain changes nothing that another coordinator can see.
7. The cursor offers every chain up to the chosen depth that keeps these rules after the plan, once each
   and shortest first, and no other.
8. A RETIME changes no job's team, and no other job's times. One that's accepted survives a restart, and
   one that's refused changes nothing.

## Other rules
### The roster
- Every coordinator may do everything. A connection signs in once, so a second AUTH is an unknown command,
  as is a command in lower case.
- A name that's repeated in a list counts once. A new absence replaces the parts of others that it overlaps,
  and isn't joined to them.
- Interpreters and clients can't be removed, so mark someone who has left as absent. Only a job's times can
  be edited. For anything else, cancel it and add it again.
- A job's seats are set by JOB and RETIME alone. So a short job that kept its pair has two until its next
  RETIME, even if one leaves, and a new `--pair-after` changes no job until then.
- Travel counts between any two of a person's jobs, even with another between them, so someone who works at
  A, B and then C needs time to go from A to C.
- A change to skills, rest or travel is refused if it would break a job that hasn't ended, but not one that has.
- A refused RETIME names the first of the team who couldn't work the new times. If those have ended, nobody
  is being sent, so it checks only the time between their jobs. An overrun into another job is then still
  refused, but two ended jobs that a longer rest or trip has left too close may stay so if they get no closer.
- Once someone has come off a job, a RETIME of it doesn't move their wait, and going back on it doesn't end
  the wait for other jobs. A PRESENT that ends a wait doesn't bring back an earlier one. If a job clashes
  with both a wait and another job, `ERR clash` names the other job.

### Sessions
- A session and its plan aren't saved and reserve nobody. Their connection may be idle for 4 hours.
- Each COVER numbers its chains from 1. Among chains of one length, each seat in turn goes first to whoever
  more of that job's clients prefer, and then by name. A preference never makes a longer chain come first.
- The first chain, or the end, comes within five seconds of a COVER when everyone is booked just before or
  after the vacancy, or when a candidate for a long job has one that nobody else can work. README.md says
  what can still be slow.
- A chain is stale if someone in it gained or lost any job, had an absence set or cleared, or had any job
  changed by RETIME, or if a job in it was canceled or had its team, times or seats changed. That holds even
  if it was then undone, but a RETIME that leaves the times and seats as they were doesn't count. Nor does a
  change to skills, rest, travel or preferences, though the chain still has to keep every rule.
- Only a person's latest agreement is kept. It counts whenever they'd gain and lose just the same jobs, with
  the same clients (in any order), places and times, whatever skills those need. CALLS and AGREE go by the jobs as
  TRY saw them, and don't check that chain again. Clients and the partners who stay on a job aren't asked.
- Someone who declines keeps the jobs that they have. Declining one job leaves their agreement standing, and
  goes by the job's name, so it holds if that job is given a new time, or is canceled and added again. A
  declined move breaks its chain even if a later chain would take the person off that job again.
- Until the first KEEP, a COVER forgets agreements, and also declines unless it's for the same job. A plan
  that DROP has emptied still keeps both, and DECLINE works on it, but COMMIT gives `ERR no_trial`.
- A chain that's broken only by a rule is ok again once it keeps that rule. One that was found after a
  broken or dropped chain is ok if it can still be made as written.
- `ERR broken` comes before any other refusal of a well-formed request. Next, COMMIT says who has yet to
  agree, and only then what's wrong with the chain that's being tried. With no session, PLAN gives `OK 0`,
  DROP gives `ERR missing` and KEEP gives `ERR no_trial`.

### Sizes
- A job lasts up to 24 hours, travel and rest up to 12 hours each, a list has up to 32 names, a
  line 8,192 bytes, a chain 16 moves, a FETCH 1,000 chains and a listing 10,000 jobs. One more chain
  may be tried and committed with a full plan.
- The quotas are 2,000 interpreters with 1,000 absences each, 100,000 clients, 500,000 jobs (ended ones count
  until they're canceled), a million routes, a million preferences, and 10,000 chains in a search.
- One person's jobs have no limit of their own. With over 10,000 ahead of them, INTERPRETER can hold up
  other writes for 10 seconds or more.
- Each request that checks a plan reads the schedules around all of its moves. If 16 people are booked
  minute by minute for two days, a full plan holds up other requests for half a second, or for 3 seconds
  if every job has 32 clients. COMMIT checks it twice.
- ABSENT and an exclusion list every job that they free, even if that's over 10,000. Like any change,
  each may save up to 64 MiB, which is some 15,000 of the largest jobs. Past that it gets `ERR down` and
  changes nothing, so send ABSENT for shorter spans first.
- A full quota refuses whatever needs one more entry, even a sick call, an exclusion, or a PRESENT that
  would split an absence in two. Absences that have ended count until a PRESENT clears them.
