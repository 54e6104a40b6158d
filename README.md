# Interpreter reassignment chains
A scheduling server for sign language interpreters. When a job has nobody, it offers chains of reassignments that would cover it, shortest first. A coordinator tries one privately, rules out anyone who declines, and commits it whole once everyone has agreed. Chains for several jobs can be kept in a plan, and committed at once.

    stet build
    TOKENS=dana:change-this-to-a-random-token tmp/main --listen 127.0.0.1:7000

`TOKENS` has a `name:token` pair for each coordinator, with commas between them. The roster is saved in `--data DIR` (./data by default). A job of more than `--pair-after MINUTES` (60 by default) needs two interpreters. The protocol is plain TCP, so put a TLS tunnel in front of it if it leaves the machine.

## A sick call
Connect with `nc 127.0.0.1 7000`, and type the lines that begin with `>`.

```
> AUTH change-this-to-a-random-token
OK dana
> INTERPRETER ann asl,legal 15
OK
> INTERPRETER bob asl 15
OK
> INTERPRETER cy asl 15
OK
> INTERPRETER sam asl,legal 15
OK
> CLIENT kim
OK
> PREFERENCE kim cy preferred
OK 0
> TRAVEL court clinic 30
OK
> JOB hearing kim court 2040-03-01T09:00Z 2040-03-01T10:00Z asl,legal
OK 1
> JOB checkup kim clinic 2040-03-01T10:30Z 2040-03-01T11:00Z asl
OK 1
> ASSIGN hearing sam
OK
> ASSIGN checkup ann
OK
> ABSENT sam 2040-03-01T00:00Z 2040-03-02T00:00Z
OK 1
hearing
> ASSIGN hearing ann
ERR clash ann hearing checkup
> COVER hearing 3
OK
> FETCH 10
OK 2 end
1 ann:hearing:checkup cy:checkup:-
2 ann:hearing:checkup bob:checkup:-
> TRY 1
OK ann,cy
> AGREE ann
OK cy
> DECLINE cy
OK
> TRY 2
OK bob
> PREVIEW SHOW checkup
OK checkup kim clinic 2040-03-01T10:30Z 2040-03-01T11:00Z asl 1/1 bob
> COMMIT
ERR waiting bob
> AGREE bob
OK -
> COMMIT
OK
> SCHEDULE ann 2040-03-01T00:00Z 2040-03-02T00:00Z
OK 1
hearing kim court 2040-03-01T09:00Z 2040-03-01T10:00Z asl,legal 1/1 ann
```

Now Bob calls in sick too, and there are two jobs to cover. With a plan, Cy gets one call about both.

```
> JOB lesson kim clinic 2040-03-01T14:00Z 2040-03-01T15:00Z asl
OK 1
> ABSENT bob 2040-03-01T00:00Z 2040-03-02T00:00Z
OK 1
checkup
> COVER checkup 3
OK
> FETCH 1
OK 1 more 1
1 cy:checkup:-
> TRY 1
OK cy
> KEEP
OK 1
> COVER lesson 3
OK
> FETCH 1
OK 1 more 1
1 cy:lesson:-
> TRY 1
OK cy
> KEEP
OK 2
> CALLS
OK 1
cy checkup,lesson - waiting
> AGREE cy
OK -
> COMMIT
OK
```

## The protocol
A request is one line of words, and the first has to be `AUTH token`. A name has up to 64 of `a-z 0-9 . _ -`. A list has commas between its names, or is `-` if it's empty. A time is `2040-03-01T09:00Z` or `2040-03-01T04:00-05:00`, and replies use UTC. A listing is `OK n`, followed by n lines.

| To load the roster | |
|-|-|
| `INTERPRETER name skills rest` | Adds or updates one. They need `rest` minutes between jobs, on top of the travel. |
| `ABSENT name start end` | Takes them off their jobs in that time, and lists those jobs. `PRESENT name start end` makes them available again, and can end a wait (see below). |
| `CLIENT name` | Adds a client. |
| `PREFERENCE client interpreter preferred\|neutral\|excluded` | Lists the jobs that an exclusion took them off. |
| `TRAVEL place place minutes` | Sets the time in both directions. A route that isn't loaded counts as 12 hours. |
| `JOB name clients place start end skills` | Adds a job, and replies with its number of seats. `CANCEL job` removes it. |
| `RETIME job start end` | Gives a job those times, even if it has begun or ended, and keeps its team. It replies with its seats, which are those of a new job of that length, but never fewer than the people on it. If one of them couldn't work those times, it's refused as an ASSIGN would be. |
| `ASSIGN job interpreter` | Fills one seat directly. `UNASSIGN job interpreter` empties it. |

| To read it | |
|-|-|
| `SHOW job` | `OK name clients place start end skills filled/seats team` |
| `VACANCIES start end`, `SCHEDULE interpreter start end` | List jobs in that form, by their start. |
| `INTERPRETERS`, `ABSENCES interpreter`, `PREFERENCES client` | List what was loaded. |

| To cover a vacancy | |
|-|-|
| `COVER job depth` | Opens this connection's session, for chains of up to `depth` moves. It searches the roster as it is now, so send it again to see later changes. |
| `FETCH count` | `OK n end` or `OK n more length`, followed by n numbered chains. With `more`, every chain shorter than `length` has been offered. A hard search returns fewer than `count` after a second or so, perhaps none, and the next FETCH goes on with it. |
| `TRY number` | Checks a chain against the current roster, and replies with who has yet to agree. A TRY that's refused, even for a typo, leaves no chain being tried. |
| `PREVIEW request` | Answers a reading request as if that chain had been applied. |
| `CALLS` | Lists each person whose jobs would end up different, as `name gains loses agreed\|waiting`, in order of their first move. |
| `AGREE interpreter` | Records that they agree to their line of CALLS, and replies with who still has to agree. |
| `DECLINE interpreter` | Withdraws every chain that moves them, and offers no more. |
| `DECLINE interpreter job` | Does that just for the chains that put them on that job. |
| `COMMIT` | Applies the chain and ends the session. `CLOSE` just ends it. |

| To plan several vacancies | |
|-|-|
| `KEEP` | Checks the chain that's being tried, adds it to this connection's plan, and replies with the number kept, up to 16. |
| `PLAN` | Lists the kept chains in order, as `vacancy ok\|broken moves`. |
| `DROP vacancy` | Removes just that kept chain, and ends the search. Any chain that was being tried goes to the end of the plan, where it's ok or broken like the others. |

COVER searches the roster as if the plan had been applied, so a chain may move someone whom the plan has placed. TRY, PREVIEW, CALLS, AGREE and COMMIT work on the plan followed by any chain that's being tried. From the first KEEP, declines and agreements outlast every COVER, so each person needs one call. An accepted COMMIT, a CLOSE or the connection's end discards the plan.

A kept chain is *broken* while it couldn't be committed as written after the unbroken ones before it. It may have gone stale since its own COVER, have a declined move, break a rule, or depend on a chain that's broken or dropped. While any is, COVER, TRY, KEEP, PREVIEW, CALLS, AGREE and COMMIT get `ERR broken` with those vacancies. Drop them, and the rest of the plan stays.

A move is written `interpreter:takes:leaves`. The interpreter takes a seat on one job, and leaves those of their jobs that are in its way, whose seats later moves fill. Someone may move more than once, so two people can trade jobs. A chain fills every open seat of the vacancy, and has no move that it could do without.

Someone who comes off a job that has begun, by CANCEL, UNASSIGN, ABSENT or an exclusion, has a *wait*. They leave its place in that minute, or at its end if that's earlier, and each job of theirs that hasn't ended must leave time to travel from there and rest. No chain is offered that breaks this, and an ASSIGN, a RETIME, a slower TRAVEL or a longer rest that would gets `ERR clash interpreter job job-they-left`.
- If a job has begun, and RETIME moves it to start after this minute or to end by its old start, its team stays on it but has the same wait, by its old times.
- An overrun can be recorded. The wait doesn't stop a RETIME that keeps a job's start, if that's before the start of the job that they left. While they stay on that job with that start, its clash with the wait refuses nothing. The wait still counts for their other jobs, for ASSIGN and for chains.
- Only their latest such minute counts, and on a tie the newer one.
- They can go straight back on a job of the same name at the same place.
- If they never went, send a PRESENT whose time includes the start of the job that they left. Then they have no wait.
- A wait survives a restart, shows in no listing, and never stops anyone being taken off a job.

A rejected request gets `ERR reason details` and changes nothing in the roster. src/rejection.stet explains each reason. After `ERR stale`, send COVER again. The server closes the connection after `ERR auth`, `ERR bad line` and `ERR down`. After AUTH, a blank line or an unknown command gets `ERR unknown`, and the connection stays open. After `ERR down` or no reply, a write may or may not have been saved, or may still be on its way to the disk, so wait a moment and look before you send it again.

## When a search is slow
A search usually answers within a second, even if everyone is booked around the vacancy, or some candidates have a job that nobody else can work. These can still take minutes:
- A long job on a day when nearly everyone is busy, if its shortest chain has more than about ten moves, or it has none.
- A time when everyone is booked, and the only people who could get free have several jobs in the way.
- Getting to `end` at a high depth, after the short chains have been offered.
- Over a thousand people who are all booked around the vacancy. 2,000 with one job each take five to ten seconds.

FETCH then keeps saying `OK 0 more length`, which means that every shorter chain has been offered. If one of that length would take too many phone calls, stop there, and use a lower depth next time. Otherwise, give the search less to try: DECLINE the people who won't move, or ASSIGN one of a pair's seats and send COVER again. You can also add someone who is free, or UNASSIGN a job that's in the way and cover it separately, which leaves that job open meanwhile.

## What's proved
These rely on the store library doing what it says, and they say what happens if a request is accepted. Some steps around all of them are only tested: parsing the request, handing it to the proved code with the current minute and the connection's session, and writing the reply.

**The roster**
- Everyone on a job that hasn't ended can work it, as long as the clock isn't set back. They have its skills, aren't absent, and haven't been excluded by one of its clients. They have time to travel and rest between it and each of their other jobs. It starts after their wait, unless it has the name and place of the job that they left, or started before that job did.
- No ASSIGN or chain puts someone on a job that hasn't ended and starts before their wait is over, and no RETIME gives a job of theirs such a start. The one exception is a job with the name and place of the one that they left.
- Whoever comes off a job that has begun has a wait, from that minute or from the job's end if that's earlier. So does its team if it's moved to start after now, or to end by its old start.
- A person keeps just the wait that began last, or the newer on a tie, even if the one that it replaces had longer to run. Otherwise, only a PRESENT that includes the start of the job that they left removes it. A chain changes nobody's wait.
- ABSENT and an exclusion take that one person off just the jobs that they list. Those are all of the person's jobs in that time, or for that client, that haven't ended. ASSIGN and UNASSIGN change just the seat that they name, and CANCEL just that job. The other commands for loading change no team.
- Each command for loading records the skills, rest, absence, preference, travel time or job that it was given, and changes no others. A chain changes none of them.
- RETIME gives the job the times that were asked for, and replies with its seats. Those are the seats of a new job of that length, but never fewer than the people on it. It keeps the job's team, clients, place and skills, and changes no other job.
- Whoever had time to travel and rest between two jobs still has after a RETIME, even if both have ended. This assumes that a route takes as long both ways, which is how TRAVEL sets it.
- Every change to a team, to a job's times or to someone's absences marks the jobs and people that it affects as changed. That's also checked before each save.

**A commit**, which is of the plan and then any chain that's being tried
- It makes all the moves of all of those chains, in order and in one change, and no others. It takes nobody off a job that has begun, and makes no move that has been declined.
- None of its vacancies has ended, each is then covered, and no job has fewer people than before. For the vacancies and the jobs that people leave, that's checked on every commit, by counting their teams.
- No chain is stale: neither its vacancy, nor any interpreter or job in its moves, has been marked as changed since its COVER.
- Whoever's jobs change has last agreed to gain and lose just those jobs, with those clients, places and times. That's checked on every commit, against the roster that it changes.
- That last check refuses a commit only if an agreement is missing. That a valid commit passes the earlier checks is only tested.

**A session**
- It lasts until a COMMIT, a CLOSE or another COVER, or until the connection ends. Of its requests, only COMMIT writes to the roster.
- No chain that it offers has a declined move, or takes someone off a job that had begun at the time of the COVER.
- Declines last for the session. They carry over to a new COVER of the same job, and from the first KEEP to any COVER.
- The people who could fill a seat are ranked by how many of the job's clients prefer them. That the chains follow this order, with ties by name, is only tested.
- TRY picks a chain that the search has found and given that number. That it's the one that FETCH showed, and that no number is used twice in a search, is only tested.
- A refused TRY leaves no chain being tried. If it couldn't be parsed, the rest of the session stays as it was. Telling that a line is a TRY is only tested.
- KEEP adds just the chain that's being tried to the end of the plan, and DROP does that too, but removes just one chain for the vacancy that it names. Both end the search. A well-formed DROP is refused only if no kept chain is for that vacancy, and then it changes nothing. An accepted COMMIT or CLOSE discards the plan, and no other request changes it. It never has over 16 chains.
- Only AGREE records an agreement, and only for the person whom it names. They agree to what the plan and any chain that's being tried would change for them, going by the jobs as TRY saw them.
- A COVER forgets every agreement until the first KEEP. From then on, it leaves them as they were.
- Its cache of who could fill each seat never holds over 200,000 names.
- A FETCH searches in slices, and starts none after its first second. That a slice is short is only tested. A whole search has no limit, and can take hundreds of FETCHes.

**A connection** can't read or write the roster until its token has been accepted.

## What's only tested
- That valid requests, such as an overrun, are accepted. The commands and the listings of jobs are compared with a plain model.
- That the cursor offers every chain once and none that breaks a wait, shortest first and then by preference, and that each one can be applied. It's compared with a model that tries every set of moves.
- That searches are quick when everyone is booked around the vacancy, or a candidate can't leave one of their jobs. Such days are drawn at random with known answers, and test/searches.py times some on the built server.
- Which kept chains are called broken, which refusal comes first, that COVER searches the roster as the plan would leave it, and the order of CALLS. Random sessions are compared with a plain model of a plan.
- Parsing and replies, including what CALLS and PREVIEW show.
- That nothing in a session changes a reply to another coordinator before it's committed.
- That a refused request, such as a RETIME, changes nothing.
- That a RETIME and commits of chains and plans survive races, crashes and power failures whole, and that a wait survives a restart and shows in no listing.
- That a single FETCH, TRAVEL or RETIME stays quick on crowded rosters.
- The sizes and quotas in NOTES.md. The scripts in test/ run the built server at its limits on interpreters, clients, one person's absences, listings, chains and plans. slow/quotas.sh fills every quota at once, and slow/full.sh searches among nearly 500,000 jobs. They take minutes, so `stet test --scripts` leaves them out.
