# Interpreter reassignment chains
This is a scheduling server for the coordinators of a sign language interpreting agency. They load their interpreters, clients, jobs and travel times, which together are the *roster*. Each job has one *seat* for an interpreter, or two if it's long enough to need a pair. A job with an open seat is a *vacancy*.

When an interpreter calls in sick, there may be nobody free who can take their job. But Ann could take it, if Bob took over the job that she already has. Each of those is a *move*, and a series of moves that covers the vacancy and refills every seat that it opens is a *chain*. The server offers the possible chains, shortest first. The coordinator tries one privately, phones the people in it, and commits it once they've all agreed.

## Running it
Build the server and start it from the project's folder.

    stet build
    TOKENS=dana:change-this-to-a-random-token tmp/main --listen 127.0.0.1:7000

`TOKENS` has a `name:token` pair for each coordinator, with commas between them. The roster is saved in the folder that `--data DIR` names, which is ./data by default. A job needs a pair if it lasts more than `--pair-after MINUTES`, which is 60 by default. The protocol is plain TCP, so put a TLS tunnel in front of it if it leaves the machine.

## Covering a sick call
This example begins with an empty roster. In another terminal, connect with `nc 127.0.0.1 7000`, and type what follows each `>`. The other lines are the server's replies.

Sign in within half a minute, or the server may hang up. Then load four interpreters. Each has a list of skills, and needs 15 minutes of rest between jobs. Their client, Kim, prefers Cy, and the court is 30 minutes from the clinic.

```
> AUTH change-this-to-a-random-token
OK dana
> INTERPRETER ann asl,legal 15
OK
> INTERPRETER bob asl 15
OK
> INTERPRETER cy asl 15
OK
> INTERPRETER sam asl,legal 15
OK
> CLIENT kim
OK
> PREFERENCE kim cy preferred
OK 0
> TRAVEL court clinic 30
OK
```

Add two jobs for Kim, with the skills that they need. The replies say that each has one seat. Sam gets the hearing, and Ann gets the checkup.

```
> JOB hearing kim court 2040-03-01T09:00Z 2040-03-01T10:00Z asl,legal
OK 1
> JOB checkup kim clinic 2040-03-01T10:30Z 2040-03-01T11:00Z asl
OK 1
> ASSIGN hearing sam
OK
> ASSIGN checkup ann
OK
```

Sam calls in sick, which leaves the hearing vacant. Only Ann has the skills for it, and she wouldn't have time to travel and rest before her checkup.

```
> ABSENT sam 2040-03-01T00:00Z 2040-03-02T00:00Z
OK 1
hearing
> ASSIGN hearing ann
ERR clash ann hearing checkup
```

So ask for chains of up to three moves, and fetch the first ten. A move is written `interpreter:takes:leaves`. Thus `ann:hearing:checkup` means that Ann takes the hearing and leaves the checkup, and `cy:checkup:-` means that Cy takes the checkup and leaves nothing. There are two chains, and Cy's comes first because Kim prefers Cy.

```
> COVER hearing 3
OK
> FETCH 10
OK 2 end
1 ann:hearing:checkup cy:checkup:-
2 ann:hearing:checkup bob:checkup:-
```

Try the first chain, and phone the people whom the reply names. Ann agrees, but Cy declines. The second chain asks the same of Ann, so only Bob needs a call. PREVIEW shows how the roster would look.

```
> TRY 1
OK ann,cy
> AGREE ann
OK cy
> DECLINE cy
OK
> TRY 2
OK bob
> PREVIEW SHOW checkup
OK checkup kim clinic 2040-03-01T10:30Z 2040-03-01T11:00Z asl 1/1 bob
```

The roster doesn't change until you commit the chain, and you can't do that until everyone has agreed.

```
> COMMIT
ERR waiting bob
> AGREE bob
OK -
> COMMIT
OK
> SCHEDULE ann 2040-03-01T00:00Z 2040-03-02T00:00Z
OK 1
hearing kim court 2040-03-01T09:00Z 2040-03-01T10:00Z asl,legal 1/1 ann
```

### Covering several jobs at once
Now a lesson is booked and Bob calls in sick too, so there are two jobs to cover. KEEP adds the chain that you're trying to a *plan*, and COMMIT applies the whole plan. That way Cy gets one call about both jobs.

```
> JOB lesson kim clinic 2040-03-01T14:00Z 2040-03-01T15:00Z asl
OK 1
> ABSENT bob 2040-03-01T00:00Z 2040-03-02T00:00Z
OK 1
checkup
> COVER checkup 3
OK
> FETCH 1
OK 1 more 1
1 cy:checkup:-
> TRY 1
OK cy
> KEEP
OK 1
> COVER lesson 3
OK
> FETCH 1
OK 1 more 1
1 cy:lesson:-
> TRY 1
OK cy
> KEEP
OK 2
> CALLS
OK 1
cy checkup,lesson - waiting
> AGREE cy
OK -
> COMMIT
OK
```

## What's proved
The compiler proves these promises for every request that's accepted.

1. **A chain never uncovers a job.** After a commit, each of its vacancies is covered, and no job has fewer people than before. For the vacancies and the jobs that people leave, that's checked on every commit, by counting their teams.
2. **Nobody is sent to a client who has excluded them.** Everyone on a job that hasn't ended also has its skills, and isn't absent for any of it.
3. **Everyone has time to travel and rest** between a job that hasn't ended and each of their other jobs. Someone who comes off a job that has begun needs that time too, and this is their *wait* (see "Waits"). No ASSIGN or chain sends them to such a job before their wait is over, unless they're going back to the one that they left.
4. **A chain isn't committed if a schedule that it affects has changed** since its COVER. A commit makes every move of its chains in one change, and no other move, and it takes nobody off a job that has begun.
5. **A chain changes someone's jobs only in the way that they last agreed to.** That's checked on every commit, against the roster that it changes. A declined move is never offered again or made while the decline lasts.
6. **Trying a chain saves nothing.** Of a session's requests, only COMMIT writes to the roster, and a connection can't read or write it until its token has been accepted.

The proofs assume that the store library does what it says, and that the clock isn't set back. They also cover these smaller rules, and `stet prove --list-claims` lists every one.
- Each command for loading records the skills, rest, absence, preference, travel time or job that it was given, and changes no others. It changes just the teams and the waits that this page says it does.
- A RETIME takes away nobody's time to travel and rest, even between two jobs that have ended. This assumes that a route takes as long both ways, which is how TRAVEL sets it.
- KEEP and DROP change the plan just as this page says, and a refused TRY leaves no chain being tried.

## What's only tested
- Tests show that the server offers every chain once, shortest first and then by preference, and that each one can be committed. They compare it with a model that tries every set of moves.
- Tests show that valid requests are accepted, and that a refused one changes nothing. They compare the commands, the listings of jobs and random sessions with plain models, which also say which kept chains are broken and which refusal comes first.
- Parsing a request, handing it to the proved code with the current minute and the connection's session, and writing the reply are only tested. So is that TRY picks the chain that FETCH showed with that number.
- Simulations show that a commit or a RETIME survives races, crashes and power failures whole, and that a wait survives a restart. Other tests show that no coordinator can see another's session.
- Speed is only tested, as are most of the sizes and quotas in NOTES.md. `stet test --scripts` runs the tests, the example above, and scripts that try the built server on hard searches and at its limits. The two scripts in slow/ fill every quota and search among nearly 500,000 jobs. They take minutes, so that command leaves them out.

## Limits to know about
- **A seat can't be split.** A job that's under way can be covered only by someone who was free from its start. An absence during any of it takes that person off it at once, even if they'd only miss its last hour.
- **A wrong RETIME can replace a longer wait.** Only a person's latest wait counts, and moving a job of theirs into the past and back can give them a new one. So undoing the mistake doesn't bring the longer wait back, and they may be offered a job that they can't reach.
- **`OK 0 end` doesn't always mean that nobody is available.** A chain has to fill both of a pair's open seats, so that's the reply if only one person is available. You can still ASSIGN that person. It can also mean that a place is misspelled, since JOB accepts any place, and a route that isn't loaded counts as 12 hours.

## The protocol
A request is one line of words, and the first request has to be `AUTH token`. A name has up to 64 of the characters `a-z 0-9 . _ -`. A list has commas between its names, or is `-` if it's empty. A time is written `2040-03-01T09:00Z` or `2040-03-01T04:00-05:00`, and replies use UTC. A listing is `OK n`, followed by n lines.

| To load the roster | |
|-|-|
| `INTERPRETER name skills rest` | Adds or updates an interpreter. They need `rest` minutes between jobs, on top of the travel. |
| `ABSENT name start end` | Takes them off their jobs in that time that haven't ended, and lists those jobs. `PRESENT name start end` makes them available again, and can end a wait (see below). |
| `CLIENT name` | Adds a client. |
| `PREFERENCE client interpreter preferred\|neutral\|excluded` | Records what the client thinks of them. An exclusion takes them off that client's jobs that haven't ended, and the reply lists those jobs. |
| `TRAVEL place place minutes` | Sets the time in both directions. A route that isn't loaded counts as 12 hours. |
| `JOB name clients place start end skills` | Adds a job, and replies with its number of seats. `CANCEL job` removes it. |
| `RETIME job start end` | Gives a job those times, even if it has begun or ended, and keeps its team. It replies with its seats, which are those of a new job of that length, but never fewer than the people on it. If one of them couldn't work those times, it's refused as an ASSIGN would be. |
| `ASSIGN job interpreter` | Fills one seat directly. `UNASSIGN job interpreter` empties it. |

| To read it | |
|-|-|
| `SHOW job` | Replies with `OK name clients place start end skills filled/seats team`. The team is the people on the job. |
| `VACANCIES start end`, `SCHEDULE interpreter start end` | List jobs in that form, by their start. |
| `INTERPRETERS`, `ABSENCES interpreter`, `PREFERENCES client` | List what was loaded. |

| To cover a vacancy | |
|-|-|
| `COVER job depth` | Opens this connection's *session* on a vacancy that hasn't ended, to search for chains of up to `depth` moves. It searches the roster as it is now, so send it again to see later changes. |
| `FETCH count` | Replies with `OK n end` or `OK n more length`, followed by n numbered chains. With `more`, every chain shorter than `length` has been offered. A hard search returns fewer than `count` after a second or so, perhaps none, and the next FETCH goes on with it. |
| `TRY number` | Checks a chain against the current roster, and replies with who has yet to agree. A TRY that's refused, even for a typo, leaves no chain being tried, and the rest of the session as it was. |
| `PREVIEW request` | Answers a reading request as if that chain had been applied. |
| `CALLS` | Lists each person whose jobs would end up different, as `name gains loses agreed\|waiting`, in order of their first move. |
| `AGREE interpreter` | Records that they agree to their line of CALLS, and replies with who still has to agree. |
| `DECLINE interpreter` | Withdraws every chain that moves them, and offers no more. |
| `DECLINE interpreter job` | Does that just for the chains that put them on that job. |
| `COMMIT` | Applies the chain and ends the session. `CLOSE` just ends it. |

| To plan several vacancies | |
|-|-|
| `KEEP` | Checks the chain that's being tried, adds it to this connection's plan, and replies with the number kept, up to 16. |
| `PLAN` | Lists the kept chains in order, as `vacancy ok\|broken moves`. |
| `DROP vacancy` | Removes just that kept chain, and ends the search. Any chain that was being tried goes to the end of the plan, where it's ok or broken like the others. |

### Chains and plans
In a move, the interpreter takes a seat on one job, and leaves those of their jobs that are in its way. None of those may have begun, and later moves fill their seats. Someone may move more than once, so two people can trade jobs. A chain fills every open seat of the vacancy, and has no move that it could do without.

COVER searches the roster as if the plan had been applied, so a chain may move someone whom the plan has placed. TRY, PREVIEW, CALLS, AGREE and COMMIT work on the plan followed by any chain that's being tried. From the first KEEP, declines and agreements outlast every COVER, so each person needs one call. An accepted COMMIT, a CLOSE or the connection's end discards the plan.

A kept chain is *broken* while it couldn't be committed as written after the unbroken ones before it. It may be *stale*, which means that a schedule that it affects has changed since its own COVER. Or it may have a declined move, break a rule, or depend on a chain that's broken or dropped. While any chain is broken, COVER, TRY, KEEP, PREVIEW, CALLS, AGREE and COMMIT get `ERR broken` with those vacancies. Drop them, and the rest of the plan stays.

### Waits
Someone who comes off a job that has begun, by CANCEL, UNASSIGN, ABSENT or an exclusion, has a *wait*. They leave its place in that minute, or at its end if that's earlier, and each job of theirs that hasn't ended must leave time to travel from there and rest. No chain is offered that breaks this, and an ASSIGN, a RETIME, a slower TRAVEL or a longer rest that would gets `ERR clash interpreter job job-they-left`.
- If a job has begun, and RETIME moves it to start after this minute or to end by its old start, its team stays on it but has the same wait, by its old times.
- An overrun can be recorded. The wait doesn't stop a RETIME that keeps a job's start, if that's before the start of the job that they left. While they stay on that job with that start, its clash with the wait refuses nothing. The wait still counts for their other jobs, for ASSIGN and for chains.
- Only their latest such minute counts, and on a tie the newer one.
- They can go straight back on a job of the same name at the same place.
- If they never went, send a PRESENT whose time includes the start of the job that they left. Then they have no wait.
- A wait survives a restart, shows in no listing, and never stops anyone being taken off a job.

### Errors
A rejected request gets `ERR reason details` and changes nothing in the roster. src/rejection.stet explains each reason. After `ERR stale`, send COVER again. The server closes the connection after `ERR auth`, `ERR bad line` and `ERR down`. After AUTH, a blank line or an unknown command gets `ERR unknown`, and the connection stays open. After `ERR down` or no reply, a write may or may not have been saved, or may still be on its way to the disk, so wait a moment and look before you send it again.

## When a search is slow
A search usually answers within a second, even if everyone is booked around the vacancy, or some candidates have a job that nobody else can work. These can still take minutes:
- A long job on a day when nearly everyone is busy, if its shortest chain has more than about ten moves, or it has none.
- A time when everyone is booked, and the only people who could get free have several jobs in the way.
- Getting to `end` at a high depth, after the short chains have been offered.
- Over a thousand people who are all booked around the vacancy. 2,000 with one job each take five to ten seconds.

FETCH then keeps saying `OK 0 more length`, which means that every shorter chain has been offered. If one of that length would take too many phone calls, stop there, and use a lower depth next time. Otherwise, give the search less to try: DECLINE the people who won't move, or ASSIGN one of a pair's seats and send COVER again. You can also add someone who is free, or UNASSIGN a job that's in the way and cover it separately, which leaves that job open meanwhile.
