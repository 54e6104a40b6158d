# Reviews

## 2027-01-07, of 54a655c
Two bugs, both seen on the built server. Neither loses data or commits an unsafe chain.

### Bug 1. A search takes minutes when everyone is booked just after the vacancy
Times are on 2040-03-01, and are sent in full. Load this, with i from 0 to 9:

    CLIENT kim
    TRAVEL court clinic 30
    INTERPRETER p{i} asl 15
    JOB j{i} kim clinic 10:00 11:00 asl
    ASSIGN j{i} p{i}
    JOB v kim court 09:00 10:00 asl

Send `COVER v 16`, and then FETCH until it ends.

- **Right answer:** `OK 0 end`, within seconds. Ten people can't work eleven jobs that all clash. If `v` runs
  from 09:01 to 10:01, the first FETCH says so at once.
- **What it did:** it replied `OK 0 more N` 270 times, and ended after 273 s. With 30 people, depth 6 took 56 s.
  Depth 8 with 30 people, and depth 5 with 100, hadn't ended after 150 s.

It also hides a chain that exists. Take 30 such people, and add `r0` with the skills `asl,k1`, and `r1` to `r6`
with `k1,k2` to `k6,k7`, all with 15 minutes of rest. Add jobs `s1` to `s6` at the clinic from 10:00 to 11:00,
which need `k1` to `k6`, and put `r0` to `r5` on them. Send `COVER v 7`, and repeat `FETCH 1`.

- **Right answer:** `1 r0:v:s1 r1:s1:s2 r2:s2:s3 r3:s3:s4 r4:s4:s5 r5:s5:s6 r6:s6:-`. It comes at once if `v` is a
  minute later, or if the 30 have declined.
- **What it did:** after 539 FETCHes and nine minutes it had offered nothing, and I stopped.

README.md allows one FETCH to come back empty. But this is a small agency's busy hour, and the coordinator
can't learn whether the job can be covered.

### Bug 2. An overrun is still refused after the person is taken off the next job
Ann needs 15 minutes of rest, and is on two jobs at the court. `hearing` is booked from 16:06 to 17:06, and
`checkup` from 17:26 to 18:26. It's now 17:36, and she's still in the hearing.

    > RETIME hearing 16:06 18:06
    ERR clash ann hearing checkup
    > UNASSIGN checkup ann
    OK
    > RETIME hearing 16:06 18:06
    ERR clash ann hearing checkup

- **Right answer:** `OK 2` for the second RETIME. NOTES.md's first open question has this very case, and says
  that the error lasts "until the checkup is moved or she's taken off it". Hearing late of an overrun is what
  the ticket asked for.
- **What it did:** it gave the same error, though SCHEDULE shows her on the hearing alone. It does that too if
  the checkup is moved to 20:36 instead. The roster goes on saying that the hearing ended at 17:06.

README.md's rule on waits predicts this refusal, so the two documents disagree, and the owner may prefer to
change NOTES.md. `PRESENT ann 17:26 17:27` gets the RETIME through, but nothing in the reply suggests it.

### For the owner to decide
Each of these follows README.md or NOTES.md, and could still hurt someone. I saw each one.
1. **A RETIME and its undoing can erase a wait.** At 17:47, Di's job is canceled while under way, four hours
   from the clinic, so she's rightly refused a clinic job at 18:07. RETIME her clinic job of the next morning to
   17:17–17:47, and then back. Her schedule is as it was, but now COVER offers her the 18:07 job, and ASSIGN
   accepts it. Should times that were only on the roster for a moment replace a longer wait?
2. **Undoing a sick call erases the wait too.** Gus leaves that distant job by ABSENT, ten minutes into it. A
   PRESENT from five hours ago to five hours ahead lets him be put on a clinic job in 20 minutes.
3. **An overrun doesn't reach someone who has come off the job.** Cy is unassigned from a hearing whose booked
   end was an hour ago. RETIME then says that it's still going on. She can be put on a job that's 30 minutes
   away and starts in one minute.
4. **A job that's moved while under way needs no rest before it.** Hal is 50 minutes into it, and needs 15 of
   rest. A RETIME to start again in one minute is accepted, since he's going back to the same job.
5. **A shortened job can become a false vacancy.** A pair's job is cut to 30 minutes, and one of them calls in
   sick. VACANCIES lists it as `1/2`, though one person is enough, until someone sends the RETIME again.
6. **A full quota refuses a sick call.** With 1,000 absences, all of them ended, ABSENT gets
   `ERR full absences` and the person stays on the job.
7. **Without a plan, a decline is lost by looking at another job.** After `COVER g1`, `DECLINE g`, `COVER g2`
   and `COVER g1`, `g` is offered again.
8. **A route that nobody takes can refuse a job.** Jobs at A, B and C, an hour apart and with 10 minutes of
   travel for each leg, get `ERR clash` if A to C isn't loaded.
9. **A PRESENT that changes nothing makes a chain stale,** though a RETIME that changes nothing doesn't.

### What else I tried, and found right
- 19,000 random rosters of up to 5 people and 11 jobs, around the current minute and later, against a model of
  my own. That covered 137,000 RETIMEs, waits, absences, exclusions, 62,000 searches to depth 6, declines of
  one job, CALLS and 14,000 commits of plans. After a kill and a restart, every job and listing was the same.
- 197 vacancies in random days of 30 people and 70 to 90 jobs. At depth 8, each gave its first chain or ended
  within a second.
- 500 races between two commits and a RETIME, 20 kills during a run of RETIMEs, a second server on the same
  data, and a data file that was cut in half or had a bit flipped. The last three refuse to start.
- Strangers, a line cut short, the longest line, odd names, numbers and offsets, and the years 1970 and 9999.
- test/largest.py and test/quotas.py. I didn't run slow/, or try the slowdowns and the 64 MiB limit that NOTES.md
  gives for very crowded schedules.

## 2027-01-07, of 8ad4212
A second look at the same code, where the first review didn't go. I saw two more bugs on the built server. Neither
loses data or commits an unsafe chain. The numbers go on from those above.

### Bug 3. A search for a long job takes minutes, though nearly everyone is free
Times are on 2040-03-01, and are sent in full. An all-day trial has lost one of its pair. Load this, with i from
0 to 99:

    CLIENT kim
    INTERPRETER ann asl,legal,tactile 15
    INTERPRETER bea asl,legal 15
    INTERPRETER cy asl,legal 15
    INTERPRETER p{i} asl 15
    JOB trial kim court 09:00 17:00 legal
    ASSIGN trial cy

Put Ann on `ann1` to `ann6`, and Bea on `bea1` to `bea6`. Each is an hour for Kim at the court, and they start at
09:00, 10:15, 11:30, 12:45, 14:00 and 15:15. `ann6` needs `tactile`, and the rest need `asl`. Send
`COVER trial 7`, and repeat `FETCH 1`.

- **Right answer:** `1 bea:trial:bea1,bea2,bea3,bea4,bea5,bea6 p0:bea1:- … p0:bea6:-`, within seconds. Nobody else
  can work `ann6`, so Ann can't move, and any free person can take Bea's day. That chain comes at once if Ann has
  declined, or if her tactile job is `ann1` instead.
- **What it did:** it replied `OK 0 more 7` 593 times in ten minutes, and I stopped. With 50 free people the chain
  came after 52 s, and with 30 after 4 s.

Unlike in bug 1, no hour is fully booked, so try both inputs on any fix. Long jobs are slow on ordinary days too.
I had someone call in sick on each of 120 random days, mostly for a job of three or seven hours. On one, with 30
people and 62 jobs, depth 8 took two minutes to reach `OK 0 end`.

### Bug 4. A mistyped TRY leaves the earlier chain to be kept or committed
This one is small. Ann and Bob are both free for the vacancy `a`.

    > COVER a 1
    OK
    > FETCH 5
    OK 2 end
    1 ann:a:-
    2 bob:a:-
    > TRY 1
    OK ann
    > AGREE ann
    OK -
    > TRY 2.
    ERR bad number
    > COMMIT
    OK

- **Right answer:** `ERR no_trial` for the COMMIT, as it gets after `TRY 3`. NOTES.md says that "a TRY that fails
  leaves no chain being tried".
- **What it did:** it put Ann on the job, though the coordinator had gone on to Bob's chain. After `TRY 2 bob`, which
  gets `ERR args`, KEEP likewise keeps Ann's chain. The owner may prefer NOTES.md to say "a well-formed TRY".

### For the owner to decide
Each of these follows README.md or NOTES.md, and could still hurt someone. I saw each one.

10. **A DROP loses the chain that's being tried, and COMMIT then says `OK` without it.** Chains for `a` and `x` are
    kept, Bob's for `b` is being tried, and all have agreed. Someone cancels `x`, so COMMIT gets `ERR broken x`.
    `DROP x` and COMMIT both get `OK`. Bob expects to work `b`, but nobody is on it.
11. **A job that's under way can only be covered by someone who was free from its start.** Ann leaves an
    eight-hour trial halfway through. Bob's only job ended three hours ago, but it was in the trial's first hour.
    FETCH gives `OK 0 end`, and ASSIGN gets `ERR clash`.
12. **Any absence takes someone off a job that's under way, at once.** An hour into that trial, record that Ann
    came ten minutes late, or that Bob has to miss its last hour. Either comes off it now, and ASSIGN won't put
    Ann back.
13. **`OK 0 end` can hide that someone is available.** It's the reply when a pair's job has two open seats and just
    one person is free. It's also the reply when a job's place is misspelled and everyone works later that day,
    since JOB accepts any place and its routes count as 12 hours.
14. **An agreement outlasts a change to the job's skills.** In a plan, Ann agrees to a job that needs none. It's
    canceled, and added again with a skill that she has. A new chain commits her without another call.
15. **CALLS sends the coordinator to phone about a canceled job,** if it's in the chain that's being tried. AGREE is
    accepted too, and it's COMMIT that says `ERR stale`.

### What else I tried, and found right
- 24,000 searches at depths 8 to 16, on 4,400 tight rosters of 5 to 8 people, against a solver of my own. They had
  11,000 chains of over six moves, declines between FETCHes, and 2,000 commits of plans.
- Data from the builds of 00569de and 59145bd, which have the two older layouts. Those builds refuse today's data.
  A restart with another `--pair-after`.
- A data file that can't grow, and then can. A data folder that's removed, moved or replaced while in use, or reached
  through a link. A write that couldn't be saved always got `ERR down`.
- 300 plans for one person committed at once, a session held open through 190,000 writes, and a kept chain whose
  job began by the real clock.
- 400,000 requests piped down one connection, CRLF with a half-close, and SIGTERM in the middle of a load.
- slow/quotas.sh and slow/full.sh pass. The 64 MiB limit and the slowdowns on crowded schedules are as NOTES.md
  says: INTERPRETER took 16 s with 25,000 jobs of one minute, and an AGREE in a full plan took 0.6 s.
