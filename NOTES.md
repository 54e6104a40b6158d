# Notes

## Open questions
SPEC.md is a short brief. These are the guesses that its owner should confirm.

- **How long is a long job?** Over 60 minutes, unless the server is started with `--pair-after`.
- **Who is "everyone" who has to agree?** Each interpreter whom the chain moves. Clients and the
  partners who stay on a job aren't asked.
- **What if nobody has loaded the travel time between two places?** It counts as 12 hours, the longest
  that can be loaded, so a missing route never sends someone on a trip that they can't make.
- **What if a client excludes someone who is already booked for them?** The exclusion wins. The
  interpreter comes off that client's jobs that haven't ended, and those become vacancies.

## Rules that must always hold
1. A chain never uncovers a job that was covered, and it covers the vacancy that it was offered for.
2. Nobody is sent to a client who has excluded them, to a job that they lack a skill for, or to work
   while they're absent.
3. Every interpreter has time to travel and rest between any two of their jobs.
4. A chain is applied whole or not at all, even if the power fails. If a schedule that it affects has
   changed since it was found, none of it is applied.
5. Nobody is moved by a chain unless they agreed to that move, and whoever declines isn't offered again.
6. Trying a chain changes nothing that another coordinator can see.
7. The cursor offers every chain up to the chosen depth, once each, shortest first.
