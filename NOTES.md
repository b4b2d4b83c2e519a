# Notes
README.md explains the words that these rules use.

## Open question about the spec
**Should a kept call start as soon as its kind stops being slow?** README.md says that quick calls
pass a kept call. But a call that was itself kept stays behind any kept call ahead of it, even once
its own kind is quick and a worker is idle. One of 5 ms waited 600 ms that way. For now it does wait.
The cause is in `Line.remove_next`, and src/rules.tests has the case.

## Rules that must always hold

### Admission
1. At any one threshold, calls from the same journey and importance get the same admission decision.
   So does the same plan for the same unopened journey, at any one door. Admission is decided first,
   and a refusal for a deadline is no part of it: an admitted call can still run out of time.
2. Sending a call or a plan again never improves its rank. One that's sent with other importances
   isn't a retry, and has its own rank.
3. A call is never shed at a threshold that admits a less important one.
4. A plan is only begun if every one of its steps would be admitted at that moment's threshold.

### Answers
5. Expired work is never started.
6. If my call is refused, nothing ran for it, and nothing will.
7. While I stay connected and the server is up, each of my calls gets exactly one answer.

### Journeys
8. All work that has run is reported once: as useful, as wasted, or as part of an open journey.
9. A planned journey's work never counts as useful unless every step of its plan was done.
10. Abandoning a journey never touches another journey's calls.
11. Abandoning a journey that has no unanswered call takes no longer when the line is long.

### Costs and slow calls
12. No decision looks at a call's COST. The server knows only what it has timed.
13. One slow run among many quick ones of its kind never gets a call refused that has ample time for
    a quick run.
14. A flood of calls that are known to be slow doesn't get more important journeys shed or declined,
    when the workers could easily do all of those. The limits are:
    - An important call waits for a lent worker that's due back in time, even for 20 s.
    - A worker that's overdue, or won't be back in time, isn't counted on. Very long calls leave the
      important work just enough workers for its recent peak to fill 90% of them. So beside such
      calls, checkouts that come at random times have about 2% of their plans declined.
    - Journeys that were delayed together, and pause for seconds between their steps, can come back
      in a rush that's partly shed.
15. Slow calls still get the capacity that more important work leaves over. The limits are:
    - They lose the margin that's left for that work, and up to one more worker, since workers only
      come whole. Very long calls go by that work's recent peak, and get no wider margin.
    - A very small server, where that leaves no worker over, runs no slow call that the more
      important calls can't outwait.

## Other rules that a user would notice

### The line and the threshold
- When over 10,000 calls are waiting, the threshold drops at once, to shed at least the worse half.
  It stays down until the next adjustment.
- A call that runs out of time in line is refused at the next tick, without waiting for a worker.
- A call in line counts as at least 1 ms of work, so a line is shed even if no run has ever ended.
- The server does badly once one rank alone overloads it. With one worker, about 80% of capacity is
  useful at 100 times overload, and 40% at 500 times.

### Plans and the door
- Until the first `begin` is weighed, the door just follows the threshold.
- A burst of plans between two adjustments meets one door.
- The door counts a call that's outside its journey's plan as it does one of a journey with no plan.
- A server with no call running or in line believes plans for 64 target delays (3.2 s). So shoppers
  who all wait longer than that for their first step get in.
- `abandon` takes a plan's remaining steps off the work that the door expects, even one that's running.

### Journeys that end
- A call for a journey that has ended or timed out opens a new one of that name, at the same rank.
- A call that `abandon` calls off ticks off no step, and isn't a missed deadline, even if it has just
  run out of time.
- Past 1,000,000 quiet journeys, the quietest is abandoned early. That many take up to about 430 MB,
  or 3.5 GB if each has the largest plan.

### Demand and costs
- Every call that came in time counts as demand, even if it's refused or called off. Slow calls give
  way to that demand, and to plans that were declined. They get the workers back gradually, within
  about 10 s of the last of those.
- A slow call that's being kept counts in `delay_ms`, but not in the delay that moves the threshold.
- A kind that hasn't run is taken to be like the latest runs, but for slow ones that were less
  important than the call.
- Costs are remembered for the 1,000 kinds that ran last.

### Connections
- Using an id that's still unanswered on the same connection is a bad line. So is a line of over 512
  bytes, or 2,438 if it starts with `begin` and a space, which fits 32 steps with the longest names.
- A client that closes its sending side still gets its answers. A last line with no newline isn't
  run, since it may have been cut short, and it gets no reply.
- A client that has gone is only noticed when a write fails. Its waiting calls are withdrawn then, so
  a few may have started, and those run to their end.
- A connection with no unanswered call is closed after a minute of silence. If the client stopped
  partway through a line, that minute may count from its last byte, so it can be closed right after
  its answers. Any connection is closed if its replies have backed up and it reads none for a minute.
- The server needn't withstand many clients that send without reading. With the line full, 100 of
  them at a memory limit of 16 MB, or 800 at 128 MB, cost other clients their answers.

### Memory, stopping and restarting
- A `call` or a `begin` that arrives when memory is nearly out is a bad line. Other commands still
  work then. Memory is nearly out at 70% of the limit (`STET_MEMORY`), less what's set aside for
  answering the calls that were taken: 8 KB for each that has a worker, and 3 KB for each in line.
- At SIGTERM, running calls get about 3 s to end. One that doesn't gets no answer, since it did start.
- Nothing is saved, so a restart forgets the costs and totals. With the same seed, ranks are the same.
