# Notes

## Open questions about the spec
- **Should an important call wait long for a slow call that has already started, or be shed early?**
  Rule 16 says to wait, and the fix for calls that waited far past the target says to shed. For now
  it waits if the slow call is due to end within its deadline, and the important work needs at most
  80% of the workers. So behind known exports of 20 s, a call with a minute to spare may wait 20 s.
- **Should a very small server run a slow call that more important calls can't outwait?** With one
  worker, rule 17 would start an export of 2 s, and checkouts with deadlines of 300 ms would then
  fail. For now the checkouts win, and no export runs while they keep coming.
- **Should more workers be kept from very long calls?** Beside exports that outlast their deadlines,
  checkouts that come at random times still have about 2% of their plans declined, against rule 16. A
  wider margin would cost the exports another worker, against rule 17. For now it's the door's 90%.

## Rules that must always hold
1. At any one threshold, calls from the same journey and importance get the same admission decision.
2. Expired work is never started.
3. If my call is refused, nothing ran for it, and nothing will.
4. Retrying never improves my call's rank.
5. A call is never shed at a threshold that admits a less important one.
6. While I stay connected and the server is up, each of my calls gets exactly one answer.
7. All work that has run is reported once: as useful, as wasted, or as part of an open journey.
8. A plan is only begun if every one of its steps would be admitted at that moment's threshold.
9. At any one door, the same plan for the same unopened journey gets the same decision, and sending
   it again never improves its rank.
10. A planned journey's work never counts as useful unless every step of its plan was done.
11. Abandoning a journey never touches another journey's calls.
12. Abandoning a journey that has no outstanding call takes no longer when the line is long.
13. No decision looks at a call's COST. The server knows only what it has timed.
14. One slow run among many quick ones of its kind never gets a call refused that has ample time for
    a quick run.
15. The rules for slow calls and steady work cost a crowd that has neither beside it no more than
    three points of capacity in useful work.
16. A flood of calls that are known to be slow doesn't get more important journeys shed or declined,
    when the workers could easily do all of those.
17. Slow calls still get the capacity that more important work leaves over.

## Other rules that a user would notice
The owner has decided these sixteen:
- A call or plan that's sent again with other importances is new, not a retry, and has its own rank.
- A refusal for a deadline isn't an admission decision. Admission is the threshold's decision alone,
  and is made first. An admitted call can still run out of time, and the refusal says which happened.
- `finish` is believed, unless the journey has a plan with steps left. A journey that goes quiet
  counts as abandoned.
- Each importance has 256 ranks, though the server does badly once one rank alone overloads it. With
  one worker, about 80% of capacity is useful at 100 times overload, and 40% at 500 times.
- A last line with no newline isn't run, since it may have been cut short. It gets no reply.
- The server needn't withstand many clients that send without reading. With the line full, 100 of
  them at a limit of 16 MB, or 800 at 128 MB, cost other clients their answers.
- A `begin` may have 2,438 bytes, since 32 steps with the longest names take that many.
- A server with no call running or in line believes plans for 64 target delays (3.2 s). So shoppers
  who all wait longer than that for their first step get in.
- `abandon` doesn't refuse a call that's already running.
- A plan ends when its journey times out. A later call opens a new journey, which has no plan.
- A threshold that a full line has lowered stays down until the next adjustment.
- A client that stops partway through a line gets its answers, and may be closed right after them if
  a minute has passed since its last byte.
- A client that has gone is only noticed when a write fails, so a few of its waiting calls may still
  run.
- A slow call may be kept from a free worker that more important work needs.
- A kind that's known only by slow runs gets no trial.
- The door keeps its margin, and fills 90% of capacity.

The rest:
- The door counts a call that's outside its journey's plan as it does one of a journey with no plan.
- Until the first `begin` is weighed, the door just follows the threshold.
- The door moves once each target delay, so a burst of plans within that time meets one door.
- `abandon` takes a plan's remaining steps off the work that the door expects, even one that's running.
- A call that `abandon` calls off ticks off no step, and isn't a missed deadline, even if it has just
  run out of time. It still counts as demand, as any refused call that came in time does.
- Work that has started runs to its end, even if it's late, its client has gone or its journey has
  been abandoned.
- A call that runs out of time in line is refused at the next 10 ms tick, without waiting for a worker.
- When over 10,000 calls are waiting, the threshold drops at once, to shed at least the worse half.
- A typical cost stops refusing calls 10 s after its kind last ran, so that a bad estimate can heal.
  The next run then replaces it if it's quicker, and otherwise counts as just one more run. Until then, a
  slow kind still gives way as one.
- Workers are kept for the calls that came in time, even shed ones, and for plans that were declined.
  They're given up gradually, within about 10 s of the last of those.
- A slow call that's being kept counts in `delay_ms`, but not in the delay that moves the threshold.
- A kind that hasn't run is taken to be like the latest runs, but for slow ones that were less
  important than the call.
- A call in line counts as at least 1 ms of work, so a line is shed even if no run has ever ended.
- Costs are kept for the 1,000 kinds that ran last.
- Past 1,000,000 quiet journeys, the quietest is abandoned early. That many take up to about 430 MB,
  or 3.5 GB if each has the largest plan.
- A call for a journey that has ended opens a new one of that name, at the same rank. A call
  that's still running for the old one is no part of the new one, its work or its plan.
- Using an id that's still unanswered on the same connection is a bad line. So is a line of over 512
  bytes (2,438 if it starts with `begin` and a space), and a `call` or a `begin` that arrives when
  the server is nearly out of memory.
- Memory is nearly out at 70% of the limit (`STET_MEMORY`), less what's kept back for answering the
  calls that were taken: 8 KB for each that has a worker, and 3 KB for each in line. Commands other
  than those two still work then.
- A client that closes its sending side still gets its answers. Once one that has gone is noticed,
  its waiting calls are withdrawn.
- A connection with no unanswered call is closed after a minute of silence. Any connection is closed
  if its replies have backed up and it reads none for a minute.
- At SIGTERM, running calls get about 3 s to end. One that doesn't gets no answer, since it did start.
- Nothing is saved, so a restart forgets the costs and totals. With the same seed, ranks are the same.
