# Reviews

The bugs below have since been fixed, and the questions fixed or decided (NOTES.md).

## 2027-01-07, at 3d401c0
All of this was tried on the built server, over real sockets:
- Odd lines, each length and time at its limit, CR LF, half lines, and names that look like HTTP.
- Six clients at once, who call, begin, finish and abandon the same 30 journeys. Each call got one
  answer, and the report agreed with them.
- SIGTERM with a long line, a half-closed client, a half line and a bad line. Clients that close or
  reset, and 2 million lines after a bad one.
- Memory filled with journeys or plans at 16, 32 and 128 MB, which then all time out, also after the
  process was paused. 2 million journeys beside one long call, which leaked nothing.
- Rushes of retried calls and plans, alone and beside other work. This found the one bug.

### Bug: beside steady work, retries keep the server shedding for minutes while workers sit idle
**Input.** Use the default options, so 8 workers, and one connection.
1. Send `call w w normal 1000 k 20`, and wait for its answer.
2. Keep four workers busy: for N from 0 to 3, send `call bN bN critical 1000 bg 20`, and send it
   again whenever it's answered.
3. A second later, send `call sN sN normal 60000 k 20` for N from 0 to 4999. Send a call again 100 ms
   after it's refused, and `finish sN` when it's done.

**The right answer.** That's 100 s of work for the four free workers, so it should take about 25 s.
SPEC.md has capacity go to journeys that can finish, and all of these can. src/overload.tests allows
a rush twice the time of its work, "however soon shoppers retry", but tries it with no other work.

**What it did.** It took 119 s. After 100 s it had shed 2.7 million calls and done 4,249, so the four
free workers had been idle about 80% of the time. With three steady callers and not four, the same
rush took 31 s.

It's the same with other kinds of steady work, and with fewer shoppers:

| Steady work | Shoppers | Time that their work needs | Time taken |
|-|-|-|-|
| evenly spaced calls, at 60% of capacity | 2,000 | 13 s | 80 s |
| calls at random times, at 70% | 1,000 | 8 s | 34 s |
| four calls of 10 minutes each | 1,000 | 5 s | 16 s |
| one such call, with `--workers 2` | 500 | 10 s | 35 s |

Declined plans show it more mildly, though README.md says that repeating them doesn't hold the door
shut. Beside the evenly spaced calls, 1,000 shoppers arrived over 2 s, and each sent
`begin sN normal k` every 100 ms until it was begun, and then its call. That took 14 s and not 6 s.

### For the owner to decide
None of these breaks a written rule, but each could hurt a user.
- **Should a journey that timed out be able to finish without its plan?** With
  `--journey-timeout 300ms`, send `begin j high cart critical pay low mail`, do `cart`, wait 500 ms
  and do `mail`. `finish j` gets `finished j work_ms=10`, though `pay` never ran. The one checkout is
  reported as both `broken` and `finished`, and the client is never told that its plan was dropped.
- **Should a full line lower the threshold for a whole target delay?** With `--workers 1
  --target-delay 1h` and the worker held for 1 s, 10,001 `high` calls of one journey are all shed.
  30 s later the server is idle, and still sheds a `normal` call at `threshold=425`. The next
  adjustment is an hour off.
- **Should a client that has stopped partway through a line get a minute after its last answer?**
  Its minute counts from its last byte. After `call h x high 900000 k 62000` and half of a line, it
  gets `done h` and is closed at that instant. The scene "half of a line doesn't cost a client the
  answer to a long call" expects another minute and passes, so here the real build differs from the
  simulated one. With no half line, the real build does wait a minute.
- **Should the calls of a client that has closed its socket still run?** Of 20 waiting calls, 3 ran
  after a plain close, and none after a reset. They take workers from clients who are still there.

### What's called proved
Each of these slips was made in a scratch copy, and all 166 claims still held. README.md now lists
these jobs as only tested.
- A run's time is booked as wasted although its journey is open, so no work ever becomes useful.
- A call is parsed, and then dropped before it reaches the shedder.
- The waiting calls of a client that has gone aren't withdrawn.

## 2027-01-07, at c83b32a
This looked where the review above didn't: at the learned costs, and at the door beside slow calls.
It found two bugs, on the built server and over real sockets. These were tried too, and were fine:
- README.md's figures for checkouts at five times capacity, and at three with and without plans.
- Plans at light load, on 1, 2 and 8 workers.
- Critical plans under a flood of low ones, and floods of 1.5 million calls on 8 and 1,000 workers.
- Abandoning 9,900 waiting journeys one by one (0.4 s), 24,000 short connections and 1,500 kinds.
- Options at and past their limits, and a restart on the same port, with the same seed and another.

A *checkout* below is `search` 5, `cart` 5, `ship` 10, `pay` 20 and `mail` 10 ms, with deadlines of
300 ms and 100 ms between steps. It ends with `finish`, or with `abandon` at the first call that isn't
`done`. Checkouts are evenly spaced, and the options are the defaults, unless it says otherwise.

### Bug 1: a rare slow call makes an idle server refuse every quick call of its kind, without end
**Input.** For two minutes, on one connection:
1. Every 10 ms, send `call N jN critical 300 pay 5`.
2. Every 8 s, also send `call sN sN low 60000 pay 3000`.

**The right answer.** Every call is `done`, as they all are if the slow ones have another kind. This
is 11% of capacity, and 800 of every 801 `pay` calls take 5 ms. README.md only refuses a call that has
"less time left than its kind typically takes", and NOTES.md says that a bad estimate can heal.

**What it did.** The first slow call ended at 11 s, and no critical call ran after that. All 10,899
got `refused N deadline`, at `threshold=1024` and with seven or eight workers idle, while all 14 low
calls ran. `costs` ended at `pay=2530.0`.

One slow call is enough for an outage. After 1,000 runs of 5 ms and one of 3 s, `costs` went from
`pay=5.1` to `pay=379.4`, and the idle server refused every such critical call for 10 s. NOTES.md
gives those 10 s, but they add up. With 80 checkouts a second (half of capacity) and one `pay` in 500
costing 3 s, five slow calls in 90 s got 3,664 of the 7,199 checkouts refused, and `wasted_ms=89107`.
With no slow calls, all of them finished.

### Bug 2: while slow calls hold some workers, the door begins plans that can't finish
**Input.**
1. For N from 0 to 3, send `call bN bN critical 3600000 export 600000`, which leaves four workers free.
2. For 40 s, start 240 checkouts a second, which is three times what those four can do. Each sends
   `begin sN high search high cart normal ship critical pay low mail`, and leaves if it's declined.

**The right answer.** About 70% are declined, and nearly all of the rest finish. README.md says that
the door closes so that "journeys that are under way can finish", and that at three times capacity
about 90% goes to checkouts that do. The same crowd on `--workers 4` gets that.

**What it did.** It began 9,397 of the 9,599 plans, and 81 finished. The others were refused for a
deadline, nearly all after some of their work was done. It ended with `useful_ms=4075 wasted_ms=158420`.
Most reports had `threshold=1024 door=1024`, with `delay_ms` near 130.

One slow call does harm too, and so do shorter ones whose cost has been learned. In each row, the
checkouts come at three times what the free workers can do:

| Other work | Free workers | Their time that was useful | Wasted |
|-|-|-|-|
| none, with `--workers` 4, 6 or 7 | all | 88% or 89% | 1% or 2% |
| four callers who repeat a call of 20 ms | 4 | 85% | 0% |
| one call of 10 minutes | 7 | 65% | 35% |
| two of them | 6 | 30% | 70% |
| four of them | 4 | 3% | 98% |
| four callers who repeat a call of 5 s | 4 | 1% | 78% |

README.md advises a target delay of a few times a typical call's cost, and the checkouts, which are
over 99% of the calls in the last four rows, meet that. No checkout retries here, so it isn't the
bug in the review above.

### For the owner to decide
- **Should one slow call shut the door on an idle server?** Once a plan has been sent and `export` is
  known to take 5 s, `call e e critical 60000 export 5000` took the door to 52. Plans of one `high`
  step of 5 ms were then declined for half a second, with seven workers idle. Beside one caller who
  repeated that call, 169 of 1,600 planned checkouts were declined, at 38% of capacity in all.
- **Should the server shed early when slow calls hold most of its workers?** With six held, and
  checkouts without plans at three times what the other two can do, nothing was shed. The 2,977 that
  were refused got `deadline`, though 91% of the free time was useful. With 180 calls a second of
  20 ms and deadlines of a minute, it did shed, but `delay_ms` stayed between 4,000 and 8,000 against
  a target of 50, and a call waited 29 s.
