# Reviews

## 2027-01-07, at 3d401c0
All of this was tried on the built server, over real sockets:
- Odd lines, each length and time at its limit, CR LF, half lines, and names that look like HTTP.
- Six clients at once, who call, begin, finish and abandon the same 30 journeys. Each call got one
  answer, and the report agreed with them.
- SIGTERM with a long line, a half-closed client, a half line and a bad line. Clients that close or
  reset, and 2 million lines after a bad one.
- Memory filled with journeys or plans at 16, 32 and 128 MB, which then all time out, also after the
  process was paused. 2 million journeys beside one long call, which leaked nothing.
- Rushes of retried calls and plans, alone and beside other work. This found the one bug.

### Bug: beside steady work, retries keep the server shedding for minutes while workers sit idle
**Input.** Use the default options, so 8 workers, and one connection.
1. Send `call w w normal 1000 k 20`, and wait for its answer.
2. Keep four workers busy: for N from 0 to 3, send `call bN bN critical 1000 bg 20`, and send it
   again whenever it's answered.
3. A second later, send `call sN sN normal 60000 k 20` for N from 0 to 4999. Send a call again 100 ms
   after it's refused, and `finish sN` when it's done.

**The right answer.** That's 100 s of work for the four free workers, so it should take about 25 s.
SPEC.md has capacity go to journeys that can finish, and all of these can. src/overload.tests allows
a rush twice the time of its work, "however soon shoppers retry", but tries it with no other work.

**What it did.** It took 119 s. After 100 s it had shed 2.7 million calls and done 4,249, so the four
free workers had been idle about 80% of the time. With three steady callers and not four, the same
rush took 31 s.

It's the same with other kinds of steady work, and with fewer shoppers:

| Steady work | Shoppers | Time that their work needs | Time taken |
|-|-|-|-|
| evenly spaced calls, at 60% of capacity | 2,000 | 13 s | 80 s |
| calls at random times, at 70% | 1,000 | 8 s | 34 s |
| four calls of 10 minutes each | 1,000 | 5 s | 16 s |
| one such call, with `--workers 2` | 500 | 10 s | 35 s |

Declined plans show it more mildly, though README.md says that repeating them doesn't hold the door
shut. Beside the evenly spaced calls, 1,000 shoppers arrived over 2 s, and each sent
`begin sN normal k` every 100 ms until it was begun, and then its call. That took 14 s and not 6 s.

### For the owner to decide
None of these breaks a written rule, but each could hurt a user.
- **Should a journey that timed out be able to finish without its plan?** With
  `--journey-timeout 300ms`, send `begin j high cart critical pay low mail`, do `cart`, wait 500 ms
  and do `mail`. `finish j` gets `finished j work_ms=10`, though `pay` never ran. The one checkout is
  reported as both `broken` and `finished`, and the client is never told that its plan was dropped.
- **Should a full line lower the threshold for a whole target delay?** With `--workers 1
  --target-delay 1h` and the worker held for 1 s, 10,001 `high` calls of one journey are all shed.
  30 s later the server is idle, and still sheds a `normal` call at `threshold=425`. The next
  adjustment is an hour off.
- **Should a client that has stopped partway through a line get a minute after its last answer?**
  Its minute counts from its last byte. After `call h x high 900000 k 62000` and half of a line, it
  gets `done h` and is closed at that instant. The scene "half of a line doesn't cost a client the
  answer to a long call" expects another minute and passes, so here the real build differs from the
  simulated one. With no half line, the real build does wait a minute.
- **Should the calls of a client that has closed its socket still run?** Of 20 waiting calls, 3 ran
  after a plain close, and none after a reset. They take workers from clients who are still there.

### What's called proved
Each of these slips was made in a scratch copy, and all 166 claims still held. README.md now lists
these jobs as only tested.
- A run's time is booked as wasted although its journey is open, so no work ever becomes useful.
- A call is parsed, and then dropped before it reaches the shedder.
- The waiting calls of a client that has gone aren't withdrawn.
