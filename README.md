# Shedding Whole Journeys

This is a server for overload tests. When an overloaded service drops calls at random, almost every
checkout loses one of its steps, and the work that was done for its other steps is wasted. This
server shows a reliability team what happens when whole checkouts are turned away instead.

You send it simulated calls over TCP. Each call has an importance and a deadline, and belongs to a
*journey*, which is one user's sequence of calls. When there's too much work, the server *sheds* the
least important journeys: it refuses their calls early, so that the others can finish. It reports
how much of its work was useful, and how much was wasted on journeys that never finished.

In simulated tests with five-step checkouts at five times its capacity, about 90% of that capacity
goes to checkouts that finish. With the same calls shed at random, about a third does.

## Trying it
Build the server, and start it with one worker, so that it runs one call at a time.

    stet build
    tmp/main --listen 127.0.0.1:9000 --workers 1

Then paste this into bash in another terminal. Each call gives an id, its journey, its importance,
its deadline, its kind and how long it runs, with times in milliseconds.

    exec 3<>/dev/tcp/127.0.0.1/9000
    send() { echo "$*" >&3; }
    receive() { read -r line <&3; echo "$line"; }
    ask() { send "$@"; receive; }

    ask call 1 ann high 9000 cart 100
    ask call 2 bob low 9000 cart 100
    send call 3 ann high 9000 pay 3000
    ask call 4 bob low 9000 pay 100
    ask abandon bob
    receive
    ask finish ann
    ask report

It prints these lines. The times may differ by a few milliseconds, and the report is shortened here.

    done 1 waited_ms=0 ran_ms=100
    done 2 waited_ms=0 ran_ms=100
    refused 4 shed rank=941 threshold=941
    abandoned bob work_ms=100
    done 3 waited_ms=0 ran_ms=3000
    finished ann work_ms=3100
    report … shed=1 … finished=1 broken=1 … useful_ms=3100 wasted_ms=100 …

Ann and Bob each fill a cart. Ann's payment then takes the only worker for three seconds, so Bob's is
shed after about one. Bob gives up, and the work on his cart is wasted. Ann's journey finishes, so all
of its work is useful. Press Ctrl-C in the first terminal to stop the server.

For a real test, have your client run many such journeys at once, and end each with `finish` or
`abandon`. Then compare `useful_ms` with `wasted_ms`. To see how many checkouts survive when calls are
shed at random, give each call a journey of its own.

The server takes these options as well as `--listen`.

| Option | Default | Meaning |
|-|-|-|
| `--workers N` | 8 | The number of calls that can run at once, from 1 to 1,000 |
| `--target-delay TIME` | 50ms | The queue delay above which calls are shed, from 10ms to 1h |
| `--journey-timeout TIME` | 30s | How long a journey may be quiet before it counts as abandoned |
| `--seed N` | 0 | A number that decides which journeys are favored |

Make the target delay a few times a typical call's cost. The times on this page are for the default.

There's no sign-in, and all connections share the workers and journeys, so listen only where your
team alone can connect.

## The protocol
Each command and reply is one line, with a newline at its end. Send calls without waiting for their
answers, and keep reading as you send: answers come in any order. A name is 1 to 64 letters, digits
or any of `-_.:/`, and a time is in whole milliseconds, up to an hour.

A bad line gets `error WHY`. The server then reads no more, answers the earlier calls and closes the
connection.

### Calls

    call ID JOURNEY IMPORTANCE DEADLINE KIND COST

IMPORTANCE is `critical`, `high`, `normal` or `low`. DEADLINE counts from when the server reads the
line. The call runs on a worker for COST, but no decision looks at that: the server learns what each
KIND typically costs by timing its runs.

A call gets a *rank* from its importance and its journey, and a lower rank is better. The server
admits the ranks that are below its *threshold*, and lowers that when it's overloaded. The answer to a
call is one of these.

| Answer | Meaning |
|-|-|
| `done ID waited_ms=… ran_ms=…` | It ran, and met its deadline |
| `late ID waited_ms=… ran_ms=…` | It started in time, and ended after its deadline |
| `refused ID shed rank=… threshold=…` | Its rank wasn't below the threshold. Nothing ran |
| `refused ID deadline` | It expired, or had less time left than its kind typically takes. Nothing ran |
| `refused ID shutdown` | The server is stopping. Nothing ran |
| `refused ID abandoned` | Its journey was abandoned while it waited. Nothing ran |

### Plans
A journey whose steps differ in importance may get through its first steps, and then have a later one
shed. To be turned away before any work is done, it can start with a *plan*, which lists the 1 to 32
steps that it can't finish without. Steps may repeat. Plans meet a limit of their own, the *door*.
With such checkouts at three times capacity, about 90% of capacity goes to those that finish, where
without plans none does.

    begin JOURNEY IMPORTANCE KIND [IMPORTANCE KIND …]

The reply comes at once, and is the first of these that applies.

| Reply | Meaning |
|-|-|
| `already JOURNEY` | It's open, with or without a plan. Nothing changed |
| `declined JOURNEY shutdown` | The server is stopping. It wasn't opened |
| `declined JOURNEY rank=… door=…` | The rank of its least important step wasn't below the door. It wasn't opened |
| `begun JOURNEY` | It's now open and quiet, and times out like any other |

A call that's `done` ticks off one remaining step with the same importance and kind, in any order.
Calls outside the plan are allowed, and every call meets the threshold at its own rank, whether its
journey was begun, declined or neither. A plan ends with its journey.

### Ending a journey
A journey is open from its first call or its plan until you end it. If it has no unanswered call and
stays quiet for the journey timeout, it counts as abandoned.

| Command | Reply |
|-|-|
| `finish JOURNEY` | `finished JOURNEY work_ms=…`, and that work counts as useful |
| `abandon JOURNEY` | `abandoned JOURNEY work_ms=…`, and that work counts as wasted |

`finish` and `abandon` reply `unknown JOURNEY` if it isn't open. `finish` replies `busy JOURNEY` if
one of its calls is unanswered. Otherwise, while steps of its plan remain, it replies
`unfinished JOURNEY left=N` and changes nothing. If none remain, the server takes your word for it.

`abandon` ends the journey at once, and calls off its waiting calls, whichever connections sent them.
Each gets `refused ID abandoned` on its own connection, in the order that they were sent, and its id
is free again. On the connection that sent `abandon`, those come before the reply. A call that's
already running isn't refused: it gets `done` or `late` when it ends. Its time isn't in `work_ms`,
and is added to `wasted_ms` then.

### Costs and reports

| Command | Reply |
|-|-|
| `costs` | `costs KIND=MS …`, the typical costs learned so far |
| `report` | `report NAME=NUMBER …`, with the fields below |

| Fields of a report | Meaning |
|-|-|
| `threshold`, `delay_ms` | The threshold now, and how long the calls in line have waited on average |
| `calls` | All calls so far. Each is also in one of `waiting`, `running`, `done`, `late`, `shed`, `deadline`, `shutdown` and `withdrawn` (its client had gone, or `abandon` called it off) |
| `open`, `finished` | Journeys that are under way, and that finished |
| `broken`, `turned_away` | Journeys that were abandoned after some work had started, and with none |
| `open_ms`, `useful_ms`, `wasted_ms` | The work done for open, finished and abandoned journeys |
| `door`, `declined` | The door now, and how many `declined` replies there have been |

## How it decides
Each importance has 256 ranks, from 0 for the best `critical` call to 1023 for the worst `low` one.
A hash of the journey's name picks among them. A call is admitted if its rank is below the threshold,
and the best rank in line runs first, unless it's a slow call that has to
[give way](#slow-calls-give-way).

The server checks the line every 10 ms, which is a *tick*. Once each target delay it also makes an
*adjustment*, which moves the threshold and the door.

The server keeps track of how much work each rank has been offering, by the costs that it has
learned. When queue delay passes its target, or calls run out of time in line, it moves the
threshold to where the ranks below it fit the workers. Calls in line that it shuts out are shed too.
It raises the threshold again as demand falls. Retries make demand look greater than it is, so the
threshold also rises, in steps that double, whenever a worker is idle.

The door is a second limit, for plans, and is never above the threshold. It moves by the same rule,
but for an imaginary line, which each plan joins whole as it's begun, at its learned cost. Calls that
are in no plan count too. It aims to fill 90% of the capacity, so it closes before the threshold has
to, and journeys that are under way can finish. Declined plans never join that line, so repeating
them doesn't leave the door shut.

The door has a limit: it believes a plan until it's abandoned, so a client should send `abandon` when
its shopper leaves. With checkouts arriving at twice capacity and 70% of shoppers leaving after the
first step, 50% of capacity was useful when they sent it, 27% when they just went quiet, and 63% with
no plans at all.

Steady work counts toward the door's 90% too. So beside steady work at 80% of capacity or more, a rush
of repeated plans takes over twice the time that its work needs, and three times that at 85%.

## What's proved, and what's tested
It's proved that a journey's calls of one importance are admitted or shed alike, that a retry gains no
rank, that no expired or refused call is given to a worker, and that the report adds up. It's only
tested that the server makes good use of its capacity, that slow calls give way, and that commands and
replies cross the network correctly. The lists below say exactly where the proofs stop. `stet prove`
checks the proofs, and `stet test --scripts` runs the tests.

### What's proved
**The decisions** (src/shedder.stet and ticks.stet) are proved for any calls in any order:
- A call whose rank isn't below the threshold is shed, on arrival or when the threshold drops past
  it, and no other call is. Rank comes from the journey and importance alone, so a call is never shed
  while one that shares those stays in line, or while a less important one does.
- A retry with the same journey and importance gets the same rank, whatever has happened since the
  first try. A more important call always has the better rank, whatever the journeys.
- While the line is empty and a worker is idle, each adjustment raises the threshold, until nothing
  is shed. How far it rises is only tested.
- No call is handed to a worker at or after its deadline. That counts from its arrival, and can't
  change while it waits.
- Each call is still in line, or has come back exactly once, as a run or as a refusal. So one that's
  refused hasn't been handed to a worker, and never will be.
- A refusal's reason is true, going by the costs that have been learned. A call that's under the
  threshold and in time gets into a line that has room, unless the server is stopping.
- A typical cost is never longer than most of the runs that it's worked out from (src/costs.stet).
  That those are its kind's last 16 is only tested.
- A tick leaves no call in line that's out of time, and a shutdown leaves none at all. Withdrawing a
  client that has gone removes its own waiting calls, and no others.
- An open journey can always be abandoned. That leaves other journeys' calls in line, and running
  calls running. It doesn't move the threshold, or count as a missed deadline.
- `abandon` refuses all of a journey's waiting calls, in order of arrival, and doesn't search the
  line if it has no unanswered call. Both rely on a count of those calls, which is only tested.

**Plans** (in the same files) are proved for any commands in any order:
- The door is never above the threshold, and a plan is only begun if each of its steps would be
  admitted at that moment.
- The verdict on a plan is the first in the table above that applies. Its rank comes from its journey
  and its least important step alone, so sending it again never changes that. Unless it's begun, no
  journey changes, and no count but `declined`.
- A journey's work never becomes useful while a step of its plan is left. While it's open, its plan
  only loses a step when one of its own calls, of that importance and kind, ends by its deadline.
  Each such call takes off just one.
- A name that's opened again has nothing of its old plan, so after a timeout it can finish without
  those steps. A call that's still running for the old journey ticks off nothing.
- While no call is running or in line, a door that isn't fully open starts to rise within 64
  adjustments, whatever plans are sent.

**The report's numbers** are proved too, as they are before they're printed:
- Each call is in exactly one of the counts, and a refusal or an ended run is counted as what it was.
- `open_ms`, `useful_ms` and `wasted_ms` add up to the time of all the runs that have ended, and
  `open_ms` is the sum of the open journeys' work. Each is rounded down when it's printed.
- A run's time never goes to another journey. That it's added to its own open journey, and not
  straight to `wasted_ms`, is only tested.
- Ending a journey moves just its own work, to useful if the client finished it and otherwise to
  wasted. A run that ends after its journey is wasted too, even if the name has been opened again.
- Each journey that was opened is in exactly one of the four counts.

**Passing decisions on** is proved one step at a time (src/talk.stet, state.stet and workers.stet):
- A call, `begin`, `finish` or `abandon` that reaches the shedder is just as it was parsed.
- Arrivals, starts and ticks are timed by the latest reading of the clock.
- Each refusal, unless it's because the client has gone, and each ended run makes one reply. It's
  given to the client that made the call, if that's still connected, and to no other.
- A worker that has waited out a call's cost reports that same call as ended.

One thing is checked at run time, which the proofs of the sums rely on: no amount of work is negative,
or reaches 36,000 years.

### What's only tested
The proofs stop at the worker pool, at each client's queue of replies and at the text of a line. They
don't say that anything happens in time, or that nothing panics. So these are only tested:
- Each command reaches the shedder, the pool runs each started call once and at once, and each reply
  reaches the socket. So "exactly one answer" is tested from end to end, with generated calls from
  several clients at once and with a flood of 1.1 million.
- Ticks and adjustments come on time, and the shedder is told of a shutdown or of a client that has
  gone.
- Options and lines are parsed correctly, and replies are printed correctly.
- The best rank runs first, and no worker idles while a call waits, unless that call is giving way.
- Slow calls give way by both of the rules below, and still get the workers that are left.
- A journey is `busy`, times out, and counts as `broken` or `turned_away` just when it should.
- The refusals from `abandon` come before its reply and free their ids. A full line doesn't slow it
  for a journey with no unanswered call.
- A `begin` is answered with its verdict, a begun journey stays open until it ends or times out, and
  `left` is the right number.
- Costs are learned correctly, no decision looks at COST, and one slow run among quick ones gets no
  quick call refused.
- The threshold and the door are well placed, and soon reopen after an overload or a rush of retries.
  They're tested alone, beside steady work and beside slow calls (src/overload/).
- A server that's nearly out of memory turns calls and plans away, and still answers the calls that
  it took. It also turns a connection away when there are too many.

## Slow calls
You only need this section if some of your calls run for more than four target delays (200 ms).

### Typical costs
The server can't know whether a slow run is an exception or the start of a change. **So a kind's
typical cost is the median of its last 16 runs,** or their mean if that's less. That's what `costs`
shows, and what a call is refused by. The rule has two limits:
- A kind that really turns slow takes up to 16 runs to be learned, and those may be late.
- When most of the runs on record are slow, even if there's only one, quick calls with short deadlines
  are refused too, and none is let through as a trial. That lasts until quick runs catch up, or the
  kind hasn't run for 10 s.

After those 10 s, a typical cost refuses no call, though a slow kind still gives way as one. The next
run then replaces any on record that were longer, and otherwise counts as just one more run.

### Held workers
The server can't know how long a running call will last. **So a run that has lasted 200 ms holds its
worker,** which is left out of the capacity until that run ends. The threshold and the door fit the
workers that are left, and no run counts as more than that much demand. A plan with a step that's
typically slower reserves one of the door's workers for the difference, or until its journey ends.
This rule has two limits as well:
- A slow run isn't noticed for those 200 ms, so a little too much is let in as each one starts.
- A held worker is written off even if it's about to come free. If all are held, even `critical` calls
  are shed within a few seconds, unless the next rules shelter them.

### Slow calls give way
A kind is *known to be slow* while its typical cost is over those 200 ms. Work is *easy* if it needs at
most 80% of the workers. A worker is *back in time* if that's within the important calls' shortest
recent deadline, or within 128 target delays (6.4 s).

**A call that's known to be slow is kept from a worker that more important calls need.** They get enough
whole workers for their recent demand to fill 90% of them, and slow calls get the rest. If the worker
wouldn't be back in time, that goes by the peak of their demand, which fades over about half a minute.
Quick calls pass a *kept* call in line. If it's still kept after 16 target delays (0.8 s), the threshold
drops to its rank, and it's shed. If no slow call is running, one may start anyway, provided that the
more important work is easy, and its deadlines are longer than that call's typical cost.

The slow calls may have come first, and a run can't be stopped. **So important work that's easy isn't
shed or declined for workers that are only lent.** A worker is lent if it's held by a less important
call that's known to be slow, and is due to be back in time. The important calls wait for it, and are
sheltered until they've caught up.

Beside checkouts at a quarter of capacity and a flood of `low` exports of 2 s, every checkout
finishes, and the exports get five of the eight workers. The limits are:
- Neither rule covers a kind that hasn't been timed, or a run that's 200 ms past its kind's typical
  cost. Its worker is written off, whatever its importance.
- A worker that won't be back in time is written off too. So beside exports of 20 s, checkouts that
  came at random times, with deadlines of 5 s, still had about 2% of their plans declined.
- A call may wait as long as a slow run takes, even 20 s, and longer while the line catches up. One
  with a short deadline may run out of time.
- Slow calls lose up to one worker and the margin. On a very small server that may be all they had,
  and it then runs no slow call that the more important calls can't outwait.
- Slow calls give way to important work that needs over 80% of the workers, but it isn't sheltered.
  An overload that starts behind lent workers can look easy, and so go unshed, for a few seconds.
- Journeys that were delayed together send their later steps together. If they pause for seconds
  between steps, such a rush can come after their shelter has ended, and be partly shed.
- A call that has been kept doesn't pass another kept call, even if its own kind has turned quick.
- A slow call doesn't give way to its own importance. So beside `low` exports, a `low` step can be
  shed, and a plan that has one can be declined.
