# Shedding Whole Journeys

An overload test server. You send it simulated calls over TCP, each marked with its user journey,
importance and deadline. When there are too many, it sheds whole journeys, least important first, so
that its capacity goes to journeys that can finish. It reports the work wasted on those that didn't.

With five-step checkouts at five times its capacity, about 90% of that capacity goes to checkouts
that finish. With the same calls shed at random, about a third does (src/overload.tests). To see
that difference yourself, give each call a journey of its own.

## Running it

    stet build
    tmp/main --listen 127.0.0.1:9000

Then, in bash:

    exec 3<>/dev/tcp/127.0.0.1/9000
    ask() { echo "$*" >&3; read -r reply <&3; echo "$reply"; }
    ask call 1 cart-7 high 500 pay 20    # done 1 waited_ms=0 ran_ms=20
    ask call 2 cart-7 high 5 pay 20      # refused 2 deadline
    ask abandon cart-7                   # abandoned cart-7 work_ms=20
    ask report                           # report threshold=1024 … wasted_ms=20

| Option | Default | Meaning |
|-|-|-|
| `--workers N` | 8 | How many calls can run at once, up to 1,000 |
| `--target-delay TIME` | 50ms | The queue delay above which calls are shed. Make it a few times a typical call's cost |
| `--journey-timeout TIME` | 30s | How long a journey may be quiet before it counts as abandoned |
| `--seed N` | 0 | Decides which journeys are favored |

There's no sign-in, and all connections share the workers and journeys, so listen only where your
team alone can connect.

## The protocol
Each command and reply is one line. Send calls without waiting for their answers, and keep reading
as you send: answers come in any order. A name is 1 to 64 letters, digits or any of `-_.:/`, and a
time is in whole milliseconds, up to an hour.

    call ID JOURNEY IMPORTANCE DEADLINE KIND COST

IMPORTANCE is `critical`, `high`, `normal` or `low`. DEADLINE counts from when the server reads the
line. The call holds a worker for COST, but no decision looks at that: the server learns what each
KIND typically costs by timing its runs. The answer is one of these.

| Answer | Meaning |
|-|-|
| `done ID waited_ms=… ran_ms=…` | It ran, and met its deadline |
| `late ID waited_ms=… ran_ms=…` | It started in time, and ended after its deadline |
| `refused ID shed rank=… threshold=…` | Its rank wasn't below the threshold. Nothing ran |
| `refused ID deadline` | It expired, or had less time left than its kind typically takes. Nothing ran |
| `refused ID shutdown` | The server is stopping. Nothing ran |

| Other commands | Reply |
|-|-|
| `finish JOURNEY` | `finished JOURNEY work_ms=…`, and that work counts as useful |
| `abandon JOURNEY` | `abandoned JOURNEY work_ms=…`, and that work counts as wasted |
| `costs` | `costs KIND=MS …`, the typical costs learned so far |
| `report` | `report NAME=NUMBER …`, with the fields below |

`finish` and `abandon` reply `busy JOURNEY` if one of its calls is unanswered, and `unknown JOURNEY`
if it isn't open. A bad line gets `error WHY`. The server then reads no more, answers the earlier
calls and closes the connection.

| Fields of a report | Meaning |
|-|-|
| `threshold`, `delay_ms` | The threshold now, and how long the calls in line have waited on average |
| `calls` | All calls so far. Each is also in one of `waiting`, `running`, `done`, `late`, `shed`, `deadline`, `shutdown` and `withdrawn` (its client had gone) |
| `open`, `finished` | Journeys that are under way, and that finished |
| `broken`, `turned_away` | Journeys that were abandoned after some work, and with none |
| `open_ms`, `useful_ms`, `wasted_ms` | The work done for open, finished and abandoned journeys |

## How it decides
Each importance has 256 ranks, from 0 for the best `critical` call to 1023 for the worst `low` one.
A hash of the journey's name picks among them. A call is admitted if its rank is below the threshold,
and the best rank in line runs first.

The server keeps track of how much work each rank has been offering, by the costs that it has
learned. When queue delay passes its target, or calls run out of time in line, it moves the
threshold to where the ranks below it fit the workers. Calls in line that it shuts out are shed too.
It raises the threshold again as demand falls.

## What's proved, and what's tested
These are proved of the part that decides (src/shedder.stet), for any calls in any order:
- A call whose rank isn't below the threshold is shed on arrival, and no call is shed while its rank
  is below it. Rank comes from the journey and importance alone, so calls that share those get the
  same admission decision at any one threshold.
- No call is handed to a worker at or after its deadline.
- A call that's refused hasn't been handed to a worker, and never will be.
- A retry gets the same rank, whatever has happened since the first try.
- A more important call always has the better rank, whatever the journeys.

These are only tested:
- That the connections and workers carry those decisions out, and each call gets exactly one answer.
- That the best rank runs first, a lower threshold clears the line of the calls that it shuts out,
  and a call with enough time isn't refused for its deadline.
- The learned costs, the report's counts and sums, and how well the threshold is placed.
