// These tests run the real main on a simulated network and clock.
import tasks
import server/scenarios { checkpoint, close, send_sigterm, wait, write_bytes, write_bytes_until }
import ./calls { Importance }
import ./ranks

const listen = "--listen 127.0.0.1:8090"
const default_workers: Int? = none
const default_delay: Duration? = none

// An option that's none is left to the program's default. A target delay of a minute is so long
// that only the tests that set another see any shedding.
fn with_server(
  workers: Int? = 1,
  target_delay: Duration? = 1m,
  journey_timeout: Duration? = none,
  seed: Int? = none,
  scenario: fn(),
) {
  var options: Text = listen
  if workers is some(count) { options += " --workers {count}" }
  if target_delay is some(delay) { options += " --target-delay {delay}" }
  if journey_timeout is some(timeout) { options += " --journey-timeout {timeout}" }
  if seed is some(number) { options += " --seed {number}" }
  scenarios.run(main, settings: options.words().list(), scenario)
}

// Sends lines on the named connection, which stays open, and waits for `count` lines in reply.
fn ask(connection: Str, lines: [Str], count: Int, timeout: Duration = 10s) -> List<Text> {
  text = lines.map(line => "{line}\n").join("")
  reply = write_bytes_until(
    connection,
    text,
    timeout,
    so_far => so_far.bytes().count(byte => byte == '\n') >= count,
  )
  reply.bytes().utf8_lossy().lines().map(line => copy line)
}

fn reply_to(line: Str, connection: Str = "team") -> Text { only_reply(ask(connection, [line], 1)) }

// Waits for the reply to a line that has already been sent.
fn next_reply(connection: Str = "team") -> Text { only_reply(ask(connection, [], 1)) }

fn only_reply(replies: [Text]) -> Text {
  expect replies.size == 1
  replies[0]
}

// The call or the journey that a reply is about.
fn subject_of(reply: Str) -> Text { reply.words().list()[1] }

fn number_in(line: Str, name: Str) -> Int {
  line.words().filter_map(word => word.strip_prefix("{name}=")?.to_int()).first()
    else panic("no {name} in {line}")
}

// Asks for a report, and returns the named fields of it.
fn reported(names: [Str], connection: Str = "observer") -> Text {
  report = reply_to("report", connection)
  report.words().filter(field => names.has(field.cut('=').0)).join(" ")
}

const journey_counts: [Str] = ["open", "finished", "broken", "turned_away"]

test "README.md's example sheds a call, and finishes a journey" with scenarios {
  with_server(target_delay: default_delay, () => {
    wait(each(0s, 30s))
    expect reply_to("call 1 ann high 9000 cart 100") == "done 1 waited_ms=0 ran_ms=100"
    expect reply_to("call 2 bob low 9000 cart 100") == "done 2 waited_ms=0 ran_ms=100"
    expect ask("team", ["call 3 ann high 9000 pay 3000", "call 4 bob low 9000 pay 100"], 1)
      == ["refused 4 shed rank=941 threshold=941"]
    expect reply_to("abandon bob") == "abandoned bob work_ms=100"
    expect next_reply() == "done 3 waited_ms=0 ran_ms=3000"
    expect reply_to("finish ann") == "finished ann work_ms=3100"
    expect reported(["shed", "finished", "broken", "useful_ms", "wasted_ms"])
      == "shed=1 finished=1 broken=1 useful_ms=3100 wasted_ms=100"
  })
}

test "one connection carries many calls, and each is answered when it ends" with scenarios {
  with_server(workers: 2, () => {
    calls = ["call a j normal 900 k 300", "call b j normal 900 k 100", "call c j normal 900 k 50"]
    expect ask("team", calls, 3) == [
      "done b waited_ms=0 ran_ms=100",
      "done c waited_ms=100 ran_ms=50",
      "done a waited_ms=0 ran_ms=300",
    ]
  })
}

test "a free worker takes the most important call" with scenarios {
  with_server(() => {
    _ = ask("team", ["call first j low 900 k 300"], 1, 5ms)
    calls = ["call c j low 900 k 1", "call b j high 900 k 1", "call a j critical 900 k 1"]
    ids = ask("team", calls, 4).map(line => subject_of(line))
    expect ids == ["first", "a", "b", "c"]
  })
}

test "a slow call is kept from the last worker until another is free, or it's no longer needed"
    with scenarios {
  with_server(workers: 2, target_delay: 1s, () => {
    expect reply_to("call w w low 60000 export 5005") == "done w waited_ms=0 ran_ms=5005"
    expect reply_to("call p p critical 300 pay 5") == "done p waited_ms=0 ran_ms=5"
    wait(1s)

    // A quick call passes the export that waits, which starts as soon as the first has ended.
    calls = [
      "call a j low 60000 export 5005",
      "call b j low 60000 export 5005",
      "call c j low 300 pay 5",
    ]
    expect ask("team", calls, 3, 20s) == [
      "done c waited_ms=0 ran_ms=5",
      "done a waited_ms=0 ran_ms=5005",
      "done b waited_ms=5005 ran_ms=5005",
    ]

    // One that's kept for 16 target delays is shed.
    calls_again = ["call d j low 3600000 export 600000", "call e j low 3600000 export 1"]
    expect ask("team", calls_again, 1, 17s) == ["refused e shed rank=839 threshold=839"]

    // This one starts when the payment is forgotten, though no call has come or ended.
    wait(40s)
    expect reply_to("call f j low 3600000 export 1") == "done f waited_ms=6896 ran_ms=1"
  })
}

// Times one slow export, and then this many quick ones. After a critical payment, it starts export
// `a` on one of the two workers, and sends export `b`.
fn send_two_exports(quick_runs: Int = 0, b_deadline_ms: Int = 60_000) {
  expect reply_to("call w w low 60000 export 1000").starts_with("done w ")
  for _ in 0..quick_runs {
    expect reply_to("call q q low 60000 export 5").starts_with("done q ")
  }

  expect reply_to("call p p critical 100 pay 5").starts_with("done p ")
  wait(100ms)
  expect ask("team", ["call a a low 60000 export 1000"], 1, 5ms) == []
  expect reported(["running"]) == "running=1"
  expect ask("team", ["call b b low {b_deadline_ms} export 1000"], 1, 5ms) == []
}

test "a kept call shows in the delay, doesn't move the threshold, and can be called off"
    with scenarios {
  with_server(workers: 2, default_delay, () => {
    send_two_exports()
    wait(100ms)
    expect reported(["threshold", "waiting", "running"]) == "threshold=1024 waiting=1 running=1"
    expect number_in(reply_to("report"), "delay_ms") > 50
    expect ask("team", ["abandon b"], 2) == ["refused b abandoned", "abandoned b work_ms=0"]
    expect next_reply().starts_with("done a ")
    expect reported(["waiting", "running", "done", "withdrawn", "turned_away"])
      == "waiting=0 running=0 done=3 withdrawn=1 turned_away=1"
  })
}

test "a kept call runs out of time while a worker is idle" with scenarios {
  with_server(workers: 2, default_delay, () => {
    send_two_exports(b_deadline_ms: 1300)
    expect ask("team", [], 1, 280ms) == []
    expect ask("team", [], 1, 40ms) == ["refused b deadline"]
    expect reported(["running"]) == "running=1"
    expect next_reply().starts_with("done a ")
    expect reported(["done", "shed", "deadline"]) == "done=3 shed=0 deadline=1"
  })
}

test "a kind that's no longer slow doesn't give way" with scenarios {
  with_server(workers: 2, default_delay, () => {
    send_two_exports(quick_runs: 2)
    expect ask("team", [], 2)
      == ["done a waited_ms=0 ran_ms=1000", "done b waited_ms=0 ran_ms=1000"]
  })
}

test "a call is refused when its deadline passes, even though no worker is free" with scenarios {
  with_server(() => {
    calls = ["call slow j high 9000 k 1000", "call b j high 400 k 500"]
    expect ask("team", calls, 1, 420ms) == ["refused b deadline"]

    // If b had run, c would have had to wait for it.
    expect next_reply() == "done slow waited_ms=0 ran_ms=1000"
    expect reply_to("call c j low 9000 k 1") == "done c waited_ms=0 ran_ms=1"
  })
}

test "work that overruns its deadline is late, and not refused" with scenarios {
  with_server(() => {
    expect reply_to("call a j high 50 k 50") == "done a waited_ms=0 ran_ms=50"
    expect reply_to("call b j high 50 other 51") == "late b waited_ms=0 ran_ms=51"
  })
}

test "a call that typically wouldn't meet its deadline is refused at once" with scenarios {
  with_server(() => {
    expect reply_to("costs") == "costs"
    _ = ask("team", ["call a j high 900 pay 500", "call b j high 900 search 2"], 2)
    expect reply_to("costs") == "costs pay=500.0 search=2.0"

    // The server goes by what it has learned, and can't see that this one would be quick.
    expect ask("team", ["call c j high 499 pay 1"], 1, 5ms) == ["refused c deadline"]
    expect reply_to("call d j high 499 search 1") == "done d waited_ms=0 ran_ms=1"
  })
}

test "work on journeys that never finish is reported as wasted" with scenarios {
  with_server(workers: 4, () => {
    calls = [
      "call a1 ann normal 900 cart 10",
      "call a2 ann normal 900 pay 20",
      "call b1 bob normal 900 cart 40",
      "call b2 bob normal 0 pay 20",
      "call c1 cy normal 900 cart 80",
      "call d1 di normal 0 cart 10",
      "finish ann",
    ]
    expect ask("team", calls, 7).has("busy ann")
    expect ask("team", ["finish ann", "abandon bob", "abandon di", "finish ann"], 4) == [
      "finished ann work_ms=30",
      "abandoned bob work_ms=40",
      "abandoned di work_ms=0",
      "unknown ann",
    ]
    expect reported(["calls", "done", "deadline"]) == "calls=6 done=4 deadline=2"
    work = ["open_ms", "useful_ms", "wasted_ms"]
    expect reported(journey_counts) == "open=1 finished=1 broken=1 turned_away=1"
    expect reported(work) == "open_ms=80 useful_ms=30 wasted_ms=40"

    wait(30s)
    expect reported(journey_counts) == "open=0 finished=1 broken=2 turned_away=1"
    expect reported(work) == "open_ms=0 useful_ms=30 wasted_ms=120"
  })
}

test "overload sheds a journey and its retries, until it has passed" with scenarios {
  with_server(target_delay: 50ms, () => {
    flood = List.filled_by(300, n => "call f{n} flood-{n} high 60000 k 20")
    expect ask("team", flood.map(line => line[..]), 200).any(line => line.contains(" shed "))

    rank = ranks.rank_of(0, "ann", :low)
    retry = "call a ann low 9000 k 1"
    for _ in 0..3 {
      expect reply_to(retry, connection: "ann").starts_with("refused a shed rank={rank} threshold=")
    }

    expect reply_to("call b ann critical 9000 k 1", connection: "ann").starts_with("done b ")

    wait(10s)
    expect reply_to(retry, connection: "ann") == "done a waited_ms=0 ran_ms=1"
    expect reported(["threshold", "delay_ms", "deadline"]) == "threshold=1024 delay_ms=0 deadline=0"
  })
}

test "the waiting calls of a client that has gone don't take a worker" with scenarios {
  with_server(() => {
    // Only a write that fails shows that the client has stopped reading as well as sending.
    calls = [
      "call a j high 9000 k 500",
      "call b j high 9000 k 100",
      "call c j high 9000 k 100",
      "call d j high 9000 k 5000",
    ]
    _ = ask("gone", calls, 1, 5ms)
    close("gone")
    wait(1s)
    expect reported(["waiting", "running"]) == "waiting=0 running=0"
    expect reported(["withdrawn"]) != "withdrawn=0"
    expect reply_to("call c j low 9000 k 1") == "done c waited_ms=0 ran_ms=1"
  })
}

test "clients that call at once share the workers, and each gets its own reply" with scenarios {
  with_server(() => {
    start = checkpoint().at
    replies = simulate(
      only: [],
      () => tasks.map_index(3, i => reply_to("call c{i} j normal 9000 k 100", "client-{i}")),
    )
    for i, reply in replies { expect reply.starts_with("done c{i} ") }

    expect checkpoint().at - start >= 300
  })
}

test "clients that overload the server at once each get one answer to each call" with scenarios {
  with_server(workers: 2, target_delay: 50ms, () => {
    ids = List.filled_by(20, n => "c{n}")
    calls = ids.map(id => "call {id} journey-{id} normal 200 k 20")
    replies = simulate(
      only: [],
      () => tasks.map_index(3, i => ask("client-{i}", calls.map(line => line[..]), ids.size)),
    )
    for lines in replies {
      expect lines.map(line => subject_of(line)).sorted() == ids.sorted()
    }

    // No refused call is among those that ran.
    refused = replies.sum(lines => lines.count(line => line.starts_with("refused ")))
    ran = reported(["done", "late"])
      .words()
      .list()
      .sum(field => field.cut('=').1?.to_int() else panic("no count"))
    expect refused > 0 and ran == 60 - refused
    expect reported(["waiting", "running"]) == "waiting=0 running=0"
  })
}

type Who = ann | bob | cy
type Kind = search | pay
type Deadline = Int where 0 <= it <= 150
type Cost = Int where 0 <= it <= 60
data DrawnCall { who: Who, importance: Importance, deadline: Deadline, kind: Kind, cost: Cost }
type Batch = List<DrawnCall> where it.size <= 8

// Sends the calls, and returns the answer to each, in the same order. Every client uses the same
// ids.
fn answers_to(connection: Str, batch: [DrawnCall]) -> List<Text> {
  calls = List.filled_by(batch.size, id => {
    call = batch[id]
    "call {id} {call.who.name} {call.importance.name} {call.deadline} {call.kind.name} {call.cost}"
  })

  answers = ask(connection, calls.map(line => line[..]), batch.size)
    .sorted_by(line => subject_of(line).to_int() else panic("no id in {line}"))
  expect answers.map(line => subject_of(line)) == List.filled_by(batch.size, id => "{id}")
  answers
}

test "whatever clients send at once, their answers agree with the report" (batches: [Batch; 3])
    with scenarios {
  with_server(workers: 2, target_delay: 10ms, () => {
    answers = tasks.map_index(3, i => answers_to("client-{i}", batches[i]))
    var outcomes = Map<Text, Int>(), work = Map<Who, Int>()
    for i, batch in batches {
      for id, call in batch {
        answer = answers[i][id]
        words = answer.words().list()
        ran = if words[0] == "refused" { 0 } else { number_in(answer, "ran_ms") }
        work.get_or_insert(call.who, 0) += ran
        outcomes.increment(if words[0] == "refused" { words[2] } else { words[0] })
        if words[0] == "refused" { continue }

        waited = number_in(answer, "waited_ms")
        expect waited < call.deadline and ran == call.cost
        expect words[0] == if waited + ran <= call.deadline { "done" } else { "late" }
      }
    }

    // No second answer follows, and no work is done for a call that was refused.
    wait(1s)
    for i in 0..3 { expect ask("client-{i}", [], 1, 1ms) == [] }
    report = reply_to("report", connection: "observer")
    expect number_in(report, "calls") == batches.sum(batch => batch.size)
    for name in [
      "waiting", "running", "done", "late", "shed", "deadline", "shutdown", "withdrawn",
    ] {
      expect number_in(report, name) == (outcomes.get(name) else 0)
    }

    expect number_in(report, "open_ms") == work.values().sum()
    for who, ms in work {
      expect reply_to("finish {who.name}", connection: "observer")
        == "finished {who.name} work_ms={ms}"
    }
  })
}

test "a client that leaves takes only its own calls, and its running one is still reported"
    with scenarios {
  with_server(() => {
    calls = List.filled_by(4, n => "call c{n} lost high 9000 k 200")
    _ = ask("gone", calls.map(line => line[..]), 1, 5ms)
    _ = ask("team", ["call c3 kept low 9000 k 7"], 1, 5ms)
    close("gone")
    expect next_reply().starts_with("done c3 ")
    expect reported(["calls", "done", "withdrawn", "open_ms"])
      == "calls=5 done=4 withdrawn=1 open_ms=607"
  })
}

test "the seed and the journey timeout are taken from the options" with scenarios {
  with_server(target_delay: default_delay, journey_timeout: 2s, seed: 5, () => {
    journeys = List.filled_by(8, n => "j{n}")
    _ = ask("team", ["call first first low 900 k 300"], 1, 5ms)
    calls = journeys.map(name => "call {name} {name} low 900 k 1")
    ids = ask("team", calls.map(line => line[..]), 9).map(line => subject_of(line))
    expect ids[1..] == journeys.sorted_by(name => ranks.rank_of(5, name, :low))

    wait(1500ms)
    expect reported(["open", "broken"]) == "open=9 broken=0"
    wait(500ms)
    expect reported(["open", "broken"]) == "open=0 broken=9"
  })
}

test "an option that's out of range is named, and the program exits with 2" with scenarios {
  (option, value) = each(
    ("--workers", "0"),
    ("--workers", "1001"),
    ("--target-delay", "9ms"),
    ("--journey-timeout", "0s"),
  )
  scenarios.run(main, autostart: false, () => {
    ended = scenarios.run_command("{listen} {option} {value}")
    expect ended.exit_code == 2 and ended.stdout == "" and ended.stderr.lines()[0].contains(option)
  })
}

test "a journey with a plan only finishes once each step is done" with scenarios {
  with_server(workers: 8, target_delay: 50ms, () => {
    expect reply_to("begin a high cart low mail") == "begun a"
    expect reply_to("begin a critical pay") == "already a"
    expect reported(["calls", "open"]) == "calls=0 open=1"
    expect reply_to("report").ends_with(" wasted_ms=0 door=1024 declined=0")
    expect reply_to("finish a") == "unfinished a left=2"
    expect reply_to("call 1 a low 500 mail 10").starts_with("done 1 ")
    expect reply_to("finish a") == "unfinished a left=1"
    expect reply_to("call 2 a high 500 cart 10").starts_with("done 2 ")
    expect reply_to("finish a") == "finished a work_ms=20"
    expect reported(journey_counts) == "open=0 finished=1 broken=0 turned_away=0"
  })
}

test "only a call that's done, with a step's importance and kind, ticks it off" with scenarios {
  with_server(workers: 8, target_delay: 50ms, () => {
    expect reply_to("begin b normal pay normal pay") == "begun b"
    expect reply_to("call 3 b normal 0 pay 5") == "refused 3 deadline"
    expect reply_to("call 4 b normal 50 pay 100").starts_with("late 4 ")
    expect reply_to("call 5 b high 500 pay 5").starts_with("done 5 ")
    expect reply_to("call 6 b normal 500 ads 5").starts_with("done 6 ")
    expect reply_to("finish b") == "unfinished b left=2"
    expect reply_to("call 7 b normal 500 pay 5").starts_with("done 7 ")
    expect reply_to("finish b") == "unfinished b left=1"

    // They all count as its work.
    expect reply_to("abandon b") == "abandoned b work_ms=115"
  })
}

test "a plan ends with its journey, and one that's already open can't be given another"
    with scenarios {
  with_server(workers: 8, target_delay: 50ms, () => {
    expect reply_to("begin b normal pay normal pay") == "begun b"
    expect reply_to("call 1 b normal 500 pay 10").starts_with("done 1 ")
    expect reply_to("abandon b") == "abandoned b work_ms=10"
    expect reply_to("call 2 b low 500 ads 5").starts_with("done 2 ")
    expect reply_to("begin b low ads") == "already b"
    expect reply_to("finish b") == "finished b work_ms=5"
    expect reported(journey_counts) == "open=0 finished=1 broken=1 turned_away=0"
  })
}

test "a journey whose last step is running is busy, and not unfinished" with scenarios {
  with_server(workers: 8, target_delay: 50ms, () => {
    expect reply_to("begin c low mail") == "begun c"
    expect ask("team", ["call 1 c low 900 mail 300", "finish c"], 2)
      == ["busy c", "done 1 waited_ms=0 ran_ms=300"]
    expect reply_to("finish c") == "finished c work_ms=300"
  })
}

test "a finished journey can be begun again, and has none of its old work" with scenarios {
  with_server(workers: 8, target_delay: 50ms, () => {
    expect reply_to("begin c low mail") == "begun c"
    expect reply_to("call 1 c low 900 mail 300").starts_with("done 1 ")
    expect reply_to("finish c") == "finished c work_ms=300"
    expect reply_to("begin c low mail") == "begun c"
    expect reply_to("abandon c") == "abandoned c work_ms=0"
    expect reported(journey_counts) == "open=0 finished=1 broken=0 turned_away=1"
  })
}

test "neither an early finish nor a second begin keeps a journey from timing out" with scenarios {
  with_server(default_workers, default_delay, journey_timeout: 1s, () => {
    expect reply_to("begin e low mail") == "begun e"
    wait(600ms)
    expect reply_to("finish e") == "unfinished e left=1"
    expect reply_to("begin e low mail") == "already e"
    wait(600ms)
    expect reply_to("finish e") == "unknown e"
    expect reported(["turned_away"]) == "turned_away=1"
  })
}

test "after a journey times out, its name can finish without the old plan" with scenarios {
  with_server(default_workers, default_delay, journey_timeout: 300ms, () => {
    expect reply_to("begin j high cart critical pay low mail") == "begun j"
    expect reply_to("call 1 j high 500 cart 5").starts_with("done 1 ")
    wait(500ms)
    expect reply_to("call 2 j low 500 mail 10") == "done 2 waited_ms=0 ran_ms=10"
    expect reply_to("finish j") == "finished j work_ms=10"
    expect reported(journey_counts) == "open=0 finished=1 broken=1 turned_away=0"
  })
}

test "of clients that begin one journey at once, just one has its plan taken" with scenarios {
  with_server(() => {
    replies = simulate(
      only: [],
      () => tasks.map_index(3, i => reply_to("begin j{" low k".repeat(i + 1)}", "client-{i}")),
    )
    expect replies.sorted() == ["already j", "already j", "begun j"]
    winner = replies.find("begun j") else panic("nobody began it")
    expect reply_to("finish j") == "unfinished j left={winner + 1}"
  })
}

test "too many plans close the door before any call is shed, until they've passed" with scenarios {
  with_server(target_delay: 50ms, () => {
    expect reply_to("call a j high 900 k 20").starts_with("done a ")
    flood = List.filled_by(100, n => "begin flood-{n} normal k")
    _ = ask("flood", flood.map(line => line[..]), flood.size)
    wait(100ms)

    rank = ranks.rank_of(0, "ann", :low)
    expect reply_to("begin ann high k low k").starts_with("declined ann rank={rank} door=")
    expect reply_to("finish ann") == "unknown ann"
    expect reply_to("begin bob critical k") == "begun bob"
    expect reply_to("report").ends_with(" declined=1")

    // Calls only meet the threshold, even if their journey was declined.
    expect reply_to("call b ann low 900 k 20").starts_with("done b ")
    wait(3s)
    expect reported(["threshold", "shed", "door"]) == "threshold=1024 shed=0 door=1024"
  })
}

// Keeps a server's one worker busy for the next 950 ms.
fn occupy_worker() {
  expect ask("team", ["call h x high 5000 hold 1000"], 1, 50ms) == []
}

const occupier_done = "done h waited_ms=0 ran_ms=1000"

test "abandon calls off a journey's waiting calls in order, and no others" with scenarios {
  with_server(target_delay: 10s, () => {
    occupy_worker()
    calls = [
      "call 1 a low 5000 mail 10",
      "call 2 a critical 5000 pay 10",
      "call 3 b normal 5000 pay 10",
    ]
    expect ask("team", calls + ["finish a"], 1) == ["busy a"]
    expect ask("team", ["abandon a"], 3)
      == ["refused 1 abandoned", "refused 2 abandoned", "abandoned a work_ms=0"]
    expect ask("team", [], 2) is [first, other]
      and first == occupier_done
      and other.starts_with("done 3 ")
    expect reply_to("report").contains(
      " calls=4 waiting=0 running=0 done=2 late=0 shed=0 deadline=0 shutdown=0 withdrawn=2"
        + " open=2 finished=0 broken=0 turned_away=1 "
    )
  })
}

test "abandoning a journey with a call in line wastes its work, and ends its plan" with scenarios {
  with_server(target_delay: 10s, () => {
    expect reply_to("begin c high cart low mail") == "begun c"
    expect reply_to("call 1 c high 5000 cart 20").starts_with("done 1 ")
    occupy_worker()
    expect ask("team", ["call 2 c low 5000 mail 10", "abandon c"], 2)
      == ["refused 2 abandoned", "abandoned c work_ms=20"]
    expect ask("team", ["finish c", "abandon c"], 2) == ["unknown c", "unknown c"]
    expect reported(["withdrawn", "broken", "wasted_ms"]) == "withdrawn=1 broken=1 wasted_ms=20"
    expect next_reply() == occupier_done
  })
}

test "another connection is told at once that its call was called off" with scenarios {
  with_server(target_delay: 10s, () => {
    occupy_worker()
    expect ask("second", ["call 1 d normal 5000 pay 10", "call 2 e normal 5000 pay 10"], 1, 50ms)
      == []
    expect ask("team", ["abandon d"], 2, 5ms) == ["abandoned d work_ms=0"]
    expect ask("second", [], 2, 5ms) == ["refused 1 abandoned"]
    expect next_reply() == occupier_done
    expect next_reply("second").starts_with("done 2 ")
  })
}

test "the id and the journey of a call that was called off are free again at once" with scenarios {
  with_server(target_delay: 10s, () => {
    occupy_worker()
    lines = [
      "call 1 f low 5000 mail 10",
      "abandon f",
      "begin f low mail",
      "call 1 f low 5000 mail 30",
    ]
    replies = ask("team", lines, 6, 2s)
    expect replies[..4]
      == ["refused 1 abandoned", "abandoned f work_ms=0", "begun f", occupier_done]
    expect replies[4..] is [only] and only.starts_with("done 1 ") and only.ends_with(" ran_ms=30")
    expect reply_to("finish f") == "finished f work_ms=30"
  })
}

test "clients that call for a journey and abandon it at once each get one answer to each call"
    with scenarios {
  with_server(workers: 2, () => {
    lines = [
      "call a shared low 9000 k 100",
      "call b other low 9000 k 7",
      "call c shared high 9000 k 100",
      "abandon shared",
    ]
    replies = simulate(only: [], () => tasks.map_index(3, i => ask("client-{i}", lines, 4)))
    for answers in replies {
      subjects = answers.map(line => subject_of(line))
      expect subjects.sorted() == ["a", "b", "c", "shared"]
      expect answers.any(line => line.starts_with("done b "))
    }

    // No refused call ran, and each of the journey's that did run is wasted.
    refused = replies.sum(answers => answers.count(line => line.ends_with(" abandoned")))
    ran = replies.flat_map(answers => answers.filter(line => line.starts_with("done ")))
    open = ran.filter(line => line.starts_with("done b ")).sum(line => number_in(line, "ran_ms"))
    wasted = ran.sum(line => number_in(line, "ran_ms")) - open
    wait(1s)
    for i in 0..3 { expect ask("client-{i}", [], 1, 1ms) == [] }
    expect refused > 0 and ran.size == 9 - refused
    expect reported(["waiting", "running", "done", "withdrawn"])
      == "waiting=0 running=0 done={ran.size} withdrawn={refused}"
    expect reported(["open", "open_ms", "wasted_ms"]) == "open=1 open_ms={open} wasted_ms={wasted}"
  })
}

test "a call that's running when its journey is abandoned isn't refused, and its work is wasted"
    with scenarios {
  with_server(() => {
    expect ask("team", ["call 1 a high 5000 cart 300", "call 2 a high 5000 pay 10"], 1, 50ms) == []
    expect ask("team", ["abandon a", "finish a"], 3)
      == ["refused 2 abandoned", "abandoned a work_ms=0", "unknown a"]
    expect reported(["running", "open", "broken", "turned_away", "wasted_ms"])
      == "running=1 open=0 broken=1 turned_away=0 wasted_ms=0"
    expect next_reply() == "done 1 waited_ms=0 ran_ms=300"
    expect reported(["running", "done", "withdrawn", "open", "broken", "open_ms", "wasted_ms"])
      == "running=0 done=1 withdrawn=1 open=0 broken=1 open_ms=0 wasted_ms=300"
  })
}

test "a call that outlives its journey is no part of the next one of that name" with scenarios {
  with_server(() => {
    expect ask("team", ["call 1 a high 5000 cart 300"], 1, 50ms) == []
    expect ask("team", ["abandon a", "begin a high cart", "finish a"], 4) == [
      "abandoned a work_ms=0",
      "begun a",
      "unfinished a left=1",
      "done 1 waited_ms=0 ran_ms=300",
    ]
    expect reply_to("finish a") == "unfinished a left=1"
    expect reply_to("call 1 a high 5000 cart 20") == "done 1 waited_ms=0 ran_ms=20"
    expect reply_to("finish a") == "finished a work_ms=20"
    expect reported(["useful_ms", "wasted_ms"]) == "useful_ms=20 wasted_ms=300"
  })
}

test "a malformed plan is a bad line, and opens nothing" with scenarios {
  with_server(() => {
    plans = ["", " low", " low mail high", " urgent mail", " low k".repeat(33)[..]]
    for i, plan in plans {
      reply = write_bytes("client-{i}", "begin d{plan}\n", 1s)
      expect reply.bytes().starts_with("error ") and reply.is_closed()
    }

    expect reported(["open", "declined"]) == "open=0 declined=0"
    expect reply_to("begin d{" low k".repeat(32)}") == "begun d"
    expect reply_to("finish d") == "unfinished d left=32"
  })
}

const longest_name = "x".repeat(64)
const longest_begin = "begin {longest_name}{" critical {longest_name}".repeat(32)}"

test "the longest plan fits in a line, however it's split, and doesn't hold up an answer"
    with scenarios {
  with_server(() => {
    cut = each(3, 512, 513, 600, longest_begin.size)
    expect write_bytes("team", "call a j normal 900 k 500\n{longest_begin[..cut]}", 1s).bytes()
      == "done a waited_ms=0 ran_ms=500\n"
    expect reply_to("{longest_begin[cut..]}{each("", "\r")}") == "begun {longest_name}"
    expect reply_to("finish {longest_name}") == "unfinished {longest_name} left=32"
  })
}

test "only a begin may be over 512 bytes, and it has a limit too" with scenarios {
  with_server(() => {
    expect reply_to("{longest_begin} ", connection: "one") == "error a begin is at most 2438 bytes"
    expect ask("two", [longest_begin, "report".pad_end(513)], 2)
      == ["begun {longest_name}", "error a line is at most 512 bytes"]
  })
}

test "a bad line closes the connection" with scenarios {
  with_server(() => {
    reply = write_bytes("team", "hello\ncall a j normal 900 k 1\n", 1s)
    expect reply.bytes() == "error not a command\n"
    expect reply.is_closed()
  })
}

test "calls that came before a bad line are still answered" with scenarios {
  with_server(() => {
    lines = ["call a j normal 900 k 500", "x".repeat(513)[..], "call b j normal 900 k 1"]
    expect ask("team", lines, 3)
      == ["error a line is at most 512 bytes", "done a waited_ms=0 ran_ms=500"]
  })
}

test "a silent client is only dropped a minute after its last answer" with scenarios {
  with_server(() => {
    expect ask("team", ["call a j normal 900000 k 100000"], 1, 101s)
      == ["done a waited_ms=0 ran_ms=100000"]
    expect not write_bytes("team", "", 58s).is_closed()
    expect write_bytes("team", "", 3s).is_closed()
  })
}

test "half of a line doesn't hold up an answer" with scenarios {
  with_server(() => {
    expect write_bytes("team", "call a j normal 900 k 500\ncall b j", 1s).bytes()
      == "done a waited_ms=0 ran_ms=500\n"
    expect reply_to(" normal 900 k 1") == "done b waited_ms=0 ran_ms=1"
  })
}

test "half of a line doesn't cost a client the answer to a long call" with scenarios {
  with_server(() => {
    expect write_bytes("team", "call a j normal 900000 k 100000\ncall b j", 101s).bytes()
      == "done a waited_ms=0 ran_ms=100000\n"

    // Only the simulated server gives it this further minute. The built one counts the silence
    // from the client's last byte, and so closes the connection right after the answer.
    expect not write_bytes("team", "", 58s).is_closed()
    expect write_bytes("team", "", 3s).is_closed()
  })
}

const later_lines = "call b j normal 900000 k 1\r\nfinish other\n"

type Cut = Int where 0 <= it <= later_lines.size
type PauseSeconds = Int where 1 <= it <= 130

test "a client that's owed an answer may pause at any byte, for any time" (
  cut: Cut,
  pause: PauseSeconds,
) with scenarios {
  with_server(workers: 2, () => {
    start = "call a j normal 900000 k {pause * 1000 + 500}\n{later_lines[..cut]}"
    early = write_bytes_until("team", start, pause * 1s, _ => false)
    late = write_bytes_until("team", later_lines[cut..], 2s, _ => false)
    expect concat([early.bytes(), late.bytes()]).utf8_lossy().lines().sorted() == [
      "done a waited_ms=0 ran_ms={pause * 1000 + 500}",
      "done b waited_ms=0 ran_ms=1",
      "unknown other",
    ]
  })
}

test "an id can be used again, but only once it has been answered" with scenarios {
  with_server(() => {
    call = "call a j normal 900 k 10"
    expect reply_to(call) == "done a waited_ms=0 ran_ms=10"
    expect ask("team", [call, call], 2)
      == ["error a call with that id hasn't been answered yet", "done a waited_ms=0 ran_ms=10"]
  })
}

test "a shutdown doesn't wait for an idle client" with scenarios {
  with_server(() => {
    expect reply_to("call a j normal 900 k 10").starts_with("done a ")
    since = checkpoint()
    send_sigterm()
    expect since.exit_codes() == [0]
    expect checkpoint().at - since.at < 1000
  })
}

test "a shutdown refuses what's waiting, and lets what's running finish" with scenarios {
  with_server(() => {
    expect ask("team", ["call a j high 9000 k 1000", "call b j high 9000 k 1"], 1, 5ms) == []
    since = checkpoint()
    send_sigterm()
    expect ask("team", [], 2) == ["refused b shutdown", "done a waited_ms=0 ran_ms=1000"]
    expect since.exit_codes() == [0]
  })
}

test "a client that's owed an answer can still send commands during a shutdown" with scenarios {
  with_server(target_delay: default_delay, () => {
    expect reply_to("begin a high pay") == "begun a"
    expect ask("team", ["call 1 a high 9000 pay 2000"], 1, 100ms) == []
    since = checkpoint()

    // Sending the signal only returns once the server has exited.
    _ = tasks.all(send_sigterm, () => {
      wait(200ms)
      expect reply_to("begin b critical pay") == "declined b shutdown"
      expect reply_to("begin a high pay") == "already a"
      expect reply_to("finish b") == "unknown b"
      expect reported(["shutdown", "open", "declined"], "team") == "shutdown=0 open=1 declined=1"
      expect next_reply() == "done 1 waited_ms=0 ran_ms=2000"
    })

    expect since.exit_codes() == [0]
  })
}

test "work that a shutdown cuts short gets no answer, since it did start" with scenarios {
  with_server(() => {
    expect ask("team", ["call a j high 90000 k 60000"], 1, 5ms) == []
    since = checkpoint()
    send_sigterm()
    expect ask("team", [], 1) == []
    expect since.exit_codes() == [0]
    expect checkpoint().at - since.at < 5000
  })
}
