// Checks the built server near its memory limit, which a simulated one doesn't have.
import net
import tasks
import ./harness { ask_and_close, connect, reply_to }

const memory: Setting = "16M"
const flood_size = 60_000  // over twice as many journeys as fit in that
const no_memory = "error the server is out of memory"

fn main() {
  with_small_server(workers: 8, check_filling_and_emptying)
  with_small_server(workers: 8, check_plans)
  with_small_server(workers: 8, check_calling_off)
  with_small_server(workers: 8, check_too_many_connections)

  // The line runs out of time during the workers' first calls, their second or their fourth.
  for workers in [1, 500, 1000] {
    for (deadline_ms, cost_ms) in [(500, 1000), (2000, 1500), (1000, 300)] {
      with_small_server(workers, () => check_flood(deadline_ms, cost_ms))
    }
  }
}

// Nothing is shed and no journey times out, so only memory limits what the server takes in.
fn with_small_server<E>(workers: Int, scenario: fn() fails E) {
  harness.with_server(["--workers", "{workers}", "--target-delay", "1h"], memory, scenario)
}

fn check_filling_and_emptying() {
  // The first flood fills the line, and its calls all run out of time together. The second is
  // refused call by call, and fills what's left with quiet journeys.
  waited = flood("w", deadline_ms: 2000)
  quiet = flood("q", deadline_ms: 0)
  if waited < 1000 or waited + quiet < 15_000 { panic("calls were turned away too soon") }

  // Commands that add nothing still work.
  check_all_answered(waited + quiet)
  ended = ask_and_close(List.filled_by(quiet, n => "abandon {name_of("q", n)}"))
  if ended.count(line => line.starts_with("abandoned ")) != quiet { panic("a journey didn't end") }

  after = ask_and_close(["call a j critical 60000 k 1"])[0]
  if not after.starts_with("done a ") { panic("with memory free again, a call got: {after}") }
}

// Fills memory with the largest plans. Then it makes room, and fills that with a line of their
// calls, which all run out of time together.
fn check_plans() {
  steps = " high {name_of("k", 0)}".repeat(32)
  replies = ask_and_close(List.filled_by(6000, n => "begin {name_of("p", n)}{steps}"))
  begun = replies.size - 1
  if begun < 1000 { panic("plans were turned away too soon") }
  if replies != List.filled_by(begun, n => "begun {name_of("p", n)}") + [no_memory] {
    panic("the last plan got: {replies[begun]}")
  }

  kept = begun * 2 / 3
  ended = ask_and_close(List.filled_by(begun - kept, n => "abandon {name_of("p", kept + n)}"))
  if ended.count(line => line.starts_with("abandoned ")) != begun - kept {
    panic("a journey didn't end")
  }

  answered = flood("p", deadline_ms: 1000)
  if answered < 500 { panic("calls were turned away too soon") }
  check_all_answered(answered)
}

// Fills memory with one journey's calls, and then calls them all off from another connection.
fn check_calling_off() {
  journey = name_of("j", 0)
  calls = List.filled_by(flood_size, n => {
    "call {name_of("c", n)} {journey} high 60000 {name_of("k", n)} 3000"
  })

  (replies, ended) = tasks.all(
    () => ask_and_close(calls),
    () => {
      _ = tasks.sleep(1500ms)
      ask_and_close(["abandon {journey}"])
    },
  )

  if ended != ["abandoned {journey} work_ms=0"] { panic("abandon got: {ended}") }

  // The first eight had workers.
  taken = replies.size - 1
  if taken < 1000 { panic("calls were turned away too soon") }
  refusals = List.filled_by(taken - 8, n => "refused {name_of("c", n + 8)} abandoned")
  if replies[..taken - 7] != [no_memory] + refusals { panic("a call wasn't called off") }
  if not replies[taken - 7..].all(line => line.starts_with("done ")) { panic("a run was lost") }
  check_all_answered(taken)
}

// Every call that was taken is answered, and the report agrees.
fn check_flood(deadline_ms: Int, cost_ms: Int) {
  answered = flood("w", deadline_ms, cost_ms)
  if answered < 1000 { panic("calls were turned away too soon") }
  check_all_answered(answered)
}

// A call that was turned away isn't counted.
fn check_all_answered(answered: Int) {
  report = ask_and_close(["report"])[0]
  if not report.contains(" calls={answered} waiting=0 running=0 ") { panic("{report}") }
}

// About 400 connections fit in this memory. The next is told so, and the others carry on.
fn check_too_many_connections() {
  var clients = List<net.Conn>()
  loop {
    client = connect()
    reply = reply_to(client, "costs")
    if reply == "error the server is full" { break }
    if reply != "costs" or clients.size == 800 { panic("connection {clients.size} got: {reply}") }
    clients.push(client)
  }

  if clients.size < 100 { panic("connections were turned away too soon") }
  for client in clients {
    if not reply_to(client, "call a j high 60000 k 0").starts_with("done a ") {
      panic("a call failed")
    }
  }
}

// The longest names take the most memory.
fn name_of(prefix: Str, n: Int) -> Text { "{prefix}{n.zero_pad(63)}" }

// Sends calls until memory is full. Each one before that has to be answered exactly once, and none
// after it. Returns how many were answered.
fn flood(prefix: Str, deadline_ms: Int, cost_ms: Int = 100) -> Int {
  calls = List.filled_by(flood_size, n => {
    name = name_of(prefix, n)
    "call {name} {name} high {deadline_ms} {name} {cost_ms}"
  })

  replies = ask_and_close(calls)
  if replies.count(line => line == no_memory) != 1 { panic("memory was never said to be full") }

  ids = replies.filter(line => line != no_memory).map(line => copy line.words().list()[1]).sorted()
  if ids != List.filled_by(ids.size, n => name_of(prefix, n)) {
    panic("a call wasn't answered exactly once")
  }

  ids.size
}
