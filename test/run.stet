// Checks the built server on real sockets and a real clock.
import net
import tasks
import ./harness { Replies, ask, connect, read_replies, reply_to, send_and_close, with_server }

fn main() {
  with_server([], () => check_flood(connect()))
  with_server([], () => check_checkouts(connect()))
  with_server([], () => check_last_line_without_newline(connect()))

  one_worker: List<Text> = ["--workers", "1", "--target-delay", "1h"]
  with_server(one_worker, () => check_calling_off(connect(), 9000))
  with_server(one_worker, () => check_calling_off(connect(), most_waiting))
  with_server(one_worker, () => check_abandoning_quiet_journeys(connect()))
}

fn number_in(line: Str, name: Str) -> Int {
  line.words().filter_map(word => word.strip_prefix("{name}=")?.to_int()).first()
    else panic("no {name} in {line}")
}

// Sends more journeys and kinds than the server keeps, under the longest names, as fast as it can.
// Then it closes its sending side, and expects one answer to each call.
fn check_flood(client: net.Conn) {
  call_count = 1_100_000
  (_, answers) =
    tasks.all(() => send_flood(client, call_count), () => count_answers(client, call_count))
  if answers.any(count => count != 1) { panic("a call wasn't answered exactly once") }
}

fn send_flood(client: net.Conn, call_count: Int) {
  for batch in 0..call_count by 1000 {
    var lines = ""
    for n in batch..batch + 1000 {
      name = n.zero_pad(64)
      importance = ["critical", "high", "normal", "low"][n % 4]
      lines.add("call {name} {name} {importance} 3600000 {name} 1\n")
    }

    client.add(lines.bytes)
  }

  Net.shutdown(client)
}

fn count_answers(client: net.Conn, call_count: Int) -> List<Int> {
  var counts = List.filled(call_count, 0), replies = Replies()
  while replies.next(client) is some(line) {
    id = match line.words().list() {
      ["done", id, _, _] => id
      ["refused", id, "shed", _, _] if number_in(line, "rank") >= number_in(line, "threshold") => id
      else => panic("unexpected reply: {line}")
    }

    counts[id.to_int() else panic("unexpected id: {line}")] += 1
  }

  counts
}

const checkout_count = 4000
const checkout_steps = 5

// Starts five times as many checkouts as the server can finish, for about five seconds.
fn check_checkouts(client: net.Conn) {
  (_, report) = tasks.all(() => start_checkouts(client), () => follow_checkouts(client))
  Console.print(report)
  ended = ["finished", "broken", "turned_away"].sum(name => number_in(report, name))
  if ended != checkout_count { panic("a checkout is missing from the report") }
  if number_in(report, "shed") == 0 { panic("nothing was shed") }
  if number_in(report, "useful_ms") < 2 * number_in(report, "wasted_ms") { panic("too much waste") }
}

fn step_line(journey: Str, step: Int) -> Text {
  "call {journey}/{step} {journey} normal 2000 step-{step} 10\n"
}

fn start_checkouts(client: net.Conn) {
  for n in 0..checkout_count {
    client.add(step_line("cart-{n}", 1).bytes)
    if n % 8 == 0 { _ = tasks.sleep(10ms) }
  }
}

// Takes each checkout to its end, and returns the server's report.
fn follow_checkouts(client: net.Conn) -> Text {
  var ended = 0, replies = Replies()
  while replies.next(client) is some(line) {
    match line.words().list() {
      ["report", ..] => return line
      ["finished" | "abandoned", ..] => {
        ended += 1
        if ended == checkout_count { client.add("report\n".bytes) }
      }
      [outcome, id, ..] => client.add(next_command(outcome, id).bytes)
      else => panic("unexpected reply: {line}")
    }
  }

  panic("the server closed the connection")
}

fn next_command(outcome: Str, id: Str) -> Text {
  (journey, suffix) = id.cut('/')
  step = suffix?.to_int() else panic("unexpected reply: {outcome} {id}")
  if outcome != "done" { return "abandon {journey}\n" }
  if step == checkout_steps { "finish {journey}\n" } else { step_line(journey, step + 1) }
}

// A simulated client can't close just its sending side.
fn check_last_line_without_newline(client: net.Conn) {
  send_and_close(client, "call 1 a high 5000 pay 100\ncall 2 b high 5000 pay 10")
  replies = read_replies(client)
  if replies.size != 1 or not replies[0].starts_with("done 1 ") { panic("it got: {replies}") }

  report = reply_to(connect(), "report")
  if number_in(report, "calls") != 1 or number_in(report, "open") != 1 { panic("{report}") }
}

const most_waiting = 10_000

fn occupy_worker(client: net.Conn, cost: Duration) {
  client.add("call h x high 60000 hold {cost.ms()}\n".bytes)
  _ = tasks.sleep(50ms)
}

// One abandon refuses a whole line of calls in order, while the worker is still busy.
fn check_calling_off(client: net.Conn, count: Int) {
  occupy_worker(client, 5s)
  calls = List.filled_by(count, n => "call {n + 1} g normal 60000 k 1")
  refusals = List.filled_by(count, n => "refused {n + 1} abandoned")
  if ask(client, calls + ["abandon g"], count + 1) != refusals + ["abandoned g work_ms=0"] {
    panic("the calls weren't refused in order")
  }

  report = reply_to(client, "report")
  counts = ["waiting", "running", "withdrawn", "threshold"].map(name => number_in(report, name))
  if counts != [0, 1, count, 1024] { panic("{report}") }
}

// A search of the full line would make these about 40 times as slow.
fn check_abandoning_quiet_journeys(client: net.Conn) {
  occupy_worker(client, 60s)
  with_no_line = time_to_abandon(client)
  calls = List.filled_by(most_waiting, n => "call {n} waits-{n} normal 60000 k 1")
  report = ask(client, calls + ["report"], 1)[0]
  if number_in(report, "waiting") != most_waiting { panic("{report}") }

  with_full_line = time_to_abandon(client)
  if with_full_line > with_no_line * 5 { panic("it took {with_full_line}, not {with_no_line}") }
}

// The best of three tries at beginning and abandoning many journeys that send no calls.
fn time_to_abandon(client: net.Conn) -> Duration {
  lines =
    List.filled_by(40_000, n => if n % 2 == 0 { "begin q{n} low k" } else { "abandon q{n - 1}" })
  var best = 1h
  for _ in 0..3 {
    start = Clock.monotonic()
    replies = ask(client, lines, lines.size)
    best = min(best, Clock.monotonic() - start)
    if replies.count(line => line.starts_with("abandoned ")) != lines.size / 2 {
      panic("a journey didn't end")
    }
  }

  best
}
