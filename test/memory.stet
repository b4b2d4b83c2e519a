// Checks the built server near its memory limit, which a simulated one doesn't have. It's started
// with the program's path in PROGRAM and a free port in PORT.
import error
import exec
import net
import settings
import streams
import tasks

const memory = "16M"
const flood_size = 60_000  // over twice as many journeys as fit in that
const no_memory = "error the server is out of memory"

fn main() {
  with_server(workers: 8, port => check_filling_and_emptying(port))
  with_server(workers: 8, port => check_plans(port))
  with_server(workers: 8, port => check_calling_off(port))
  with_server(workers: 8, port => check_too_many_connections(port))

  // The line runs out of time during the workers' first calls, their second or their fourth.
  for workers in [1, 500, 1000] {
    for (deadline_ms, cost_ms) in [(500, 1000), (2000, 1500), (1000, 300)] {
      with_server(workers, port => check_flood(port, deadline_ms, cost_ms))
    }
  }
}

fn with_server(workers: Int, scenario: fn(net.Port) fails error.Error) {
  program = Env.get("PROGRAM") else panic("PROGRAM isn't set")
  port = settings.port("PORT") else panic("PORT isn't set")

  // Nothing is shed and no journey times out, so only memory limits what the server holds.
  command = exec.any_program(program, [
    "--listen",
    "127.0.0.1:{port}",
    "--workers",
    "{workers}",
    "--target-delay",
    "1h",
    "--journey-timeout",
    "1h",
  ])
  limit = exec.EnvVar { name: "STET_MEMORY", value: memory }
  :started(server) = exec.start(command, exec.Start {
    output: :pipe,
    error: :inherit,
    settings: [limit],
  }) else panic("the server didn't start")

  if Exec.stream(server, :output)?.next() is none { panic("the server didn't start") }

  scenario(port)
  if exec.stop(server, :term, 10s) is not :exited(0) { panic("the server didn't stop cleanly") }
}

fn check_filling_and_emptying(port: net.Port) {
  // The first flood fills the line, and its calls all run out of time together. The second is
  // refused call by call, and fills what's left with quiet journeys.
  waited = flood(port, "w", deadline_ms: 2000)
  quiet = flood(port, "q", deadline_ms: 0)
  if waited < 1000 or waited + quiet < 15_000 { panic("calls were turned away too soon") }

  // Commands that add nothing still work.
  check_all_answered(port, waited + quiet)
  ended = talk(port, quiet, n => "abandon {name_of("q", n)}")
  if ended.count(line => line.starts_with("abandoned ")) != quiet { panic("a journey didn't end") }

  after = talk(port, 1, _ => "call a j critical 60000 k 1")[0]
  if not after.starts_with("done a ") { panic("with memory free again, a call got: {after}") }
}

// Fills memory with the largest plans. Then it makes room, and fills that with a line of their
// calls, which all run out of time together.
fn check_plans(port: net.Port) {
  steps = " high {name_of("k", 0)}".repeat(32)
  replies = talk(port, 6000, n => "begin {name_of("p", n)}{steps}")
  begun = replies.size - 1
  if begun < 1000 { panic("plans were turned away too soon") }
  if replies != List.filled_by(begun, n => "begun {name_of("p", n)}") + [no_memory] {
    panic("the last plan got: {replies[begun]}")
  }

  kept = begun * 2 / 3
  ended = talk(port, begun - kept, n => "abandon {name_of("p", kept + n)}")
  if ended.count(line => line.starts_with("abandoned ")) != begun - kept {
    panic("a journey didn't end")
  }

  answered = flood(port, "p", deadline_ms: 1000)
  if answered < 500 { panic("calls were turned away too soon") }
  check_all_answered(port, answered)
}

// Fills memory with one journey's calls, and then calls them all off from another connection.
fn check_calling_off(port: net.Port) {
  journey = name_of("j", 0)
  (replies, ended) = tasks.all(
    () => talk(port, flood_size, n => {
      "call {name_of("c", n)} {journey} high 60000 {name_of("k", n)} 3000"
    }),
    () => {
      _ = tasks.sleep(1500ms)
      talk(port, 1, _ => "abandon {journey}")
    },
  )

  if ended != ["abandoned {journey} work_ms=0"] { panic("abandon got: {ended}") }

  // The first eight had workers.
  taken = replies.size - 1
  if taken < 1000 { panic("calls were turned away too soon") }
  refusals = List.filled_by(taken - 8, n => "refused {name_of("c", n + 8)} abandoned")
  if replies[..taken - 7] != [no_memory] + refusals { panic("a call wasn't called off") }
  if not replies[taken - 7..].all(line => line.starts_with("done ")) { panic("a run was lost") }
  check_all_answered(port, taken)
}

// Every call that was taken is answered, and the report agrees.
fn check_flood(port: net.Port, deadline_ms: Int, cost_ms: Int) {
  answered = flood(port, "w", deadline_ms, cost_ms)
  if answered < 1000 { panic("calls were turned away too soon") }
  check_all_answered(port, answered)
}

// A call that was turned away isn't counted.
fn check_all_answered(port: net.Port, answered: Int) {
  report = talk(port, 1, _ => "report")[0]
  if not report.contains(" calls={answered} waiting=0 running=0 ") { panic("{report}") }
}

// About 400 connections fit in this memory. The next is told so, and the others carry on.
fn check_too_many_connections(port: net.Port) {
  var clients = List<net.Conn>()
  loop {
    client = net.connect("127.0.0.1", port)
    reply = ask(client, "costs")
    if reply == "error the server is full" { break }
    if reply != "costs" or clients.size == 800 { panic("connection {clients.size} got: {reply}") }
    clients.push(client)
  }

  if clients.size < 100 { panic("connections were turned away too soon") }
  for client in clients {
    if not ask(client, "call a j high 60000 k 0").starts_with("done a ") { panic("a call failed") }
  }
}

fn ask(client: net.Conn, line: Str) -> Text {
  client.add("{line}\n".bytes)
  var lines = streams.LineReader.new_fail_fast(1000)
  if not client.next_line(edit lines) { panic("the server closed the connection") }
  lines.line().utf8_lossy()
}

// The longest names take the most memory.
fn name_of(prefix: Str, n: Int) -> Text { "{prefix}{n.zero_pad(63)}" }

// Sends calls until memory is full. Each one before that has to be answered exactly once, and none
// after it. Returns how many were answered.
fn flood(port: net.Port, prefix: Str, deadline_ms: Int, cost_ms: Int = 100) -> Int {
  replies = talk(port, flood_size, n => {
    name = name_of(prefix, n)
    "call {name} {name} high {deadline_ms} {name} {cost_ms}"
  })

  if replies.count(line => line == no_memory) != 1 { panic("memory was never said to be full") }

  ids = replies.filter(line => line != no_memory).map(line => copy line.words().list()[1]).sorted()
  if ids != List.filled_by(ids.size, n => name_of(prefix, n)) {
    panic("a call wasn't answered exactly once")
  }

  ids.size
}

// Sends `count` lines on a new connection, and returns the replies once the server has closed it.
fn talk(port: net.Port, count: Int, line_for: fn(Int) -> Text) -> List<Text> {
  text = List.filled_by(count, n => "{line_for(n)}\n").join("")
  client = net.connect("127.0.0.1", port)
  tasks.all(() => send(client, text), () => read_all(client)).1
}

fn send(client: net.Conn, text: Str) {
  // The server reads no more after a bad line, so the write may fail. The replies are the test.
  _ = Net.write(client, text)
  Net.shutdown(client)
}

fn read_all(client: net.Conn) -> List<Text> {
  var replies = List<Text>(), lines = streams.LineReader.new_fail_fast(1000)
  while client.next_line(edit lines) { replies.push(lines.line().utf8_lossy()) }
  replies
}
