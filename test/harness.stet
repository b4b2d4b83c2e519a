// What the scripts share: starting the built server, and talking to it. A script is started with
// the program's path in PROGRAM and a free port in PORT.
import exec
import net
import settings
import streams
import tasks

// Runs the scenario on a new server, where no journey times out. `memory` is a limit like "16M".
pub fn with_server<E>(options: [Text], memory: Setting? = none, scenario: fn() fails E) {
  program = Env.get("PROGRAM") else panic("PROGRAM isn't set")
  usual: List<Text> = ["--listen", "127.0.0.1:{server_port()}", "--journey-timeout", "1h"]
  var start = exec.Start { output: :pipe, error: :inherit }
  if memory is some(limit) {
    start.settings.push(exec.EnvVar { name: "STET_MEMORY", value: limit })
  }

  :started(server) = exec.start(exec.any_program(program, usual + options), start)
    else panic("the server didn't start")
  if Exec.stream(server, :output)?.next() is none { panic("the server didn't start") }

  scenario()
  if exec.stop(server, :term, 10s) is not :exited(0) { panic("the server didn't stop cleanly") }
}

fn server_port() -> net.Port { settings.port("PORT") else panic("PORT isn't set") }

pub fn connect() -> net.Conn { net.connect("127.0.0.1", server_port()) }

// Reads a connection's replies. It reads ahead, so use one for all that may be on their way.
pub type Replies { lines: streams.LineReader }

pub fn Replies.new() -> Replies { Replies { lines: streams.LineReader.new_fail_fast(1000) } }

// Returns none once the server has closed the connection.
pub fn Replies.next(edit self, client: net.Conn) -> Text? {
  if client.next_line(edit @lines) { @lines.line().utf8_lossy() } else { none }
}

// Reads until the server closes the connection, or `count` replies have come.
pub fn read_replies(client: net.Conn, count: Int? = none) -> List<Text> {
  var lines = List<Text>(), replies = Replies()
  while lines.size != count and replies.next(client) is some(line) { lines.push(line) }
  lines
}

// Sends the lines, and returns the next `count` replies. No more than that may be on their way.
pub fn ask(client: net.Conn, lines: [Text], count: Int) -> List<Text> {
  text = joined(lines)
  (_, replies) = tasks.all(() => client.add(text.bytes), () => read_replies(client, count))
  if replies.size < count { panic("the server closed the connection") }
  replies
}

pub fn reply_to(client: net.Conn, line: Str) -> Text { ask(client, [line], 1)[0] }

// Sends the lines on a new connection, and closes its sending side. Returns all the replies.
pub fn ask_and_close(lines: [Text]) -> List<Text> {
  text = joined(lines)
  client = connect()
  tasks.all(() => send_and_close(client, text), () => read_replies(client)).1
}

pub fn send_and_close(client: net.Conn, text: Str) {
  // The server reads no more after a bad line, so the write may fail. The replies are the test.
  _ = Net.write(client, text)
  Net.shutdown(client)
}

fn joined(lines: [Text]) -> Text { lines.map(line => "{line}\n").join("") }
