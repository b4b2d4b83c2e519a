// Handles one connection. It reads commands without waiting for earlier calls to be answered, and
// sends each reply when it's ready.
import net
import shared_state
import server/config
import server/listener
import ./calls { ClientId }
import ./gate
import ./protocol { BadLine }
import ./shedder
import ./state { Shared }

pub const options: listener.Options = listener.Options {
  shutdown_timeout: 4s,
  files_per_connection: 0,
}

// However the connection ends, its Member is dropped, and that runs the cleanup.
unique type Member { client: ClientId } cleanup leave(client)

fn leave(client: ClientId) {
  shared_state.change(Shared, (shared, _) => shared.leave(client, Clock.monotonic()))
}

pub fn handle_connection(edit connection: listener.Connection) {
  member = Member { client: shared_state.change(Shared, (shared, _) => shared.join()) }

  // A bad line ends the input, since the client may be speaking some other protocol.
  obey_commands(edit connection, member.client) catch BadLine(bad) {
    send_replies(edit connection, member.client)
    connection.send(protocol.error_line(bad))
  }

  // A client that has stopped sending may still be reading, and is owed its answers.
  while not is_settled(member.client) {
    connection.flush()
    _ = connection.wait_for(
      state.reply_added_for(member.client),
      forever,
      () => has_replies(member.client),
    )
    send_replies(edit connection, member.client)
  }
}

// Returns when the client closes its sending side.
fn obey_commands(edit connection: listener.Connection, client: ClientId) {
  loop {
    send_replies(edit connection, client)
    line = next_line(edit connection, client) catch e {
      match e {
        :closed => return
        :too_long if protocol.is_begin(connection.buffered()) => fail BadLine.begin_too_long
        :too_long => fail BadLine.too_long
        :full | :idle | :draining | :stopped(_) | :aborted => fail e
      }
    }

    obey(client, line else continue)
  }
}

// Returns none if there are replies to send first.
fn next_line(edit connection: listener.Connection, client: ClientId) -> List<u8>? {
  // A client that's waiting for an answer isn't idle, however long that takes, and even if it has
  // stopped partway through a line.
  is_idle = is_settled(client)
  if is_idle { connection.mark_idle() }
  timeout = if is_idle { options.idle_timeout } else { forever }
  connection.read_timeout = timeout
  reply_added = state.reply_added_for(client)
  match connection.wait_for_input_or(reply_added, timeout, () => has_replies(client)) {
    :input => read_line(edit connection, client, protocol.max_line_size) catch :too_long {
      if not protocol.is_begin(connection.buffered()) { fail listener.EndReason.too_long }
      read_line(edit connection, client, protocol.max_begin_size)
    }
    :condition_met => none
    :timed_out => fail listener.EndReason.idle
  }
}

fn read_line(edit connection: listener.Connection, client: ClientId, max_size: Int) -> List<u8>? {
  connection.read_line_or(max_size, state.reply_added_for(client), () => has_replies(client))
}

fn send_replies(edit connection: listener.Connection, client: ClientId) {
  if not has_replies(client) { return }
  connection.send(shared_state.change(Shared, (shared, _) => shared.take_replies(client)))
}

fn has_replies(client: ClientId) -> Bool {
  shared_state.read(Shared, shared => shared.has_replies(client))
}

fn is_settled(client: ClientId) -> Bool {
  shared_state.read(Shared, shared => shared.is_settled(client))
}

fn obey(client: ClientId, line: [u8]) fails BadLine {
  claim before state.State.obey(_, _, sender, command, now) {
    sender == client
      and protocol.parse_command(line) returned command
      and last Clock.monotonic returned now
  }

  command = protocol.parse_command(line)
  if command is :begin(_, _) | :call(_) and not has_memory_for_more() { fail BadLine.no_memory }
  shared_state.change(
    Shared,
    (shared, tx) => shared.obey(edit tx, client, command, Clock.monotonic()),
  )
}

// One change may refuse the whole line, and its draft takes about this much for each call. If that
// ran out of memory, their answers would be lost, and in a tick it would end the server.
const bytes_to_refuse_a_call = 3000

// A busy worker's task takes about this much, which `has_memory_for_growth` doesn't count.
const bytes_to_run_a_call = 8000

fn has_memory_for_more() -> Bool {
  // There's usually room for the greatest load, and then the real one needn't be looked up.
  if has_memory_to_answer(gate.most_workers, shedder.most_waiting) { return true }
  (running, waiting) = shared_state.read(Shared, shared => shared.load())
  has_memory_to_answer(running, waiting)
}

fn has_memory_to_answer(running: Int, waiting: Int) -> Bool {
  config.has_memory_for_growth(running * bytes_to_run_a_call + waiting * bytes_to_refuse_a_call)
}

// The listener calls this whenever a connection ends, unless handle_connection returned normally.
pub fn send_goodbye(socket: net.Conn, reason: listener.EndReason) {
  match reason {
    :full => _ = Net.write(socket, "error the server is full\n")
    :draining | :idle | :too_long | :stopped(_) | :closed | :aborted => {}
  }
}
