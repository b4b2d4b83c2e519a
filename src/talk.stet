// Handles one connection. It reads commands without waiting for earlier calls to be answered, and
// sends each reply when it's ready.
import net
import shared_state
import server/listener
import ./calls { ClientId }
import ./protocol { BadLine }
import ./state { Shared }

pub const options: listener.Options = listener.Options {
  shutdown_timeout: 4s,
  files_per_connection: 0,
}

// However the connection ends, its Member is dropped, and that runs the cleanup.
unique type Member { client: ClientId } cleanup leave(client)

fn leave(client: ClientId) {
  shared_state.change(Shared, (shared, _) => shared.leave(client, Clock.monotonic()))
}

pub fn handle_connection(edit connection: listener.Connection) {
  member = Member { client: shared_state.change(Shared, (shared, _) => shared.join()) }
  loop {
    connection.send(shared_state.change(Shared, (shared, _) => shared.take_replies(member.client)))
    connection.mark_idle()
    line = connection.read_line_or(
      protocol.max_line_size,
      state.reply_added_for(member.client),
      () => shared_state.read(Shared, shared => shared.has_replies(member.client)),
    ) else continue

    // A bad line closes the connection, since the client may be speaking some other protocol.
    obey(member.client, line) catch bad { return connection.send(protocol.error_line(bad)) }
  }
}

fn obey(client: ClientId, line: [u8]) fails BadLine {
  command = protocol.parse_command(line)
  shared_state.change(
    Shared,
    (shared, tx) => shared.obey(edit tx, client, command, Clock.monotonic()),
  )
}

// The listener calls this whenever a connection ends, unless handle_connection returned normally.
pub fn send_goodbye(socket: net.Conn, reason: listener.EndReason) {
  match reason {
    :full => _ = Net.write(socket, "error the server is full\n")
    :draining | :idle | :too_long | :stopped(_) | :closed | :aborted => {}
  }
}
