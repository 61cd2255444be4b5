// Handles one connection. An edit gets its reply only once it's on disk. A call for a chart
// waits for the planner without holding up the calls after it, so replies can be out of order.
import net
import tasks
import server/listener
import ./calls
import ./protocol { error_line, max_line_size }
import ./refusals { Refusal }
import ./sessions { Session }
import ./studio { database }

pub const options: listener.Options = listener.Options {
  idle_timeout: forever,  // One frame can take an animator a long while.
  read_timeout: 30s,
  request_read_timeout: 2m,
  shutdown_timeout: 4s,
  files_per_connection: 0,
  memory_per_connection: 2 * max_line_size,
  limits: tasks.Limits { cpu: :per_slice(10s), memory: 64 * max_line_size },
}

const unfinished_line = Refusal { code: :bad_request, message: "a line wasn't ended by a newline" }

pub fn handle_connection(edit connection: listener.Connection) {
  claim never uses Session.next_reply except [send_replies]

  session = Session()
  loop {
    send_replies(edit connection, session)

    // A shutdown doesn't wait for charts, since the client can just ask again.
    connection.mark_idle()
    line = connection.read_line_or(
      max_line_size,
      session.bell(),
      () => session.may_have_reply(),
    ) catch :closed {
      send_last_replies(edit connection, session)
      if connection.buffered_size() > 0 { connection.send(error_line(none, unfinished_line)) }
      return
    }

    // The client may be speaking another protocol, so its later lines mustn't run as calls.
    envelope = protocol.parse_envelope(line else continue) catch refusal {
      return connection.send(error_line(none, refusal))
    }

    reply = calls.carry_out(session, envelope) catch refusal { error_line(envelope.id, refusal) }
    connection.send(reply else continue)
  }
}

// A send can take a while, so each reply reads the studio afresh.
fn send_replies(edit connection: listener.Connection, session: Session) {
  // No chart is left in the connection's buffer, where it would wait for later edits.
  claim if succeeds {
    after listener.Connection.send(_) returned _ { listener.Connection.flush returned _ }
  }

  while session.next_reply(database.state()) is some(reply) {
    connection.send(reply)
    connection.flush()
  }
}

// A client that has closed its sending side may still be reading.
fn send_last_replies(edit connection: listener.Connection, session: Session) {
  while session.is_waiting() {
    connection.flush()
    if not session.bell().wait_until(forever, () => session.may_have_reply()) {
      fail listener.EndReason.aborted
    }

    send_replies(edit connection, session)
  }
}

// The listener calls this whenever a connection ends, unless handle_connection returned normally.
pub fn send_goodbye(socket: net.Conn, reason: listener.EndReason) {
  refusal = match reason {
    :full => Refusal { code: :full, message: "the server has no room for this connection" }
    :too_long => Refusal { code: :bad_request, message: "a line is over {max_line_size} bytes" }
    :idle => unfinished_line  // Only a line that has begun can time out.
    :draining | :stopped(_) | :closed | :aborted => return
  }

  _ = Net.write(socket, error_line(none, refusal))
}
