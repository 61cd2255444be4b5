// Handles one connection. An edit gets its reply only once it's on disk.
import error
import net
import tasks
import server/listener
import server/rules
import ./protocol { Charted, Done, Envelope, error_line, max_line_size, result_line, Revised }
import ./puppets
import ./refusals { Refusal, refuse }
import ./studio { database, Studio }

pub const options: listener.Options = listener.Options {
  idle_timeout: forever,  // One frame can take an animator a long while.
  read_timeout: 30s,
  request_read_timeout: 2m,
  shutdown_timeout: 4s,
  files_per_connection: 0,
  memory_per_connection: 2 * max_line_size,
  limits: tasks.Limits { cpu: :per_slice(10s), memory: 64 * max_line_size },
}

pub fn handle_connection(edit connection: listener.Connection) {
  loop {
    connection.mark_idle()  // A shutdown doesn't wait for a connection that is between calls.
    line = connection.read_line(max_line_size)

    // The client may be speaking another protocol, so its later lines mustn't run as calls.
    envelope = protocol.parse_envelope(line) catch refusal {
      return connection.send(error_line(none, refusal))
    }

    reply = respond(envelope) catch refusal { error_line(envelope.id, refusal) }
    connection.send(reply)
  }
}

fn respond(envelope: Envelope) -> Text {
  match protocol.parse_call(envelope) {
    :put_puppet(args) => {
      save(studio => studio.put_puppet(args.puppet, puppets.Puppet { mouths: args.mouths }))
      result_line(envelope.id, Done {})
    }
    :put_shot(args) => {
      revision =
        save(studio => studio.put_shot(args.shot, args.puppet, args.swap_ms, args.dialogue))
      result_line(envelope.id, Revised { revision })
    }
    :fix_frames(by, args) => {
      revision = save(studio => studio.fix_frames(args.shot, by, args.frames))
      result_line(envelope.id, Revised { revision })
    }
    :unpin(args) => {
      revision = save(studio => studio.unpin(args.shot, args.frames))
      result_line(envelope.id, Revised { revision })
    }
    :chart(args) => {
      studio = database.state()
      shot = studio.shot(args.shot)
      result_line(envelope.id, Charted {
        shot: args.shot,
        puppet: shot.puppet,
        revision: shot.revision,
        chart: studio.scene(args.shot).chart(),
      })
    }
  }
}

// Runs `apply` on a draft of the studio, and waits until its edits are on disk.
fn save<T: Copy + Owned>(apply: pure fn(edit Studio) -> T fails Refusal uses nothing) -> T {
  database.change(rules.no_caller(), (studio, _) => apply(edit studio)) catch error.Error(failure) {
    Log.line("can't save an edit: {failure}")
    if failure.had_no_effect() { refuse(:not_saved, "the server can't save edits just now") }
    refuse(:maybe_saved, "the edit may not have been saved, so send it again")
  }
}

// The listener calls this whenever a connection ends, unless handle_connection returned normally.
pub fn send_goodbye(socket: net.Conn, reason: listener.EndReason) {
  refusal = match reason {
    :full => Refusal { code: :full, message: "the server has no room for this connection" }
    :too_long => Refusal { code: :bad_request, message: "a line is over {max_line_size} bytes" }
    :draining | :idle | :stopped(_) | :closed | :aborted => return
  }

  _ = Net.write(socket, error_line(none, refusal))
}
