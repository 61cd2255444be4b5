// Handles one connection. An edit gets its reply only once it's on disk. A call for a chart
// waits for the planner without holding up the calls after it, so replies can be out of order.
import error
import net
import tasks
import server/listener
import server/rules
import server/saved_state
import ./memory { if_it_fits }
import ./protocol {
  CallId, Done, Envelope, error_line, ListedShot, Listing, max_line_size, result_line, Revised,
}
import ./puppets
import ./refusals { Refusal, refuse_edit }
import ./sessions { Audience, Session }
import ./studio { database, Revision, Studio }

pub const options: listener.Options = listener.Options {
  idle_timeout: forever,  // One frame can take an animator a long while.
  read_timeout: 30s,
  request_read_timeout: 2m,
  shutdown_timeout: 4s,
  files_per_connection: 0,
  memory_per_connection: 2 * max_line_size,
  limits: tasks.Limits { cpu: :per_slice(10s), memory: 64 * max_line_size },
}

const unfinished_line = Refusal { code: :bad_request, message: "a line wasn't ended by a newline" }

pub fn handle_connection(edit connection: listener.Connection) {
  claim never uses Session.next_reply except [send_replies]

  session = Session()
  loop {
    send_replies(edit connection, session)

    // A shutdown doesn't wait for charts, since the client can just ask again.
    connection.mark_idle()
    line = connection.read_line_or(
      max_line_size,
      session.bell(),
      () => session.may_have_reply(),
    ) catch :closed {
      send_last_replies(edit connection, session)
      if connection.buffered_size() > 0 { connection.send(error_line(none, unfinished_line)) }
      return
    }

    // The client may be speaking another protocol, so its later lines mustn't run as calls.
    envelope = protocol.parse_envelope(line else continue) catch refusal {
      return connection.send(error_line(none, refusal))
    }

    reply = respond(session, envelope) catch refusal { error_line(envelope.id, refusal) }
    connection.send(reply else continue)
  }
}

// Returns none if the call has joined those that are waiting.
fn respond(session: Session, envelope: Envelope) -> Text? {
  id = envelope.id
  query =
    protocol.parse_query(envelope) else return if_it_fits(:editing, () => carry_out_edit(envelope))
  match query {
    :list(_) => if_it_fits(:replying, () => result_line(id, listing(database.state())))
    :view(args) => {
      session.view(database.state(), args.shot)
      result_line(id, Done {})
    }
    :ask(question) => {
      session.ask(database.state(), id, question)
      none
    }
    :cancel(args) => {
      if not session.cancel(args.id) { return result_line(id, Done {}) }
      canceled = Refusal { code: :canceled, message: "the call was canceled" }
      error_line(args.id, canceled) + result_line(id, Done {})
    }
  }
}

fn carry_out_edit(envelope: Envelope) -> Text {
  claim before save_unpin(args) {
    any protocol.parse_edit(_) returned call { call is :unpin(asked) and asked == args }
  }

  id = envelope.id
  match protocol.parse_edit(envelope) {
    :put_puppet(args) => {
      save(studio => studio.put_puppet(args.puppet, puppets.Puppet { mouths: args.mouths }))
      result_line(id, Done {})
    }
    :put_shot(args) => revise(id, studio => {
      studio.put_shot(args.shot, args.puppet, args.swap_ms, args.dialogue, args.lead_frames)
    })
    :put_steps(args) => revise(id, studio => studio.put_steps(args.shot, args.steps))
    :fix_frames(by, args) => revise(id, studio => studio.fix_frames(args.shot, by, args.frames))
    :unpin(args) => result_line(id, Revised { revision: save_unpin(args) })
    :remove_puppet(args) => {
      save(studio => studio.remove_puppet(args.puppet))
      result_line(id, Done {})
    }
    :remove_shot(args) => {
      save(studio => studio.remove_shot(args.shot))
      Audience.wake(args.shot)
      result_line(id, Done {})
    }
  }
}

fn listing(studio: Studio) -> Listing {
  var shots = List<ListedShot>()
  for row in studio.shots.all() {
    shot = row.value()
    shots.push(ListedShot { shot: row.key(), puppet: shot.puppet, revision: shot.revision })
  }

  Listing { puppets: studio.puppets.all().keys(), shots }
}

// A send can take a while, so each reply reads the studio afresh.
fn send_replies(edit connection: listener.Connection, session: Session) {
  // No chart is left in the connection's buffer, where it would wait for later edits.
  claim if succeeds {
    after listener.Connection.send(_) returned _ { listener.Connection.flush returned _ }
  }

  while session.next_reply(database.state()) is some(reply) {
    connection.send(reply)
    connection.flush()
  }
}

// A client that has closed its sending side may still be reading.
fn send_last_replies(edit connection: listener.Connection, session: Session) {
  while session.is_waiting() {
    connection.flush()
    if not session.bell().wait_until(forever, () => session.may_have_reply()) {
      fail listener.EndReason.aborted
    }

    send_replies(edit connection, session)
  }
}

type Edit<T> = pure fn(edit Studio) -> T fails Refusal uses nothing

fn revise(id: CallId, apply: Edit<Revision>) -> Text {
  result_line(id, Revised { revision: save(apply) })
}

// Saves an edit that has to leave every pin in place.
fn save<T: Copy + Owned>(apply: Edit<T>) -> T {
  commit((studio, tx) => {
    before = copy studio
    outcome = apply(edit studio)
    studio.keep_pins(before, edit tx)
    outcome
  })
}

fn save_unpin(args: protocol.Unpin) -> Revision {
  commit((studio, _) => studio.unpin(args.shot, args.frames))
}

type Change<T> = pure fn(edit Studio, edit saved_state.Tx) -> T fails Refusal uses nothing

// Runs `apply` on a draft of the studio, and waits until its edits are on disk.
fn commit<T: Copy + Owned>(apply: Change<T>) -> T {
  database.change(rules.no_caller(), (studio, tx) => {
    apply(edit studio, edit tx)
  }) catch error.Error(failure) {
    Log.line("can't save an edit: {failure}")
    refuse_edit(is_unsaved: failure.had_no_effect())
  }
}

// The listener calls this whenever a connection ends, unless handle_connection returned normally.
pub fn send_goodbye(socket: net.Conn, reason: listener.EndReason) {
  refusal = match reason {
    :full => Refusal { code: :full, message: "the server has no room for this connection" }
    :too_long => Refusal { code: :bad_request, message: "a line is over {max_line_size} bytes" }
    :idle => unfinished_line  // Only a line that has begun can time out.
    :draining | :stopped(_) | :closed | :aborted => return
  }

  _ = Net.write(socket, error_line(none, refusal))
}
