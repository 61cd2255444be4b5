// Picks and carries out each call's action.
import ./memory { if_it_fits }
import ./protocol {
  CallId, Done, Envelope, error_line, ListedShot, Listing, Query, result_line, Revised,
}
import ./puppets { Puppet }
import ./refusals { Refusal }
import ./saving { save, save_unpin }
import ./sessions { Audience, Session }
import ./studio { database, Studio }

// Returns what to send back, or none if the call has joined those that are waiting.
pub fn carry_out(session: Session, envelope: Envelope) -> Text? {
  match protocol.parse_query(envelope) {
    some(query) => carry_out_query(session, envelope.id, query)
    none => if_it_fits(:editing, () => carry_out_edit(envelope))
  }
}

fn carry_out_query(session: Session, id: CallId, query: Query) -> Text? {
  match query {
    :list(_) => if_it_fits(:replying, () => result_line(id, listing(database.state())))
    :view(args) => {
      session.view(database.state(), args.shot)
      result_line(id, Done {})
    }
    :ask(question) => {
      session.ask(database.state(), id, question)
      none
    }
    :cancel(args) => {
      if not session.cancel(args.id) { return result_line(id, Done {}) }
      canceled = Refusal { code: :canceled, message: "the call was canceled" }
      error_line(args.id, canceled) + result_line(id, Done {})
    }
  }
}

fn listing(studio: Studio) -> Listing {
  var shots = List<ListedShot>()
  for row in studio.shots.all() {
    shot = row.value()
    shots.push(ListedShot { shot: row.key(), puppet: shot.puppet, revision: shot.revision })
  }

  Listing { puppets: studio.puppets.all().keys(), shots }
}

fn carry_out_edit(envelope: Envelope) -> Text {
  claim before save_unpin(args) {
    any protocol.parse_edit(_) returned call { call is :unpin(asked) and asked == args }
  }

  id = envelope.id
  match protocol.parse_edit(envelope) {
    :put_puppet(args) => {
      save(studio => studio.put_puppet(args.puppet, Puppet { mouths: args.mouths }))
      result_line(id, Done {})
    }
    :put_shot(args) => {
      revision = save(studio => {
        studio.put_shot(args.shot, args.puppet, args.swap_ms, args.dialogue, args.lead_frames)
      })

      result_line(id, Revised { revision })
    }
    :put_steps(args) => {
      revision = save(studio => studio.put_steps(args.shot, args.steps))
      result_line(id, Revised { revision })
    }
    :fix_frames(by, args) => {
      revision = save(studio => studio.fix_frames(args.shot, by, args.frames))
      result_line(id, Revised { revision })
    }
    :unpin(args) => result_line(id, Revised { revision: save_unpin(args) })
    :remove_puppet(args) => {
      save(studio => studio.remove_puppet(args.puppet))
      result_line(id, Done {})
    }
    :remove_shot(args) => {
      save(studio => studio.remove_shot(args.shot))
      Audience.wake(args.shot)
      result_line(id, Done {})
    }
  }
}
