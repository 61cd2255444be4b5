// The shot that one client is viewing, and its calls that are waiting for the planner.
import tasks
import ./attention { Audience, Seat, Ticket }
import ./plans { Plans, Shelf }
import ./protocol { CallId, Charted, error_line, Kit, PackingList, Question, result_line }
import ./puppets { Name }
import ./refusals { refuse, reply_if_it_fits }
import ./studio { Studio }

// A shot counts once for each call that's waiting for it.
const max_awaited_shots = 1_000

// The planner knows of the call for as long as it has its ticket.
type Waiting { id: CallId, question: Question, ticket: Ticket }

pub type Session { seat: Seat, waiting: List<Waiting> = [] }

pub fn Session.new() -> Session { Session { seat: Audience.take_seat() } }

pub fn Session.is_waiting(self) -> Bool { not @waiting.is_empty() }

pub fn Session.view(self, studio: Studio, shot: Name?) {
  claim if succeeds { last Audience.view(@seat.number, shot) returned _ }

  if shot is some(name) { _ = studio.shot(name) }
  Audience.view(@seat.number, shot)
}

pub fn Session.ask(edit self, studio: Studio, id: CallId, question: Question) {
  claim if succeeds {
    last Audience.take_ticket(@seat.number, question.shots()) returned _
  }

  shots = question.shots()
  for shot in shots { _ = studio.shot(shot) }
  if @waiting.sum(call => call.question.shot_count()) + shots.size > max_awaited_shots {
    refuse(:full, "a connection can wait for {max_awaited_shots} shots at a time")
  }

  @waiting.push(Waiting { id, question, ticket: Audience.take_ticket(@seat.number, shots) })
}

// Returns false if no call with that id is waiting.
pub fn Session.cancel(edit self, id: CallId) -> Bool {
  _ = @waiting.remove(@waiting.find_where(call => call.id == id) else return false)
  true
}

pub fn Session.bell(self) -> tasks.Notify { attention.bell(@seat.number) }

pub fn Session.may_have_reply(self) -> Bool { Audience.next_awake(@seat.number) is not none }

// Returns the reply to a call that has nothing more to wait for.
pub fn Session.next_reply(edit self, studio: Studio) -> Text? {
  call = @waiting.remove(try @find_ready(studio))
  kept = Shelf.of_shots(call.question.shots())
  reply_if_it_fits(() => call.answer(kept, studio)) catch refusal { error_line(call.id, refusal) }
}

// A call that's awake too soon goes back to sleep, on whichever shot is furthest back in line.
fn Session.find_ready(self, studio: Studio) -> Size? {
  loop {
    ticket = try Audience.next_awake(@seat.number)
    at = @waiting.find_where(call => call.ticket.number == ticket)
      else panic("a seat's tickets belong to its session")
    due = Shelf.due_among(studio, @waiting[at].question.shots())
    last = due.max_by(shot => shot.revision) else return at
    Audience.sleep_on(ticket, last.shot)
  }
}

fn Waiting.answer(self, plans: Plans, studio: Studio) -> Text {
  match @question {
    :chart(name) => {
      shot = studio.shot(name)
      chart = plans.chart(name, shot.revision)
      result_line(@id, Charted { shot: name, puppet: shot.puppet, revision: shot.revision, chart })
    }
    :bring(shots) => result_line(@id, packing_list(plans, studio, shots))
  }
}

// Whether the shot is of that puppet, and its current chart says to bring that mouth.
spec fn needs(plans: Plans, studio: Studio, shot: Name, puppet: Name, mouth: Name) -> Bool {
  studio.shots.row(shot)?.puppet == puppet
    and plans.current_chart(studio, shot) is some(chart)
    and chart.bring.has(mouth)
}

spec fn packs(kits: [Kit], puppet: Name, mouth: Name) -> Bool {
  any kit in kits { kit.puppet == puppet and kit.mouths.has(mouth) }
}

// Whether it names as unavailable just those of its mouths that are so now, in the same order.
spec fn warns_truly(studio: Studio, kit: Kit) -> Bool {
  studio.puppets.row(kit.puppet) is some(puppet)
    and kit.unavailable == kit.mouths.filter(mouth => not puppet.is_available(mouth))
}

// Two puppets may have mouths of the same name, so each gets a list of its own.
fn packing_list(plans: Plans, studio: Studio, shots: [Name]) -> PackingList {
  // The list has every mouth that one of the shots needs, under its own puppet, and no others.
  claim if succeeds {
    every puppet: Name, mouth: Name {
      packs(result.puppets, puppet, mouth)
        == any shot in shots { needs(plans, studio, shot, puppet, mouth) }
    }
  }

  // Nothing is listed twice, and a puppet that needs nothing isn't listed.
  claim if succeeds {
    result.puppets.all_distinct(kit => kit.puppet) and every kit in result.puppets {
      not kit.mouths.is_empty() and kit.mouths.all_distinct(mouth => mouth)
    }
  }

  // Nobody is sent for a lost mouth without a warning, or warned of one that's there.
  claim if succeeds {
    every kit in result.puppets { warns_truly(studio, kit) }
  }

  // A shot with no chart is never just left out.
  claim succeeds == every shot in shots { plans.current_chart(studio, shot) is not none }

  distinct = Set.of(shots).keys()
  var kits = Kits()
  for done, name in distinct {
    invariant every shot in distinct[..done] { plans.current_chart(studio, shot) is not none }
    invariant every _, mouths in kits { not mouths.is_empty() }
    invariant every puppet: Name, mouth: Name {
      holds(kits, puppet, mouth)
        == any shot in distinct[..done] { needs(plans, studio, shot, puppet, mouth) }
    }

    shot = studio.shot(name)
    pack(edit kits, shot.puppet, plans.chart(name, shot.revision).bring)
  }

  PackingList { puppets: listed(studio, kits) }
}

// Each puppet's mouths, in order of first use.
type Kits = Map<Name, Set<Name>>

spec fn holds(kits: Kits, puppet: Name, mouth: Name) -> Bool {
  kits.get(puppet) is some(mouths) and mouths.has(mouth)
}

fn pack(edit kits: Kits, owner: Name, needed: [Name]) {
  claim every puppet: Name, mouth: Name {
    holds(kits, puppet, mouth)
      == (holds(old kits, puppet, mouth) or (puppet == owner and needed.has(mouth)))
  }

  if not needed.is_empty() { kits.get_or_insert(owner, Set()).extend(needed) }
}

fn listed(studio: Studio, kits: Kits) -> List<Kit> {
  claim every puppet: Name, mouth: Name {
    packs(result, puppet, mouth) == holds(kits, puppet, mouth)
  }

  kits.entry_list().map(entry => kit_for(studio, entry.key, entry.value.keys()))
}

fn kit_for(studio: Studio, puppet: Name, take mouths: List<Name>) -> Kit {
  available = studio.puppets.read(puppet, owner => owner.available_names())
    else panic("every shot has a puppet")
  Kit { puppet, unavailable: mouths.filter(mouth => not available.has(mouth)), mouths }
}
