// The shot that one client is viewing, and its calls that are waiting for the planner.
import ./attention { Interest }
import ./protocol { CallId, Charted, error_line, Kit, PackingList, Question, result_line }
import ./puppets { Name }
import ./refusals { refuse }
import ./studio { Studio }

// A shot counts once for each call that's waiting for it.
const max_awaited_shots = 1_000

data Waiting { id: CallId, question: Question }

pub type Session { viewed: Name? = none, waiting: List<Waiting> = [] }

pub fn Session.new() -> Session { Session {} }

pub fn Session.is_waiting(self) -> Bool { not @waiting.is_empty() }

pub fn Session.interest(self) -> Interest {
  Interest { viewed: @viewed, awaited: @waiting.flat_map(call => call.question.shots()) }
}

pub fn Session.view(edit self, studio: Studio, shot: Name?) {
  if shot is some(name) { _ = studio.shot(name) }
  @viewed = shot
}

pub fn Session.ask(edit self, studio: Studio, id: CallId, question: Question) {
  shots = question.shots()
  for shot in shots { _ = studio.shot(shot) }
  if @interest().awaited.size + shots.size > max_awaited_shots {
    refuse(:full, "a connection can wait for {max_awaited_shots} shots at a time")
  }

  @waiting.push(Waiting { id, question })
}

// Returns false if no call with that id is waiting.
pub fn Session.cancel(edit self, id: CallId) -> Bool {
  _ = @waiting.remove(@waiting.find_where(call => call.id == id) else return false)
  true
}

pub fn Session.has_reply(self, studio: Studio) -> Bool { @find_ready(studio) is not none }

// Returns the reply to a call that has nothing more to wait for.
pub fn Session.next_reply(edit self, studio: Studio) -> Text? {
  call = @waiting.remove(try @find_ready(studio))
  call.answer(studio) catch refusal { error_line(call.id, refusal) }
}

fn Session.find_ready(self, studio: Studio) -> Size? {
  @waiting.find_where(call => not call.question.shots().any(shot => studio.is_unplanned(shot)))
}

fn Waiting.answer(self, studio: Studio) -> Text {
  match @question {
    :chart(name) => {
      shot = studio.shot(name)
      chart = studio.chart(name)
      result_line(@id, Charted { shot: name, puppet: shot.puppet, revision: shot.revision, chart })
    }
    :bring(shots) => result_line(@id, packing_list(studio, shots))
  }
}

// Two puppets may have mouths of the same name, so each gets a list of its own.
fn packing_list(studio: Studio, shots: [Name]) -> PackingList {
  var kits = Map<Name, Set<Name>>()
  for name in Set.of(shots) {
    puppet = studio.shot(name).puppet
    for mouth in studio.chart(name).bring { kits.get_or_insert(puppet, Set()).add(mouth) }
  }

  PackingList { puppets: kits.map((puppet, mouths) => Kit { puppet, mouths: mouths.keys() }) }
}
