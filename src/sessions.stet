// The shot that one client is viewing, and its calls that are waiting for the planner.
import shared_state
import ./attention { Interest }
import ./plans { Plans, Shelf }
import ./protocol { CallId, Charted, error_line, Kit, PackingList, Question, result_line }
import ./puppets { Name }
import ./refusals { refuse }
import ./studio { Studio }

// A shot counts once for each call that's waiting for it.
const max_awaited_shots = 1_000

data Waiting { id: CallId, question: Question }

pub type Session { viewed: Name? = none, waiting: List<Waiting> = [] }

pub fn Session.new() -> Session { Session {} }

pub fn Session.is_waiting(self) -> Bool { not @waiting.is_empty() }

pub fn Session.interest(self) -> Interest {
  Interest { viewed: @viewed, awaited: @waiting.flat_map(call => call.question.shots()) }
}

pub fn Session.view(edit self, studio: Studio, shot: Name?) {
  if shot is some(name) { _ = studio.shot(name) }
  @viewed = shot
}

pub fn Session.ask(edit self, studio: Studio, id: CallId, question: Question) {
  shots = question.shots()
  for shot in shots { _ = studio.shot(shot) }
  if @interest().awaited.size + shots.size > max_awaited_shots {
    refuse(:full, "a connection can wait for {max_awaited_shots} shots at a time")
  }

  @waiting.push(Waiting { id, question })
}

// Returns false if no call with that id is waiting.
pub fn Session.cancel(edit self, id: CallId) -> Bool {
  _ = @waiting.remove(@waiting.find_where(call => call.id == id) else return false)
  true
}

pub fn Session.has_reply(self, studio: Studio) -> Bool {
  shared_state.read(Shelf, plans => @find_ready(plans, studio) is not none)
}

// Returns the reply to a call that has nothing more to wait for.
pub fn Session.next_reply(edit self, studio: Studio) -> Text? {
  call = @waiting.remove(try shared_state.read(Shelf, plans => @find_ready(plans, studio)))
  shared_state.read(Shelf, plans => call.answer(plans, studio)) catch refusal {
    error_line(call.id, refusal)
  }
}

fn Session.find_ready(self, plans: Plans, studio: Studio) -> Size? {
  @waiting.find_where(call => not call.question.shots().any(shot => plans.is_due(studio, shot)))
}

fn Waiting.answer(self, plans: Plans, studio: Studio) -> Text {
  match @question {
    :chart(name) => {
      shot = studio.shot(name)
      chart = plans.chart(name, shot.revision)
      result_line(@id, Charted { shot: name, puppet: shot.puppet, revision: shot.revision, chart })
    }
    :bring(shots) => result_line(@id, packing_list(plans, studio, shots))
  }
}

// Two puppets may have mouths of the same name, so each gets a list of its own.
fn packing_list(plans: Plans, studio: Studio, shots: [Name]) -> PackingList {
  var kits = Map<Name, Set<Name>>()
  for name in Set.of(shots) {
    shot = studio.shot(name)
    for mouth in plans.chart(name, shot.revision).bring {
      kits.get_or_insert(shot.puppet, Set()).add(mouth)
    }
  }

  PackingList { puppets: kits.map((puppet, mouths) => Kit { puppet, mouths: mouths.keys() }) }
}
