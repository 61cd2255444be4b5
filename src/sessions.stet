// The shot that one client is viewing, and its calls that are waiting for the planner.
import ./attention { Interest }
import ./protocol { CallId, Charted, error_line, result_line }
import ./puppets { Name }
import ./refusals { refuse }
import ./studio { Studio }

const max_waiting = 1_000

data Waiting { id: CallId, shot: Name }

pub type Session { viewed: Name? = none, waiting: List<Waiting> = [] }

pub fn Session.new() -> Session { Session {} }

pub fn Session.is_waiting(self) -> Bool { not @waiting.is_empty() }

pub fn Session.interest(self) -> Interest {
  Interest { viewed: @viewed, awaited: @waiting.map(call => call.shot) }
}

pub fn Session.view(edit self, studio: Studio, shot: Name?) {
  if shot is some(name) { _ = studio.shot(name) }
  @viewed = shot
}

pub fn Session.ask(edit self, id: CallId, shot: Name) {
  if @waiting.size >= max_waiting { refuse(:full, "{max_waiting} calls are already waiting") }
  @waiting.push(Waiting { id, shot })
}

pub fn Session.has_reply(self, studio: Studio) -> Bool { @find_ready(studio) is not none }

// Returns the reply to a call that has nothing more to wait for.
pub fn Session.next_reply(edit self, studio: Studio) -> Text? {
  call = @waiting.remove(try @find_ready(studio))
  call.answer(studio) catch refusal { error_line(call.id, refusal) }
}

fn Session.find_ready(self, studio: Studio) -> Size? {
  @waiting.find_where(call => not studio.is_unplanned(call.shot))
}

fn Waiting.answer(self, studio: Studio) -> Text {
  shot = studio.shot(@shot)
  chart = studio.chart(@shot)
  result_line(@id, Charted { shot: @shot, puppet: shot.puppet, revision: shot.revision, chart })
}
