// The shot that one client is viewing, and its calls that are waiting for the planner.
import tasks
import ./answers { answer }
import ./attention { Audience, Seat, Ticket }
import ./plans { Shelf }
import ./protocol { CallId, error_line, Question }
import ./puppets { Name }
import ./refusals { refuse, reply_if_it_fits }
import ./studio { Studio }

// A shot counts once for each call that's waiting for it.
const max_awaited_shots = 1_000

// The planner knows of the call for as long as it has its ticket.
type Waiting { id: CallId, question: Question, ticket: Ticket }

pub type Session { seat: Seat, waiting: List<Waiting> = [] }

pub fn Session.new() -> Session { Session { seat: Audience.take_seat() } }

pub fn Session.is_waiting(self) -> Bool { not @waiting.is_empty() }

pub fn Session.view(self, studio: Studio, shot: Name?) {
  claim if succeeds { last Audience.view(@seat.number, shot) returned _ }

  if shot is some(name) { _ = studio.shot(name) }
  Audience.view(@seat.number, shot)
}

pub fn Session.ask(edit self, studio: Studio, id: CallId, question: Question) {
  claim if succeeds {
    last Audience.take_ticket(@seat.number, question.shots()) returned _
  }

  shots = question.shots()
  for shot in shots { _ = studio.shot(shot) }
  if @waiting.sum(call => call.question.shot_count()) + shots.size > max_awaited_shots {
    refuse(:full, "a connection can wait for {max_awaited_shots} shots at a time")
  }

  @waiting.push(Waiting { id, question, ticket: Audience.take_ticket(@seat.number, shots) })
}

// Returns false if no call with that id is waiting.
pub fn Session.cancel(edit self, id: CallId) -> Bool {
  _ = @waiting.remove(@waiting.find_where(call => call.id == id) else return false)
  true
}

pub fn Session.bell(self) -> tasks.Notify { attention.bell(@seat.number) }

pub fn Session.may_have_reply(self) -> Bool { Audience.next_awake(@seat.number) is not none }

// Returns the reply to a call that has nothing more to wait for.
pub fn Session.next_reply(edit self, studio: Studio) -> Text? {
  call = @waiting.remove(try @find_ready(studio))
  kept = Shelf.of_shots(call.question.shots())
  reply_if_it_fits(() => answer(kept, studio, call.id, call.question)) catch refusal {
    error_line(call.id, refusal)
  }
}

// A call that's awake too soon goes back to sleep, on whichever shot is furthest back in line.
fn Session.find_ready(self, studio: Studio) -> Size? {
  loop {
    ticket = try Audience.next_awake(@seat.number)
    at = @waiting.find_where(call => call.ticket.number == ticket)
      else panic("a seat's tickets belong to its session")
    due = Shelf.due_among(studio, @waiting[at].question.shots())
    last = due.max_by(shot => shot.revision) else return at
    Audience.sleep_on(ticket, last.shot)
  }
}
