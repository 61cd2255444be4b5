// Who's waiting for the planner: the shot that each client is viewing, and its calls that need
// plans.
//
// A waiting call starts out awake, which means that its connection has to look at it. If some of
// its shots are due, it's put to sleep on just one of them, so that the other plans cost it
// nothing. It's woken when that shot is planned or removed, and is answered once none is due.
import tasks
import ./answers { answer }
import ./memory { if_it_fits }
import ./plans { Shelf }
import ./protocol { CallId, error_line, Question }
import ./puppets { Name }
import ./refusals { refuse }
import ./studio { Studio }

// A shot counts once for each call that's waiting for it.
const max_awaited_shots = 1_000

pub type SessionId = distinct Int

// A waiting call's place in line. Unlike the id that its client chose, it's never used twice.
pub type Ticket = distinct Int

pub type WaitingCall {
  ticket: Ticket,
  id: CallId,
  question: Question,
  sleeps_on: Name? = none,  // This is none while it's awake.
}

// ## One connection's session

// However its connection ends, this is dropped, and the client's view and calls go with it.
pub unique type Session { id: SessionId } cleanup Audience.leave(id)

pub fn Session.new() -> Session { Session { id: Audience.new_session_id() } }

pub fn Session.view(self, studio: Studio, shot: Name?) {
  claim if succeeds { last Audience.view(@id, shot) returned _ }

  if shot is some(name) { studio.check_shot(name) }
  Audience.view(@id, shot)
}

pub fn Session.ask(self, studio: Studio, id: CallId, question: Question) {
  claim if succeeds { last Audience.add_call(@id, id, question) returned _ }

  shots = question.shots()
  for shot in shots { studio.check_shot(shot) }
  if Audience.shot_count(@id) + shots.size > max_awaited_shots {
    refuse(:full, "a connection can wait for {max_awaited_shots} shots at a time")
  }

  Audience.add_call(@id, id, question)
}

// Returns false if no call with that id is waiting.
pub fn Session.cancel(self, id: CallId) -> Bool {
  ticket = Audience.oldest_with_id(@id, id) else return false
  Audience.remove_call(@id, ticket)
  true
}

pub fn Session.is_waiting(self) -> Bool { Audience.has_calls(@id) }

pub fn Session.may_have_reply(self) -> Bool { Audience.has_awake_calls(@id) }

// This is rung when one of the session's calls is woken.
pub fn Session.bell(self) -> tasks.Notify { bell_of(@id) }

const bells = tasks.Notify.new()

fn bell_of(session: SessionId) -> tasks.Notify { bells.derive(Int(session)) }

// Returns the reply to a call that has nothing more to wait for.
pub fn Session.next_reply(self, studio: Studio) -> Text? {
  call = try @take_ready_call(studio)
  plans = Shelf.of_shots(call.question.shots())
  if_it_fits(:replying, () => answer(plans, studio, call.id, call.question)) catch refusal {
    error_line(call.id, refusal)
  }
}

// A call that's awake too soon goes back to sleep, on whichever shot is furthest back in line.
fn Session.take_ready_call(self, studio: Studio) -> WaitingCall? {
  loop {
    call = try Audience.oldest_awake(@id)
    due = Shelf.due_among(studio, call.question.shots())
    if due.max_by(shot => shot.revision) is some(last) {
      Audience.sleep_on(@id, call.ticket, last.shot)
    } else {
      Audience.remove_call(@id, call.ticket)
      return call
    }
  }
}

// ## All the sessions, which are shared with the planner

pub shared port Audience = Sessions {
  new_session_id,
  leave,
  view,
  add_call,
  remove_call,
  sleep_on,
  has_calls,
  has_awake_calls,
  shot_count,
  oldest_awake,
  oldest_with_id,
  viewed,
  awaited,
  is_awaited,
  take_newly_awaited,
  wake,
  wake_all,
}

pub type Sessions {
  views: Map<SessionId, Name> = Map(),
  backlogs: Map<SessionId, Backlog> = Map(),  // A session has one only while a call is waiting.
  sleeping: Map<Name, Set<(SessionId, Ticket)>> = Map(),  // The calls that sleep on each shot.
  demand: Map<Name, Int> = Map(),  // How many times the calls name each shot.
  newly_awaited: Set<Name> = Set(),
  sessions_begun: Int = 0,
  tickets_issued: Int = 0,
}

// One session's waiting calls, which name `shot_count` shots between them.
type Backlog {
  calls: Map<Ticket, WaitingCall> = Map(),
  awake: Set<Ticket> = Set(),
  shot_count: Int = 0,
}

pub fn Sessions.new() -> Sessions { Sessions {} }

fn Sessions.new_session_id(edit self) -> SessionId {
  @sessions_begun += 1
  SessionId(@sessions_begun)
}

// This is a cleanup, so it may run twice.
fn Sessions.leave(edit self, session: SessionId) {
  @views.swap_remove(session)
  tickets = @backlogs.get(session)?.calls.keys() else return
  for ticket in tickets { @remove_call(session, ticket) }
}

fn Sessions.view(edit self, session: SessionId, shot: Name?) {
  if shot is some(name) { @views[session] = name } else { @views.swap_remove(session) }
}

fn Sessions.add_call(edit self, session: SessionId, id: CallId, question: Question) {
  for shot in question.shots() {
    edit count = @demand.get_or_insert(shot, 0)
    count += 1
    if count == 1 { @newly_awaited.add(shot) }
  }

  @tickets_issued += 1
  ticket = Ticket(@tickets_issued)
  edit backlog = @backlogs.get_or_insert(session, Backlog {})
  backlog.calls[ticket] = WaitingCall { ticket, id, question }
  backlog.awake.add(ticket)
  backlog.shot_count += question.shots().size
}

fn Sessions.remove_call(edit self, session: SessionId, ticket: Ticket) {
  edit backlog = @backlogs.get(session) else panic("the session has that call")
  call = backlog.calls.swap_remove(ticket) else panic("the session has that call")
  backlog.awake.swap_remove(ticket)
  backlog.shot_count -= call.question.shots().size
  if backlog.calls.is_empty() { @backlogs.swap_remove(session) }

  if call.sleeps_on is some(shot) {
    edit sleepers = @sleeping.get(shot) else panic("a sleeping call is listed under its shot")
    sleepers.swap_remove((session, ticket))
    if sleepers.is_empty() { @sleeping.swap_remove(shot) }
  }

  for shot in call.question.shots() {
    edit count = @demand.get(shot) else panic("every call's shots are counted")
    count -= 1
    if count > 0 { continue }
    @demand.swap_remove(shot)
    @newly_awaited.swap_remove(shot)
  }
}

// Has a call that's awake sleep until the shot is planned or removed.
fn Sessions.sleep_on(edit self, session: SessionId, ticket: Ticket, shot: Name) {
  @set_sleeps_on(session, ticket, shot)
  @sleeping.get_or_insert(shot, Set()).add((session, ticket))
}

fn Sessions.set_sleeps_on(edit self, session: SessionId, ticket: Ticket, shot: Name?) {
  edit backlog = @backlogs.get(session) else panic("the session has that call")
  edit call = backlog.calls.get(ticket) else panic("the session has that call")
  call.sleeps_on = shot
  if shot is none { backlog.awake.add(ticket) } else { backlog.awake.swap_remove(ticket) }
}

fn Sessions.has_calls(self, session: SessionId) -> Bool { @backlogs.has(session) }

fn Sessions.has_awake_calls(self, session: SessionId) -> Bool {
  @backlogs.get(session) is some(backlog) and not backlog.awake.is_empty()
}

fn Sessions.shot_count(self, session: SessionId) -> Int {
  @backlogs.get(session)?.shot_count else 0
}

fn Sessions.oldest_awake(self, session: SessionId) -> WaitingCall? {
  backlog = try @backlogs.get(session)
  backlog.calls.get(try backlog.awake.keys().min())
}

fn Sessions.oldest_with_id(self, session: SessionId, id: CallId) -> Ticket? {
  backlog = try @backlogs.get(session)
  backlog.calls.filter_map((ticket, call) => if call.id == id { some(ticket) } else { none }).min()
}

// ## What the planner asks, and tells them

fn Sessions.viewed(self) -> List<Name> { @views.values() }
fn Sessions.awaited(self) -> List<Name> { @demand.keys() }
fn Sessions.is_awaited(self, shot: Name) -> Bool { @demand.has(shot) }

fn Sessions.take_newly_awaited(edit self) -> List<Name> {
  replace(edit @newly_awaited, Set()).keys()
}

fn Sessions.wake(edit self, shot: Name) {
  for (session, ticket) in @sleeping.swap_remove(shot) else return {
    @set_sleeps_on(session, ticket, none)
    bell_of(session).wake_all()
  }
}

fn Sessions.wake_all(edit self) {
  for shot in @sleeping.keys() { @wake(shot) }
}
