// What each client is looking at and waiting for. A waiting call sleeps until just one of its shots
// is planned, so that the other plans cost it nothing.
import tasks
import ./puppets { Name }

pub shared port Audience = Seats {
  take_seat,
  view,
  leave,
  take_ticket,
  give_back,
  sleep_on,
  next_awake,
  wake,
  wake_all,
  viewed,
  awaited,
  is_awaited,
  take_newly_awaited,
}

// The call is awake unless it's sleeping on a shot.
data Call { seat: Int, shots: List<Name>, sleeps_on: Name? = none }

pub type Seats {
  views: Map<Int, Name> = Map(),          // By seat.
  calls: Map<Int, Call> = Map(),          // By ticket.
  awake: Map<Int, Set<Int>> = Map(),      // Each seat's tickets that are awake.
  sleeping: Map<Name, Set<Int>> = Map(),  // The tickets that are sleeping on each shot.
  demand: Map<Name, Int> = Map(),         // How many times the calls name each shot.
  newly_awaited: Set<Name> = Set(),
  last_number: Int = 0,
}

pub fn Seats.new() -> Seats { Seats {} }

// However its connection ends, these are dropped, and the client's interest ends with them.
pub unique type Seat { pub readonly number: Int } cleanup Audience.leave(number)
pub unique type Ticket { pub readonly number: Int } cleanup Audience.give_back(number)

const bells = tasks.Notify.new()

// This is rung when one of the seat's calls may have nothing more to wait for.
pub fn bell(seat: Int) -> tasks.Notify { bells.derive(seat) }

// ## For the connections

pub fn Seats.take_seat(edit self) -> Seat {
  @last_number += 1
  Seat { number: @last_number }
}

pub fn Seats.view(edit self, seat: Int, shot: Name?) {
  if shot is some(name) { @views[seat] = name } else { @views.swap_remove(seat) }
}

pub fn Seats.leave(edit self, seat: Int) { @views.swap_remove(seat) }

// Adds a call, which is awake at first.
pub fn Seats.take_ticket(edit self, seat: Int, take shots: List<Name>) -> Ticket {
  for shot in shots {
    edit count = @demand.get_or_insert(shot, 0)
    count += 1
    if count == 1 { @newly_awaited.add(shot) }
  }

  @last_number += 1
  @calls[@last_number] = Call { seat, shots }
  @awake.get_or_insert(seat, Set()).add(@last_number)
  Ticket { number: @last_number }
}

pub fn Seats.give_back(edit self, ticket: Int) {
  call = @calls.swap_remove(ticket) else return  // A cleanup may run twice.
  match call.sleeps_on {
    some(shot) => strike_off(edit @sleeping, shot, ticket)
    none => strike_off(edit @awake, call.seat, ticket)
  }

  for shot in call.shots {
    edit count = @demand.get(shot) else panic("every call's shots are counted")
    count -= 1
    if count > 0 { continue }
    @demand.swap_remove(shot)
    @newly_awaited.swap_remove(shot)
  }
}

// Returns the ticket of the seat's oldest call that's awake.
pub fn Seats.next_awake(self, seat: Int) -> Int? { (try @awake.get(seat)).keys().min() }

// Has a call that's awake sleep until the shot is planned or removed.
pub fn Seats.sleep_on(edit self, ticket: Int, shot: Name) {
  edit call = @calls.get(ticket) else panic("every ticket has a call")
  call.sleeps_on = shot
  strike_off(edit @awake, call.seat, ticket)
  @sleeping.get_or_insert(shot, Set()).add(ticket)
}

fn strike_off<K: Key>(edit lists: Map<K, Set<Int>>, key: K, ticket: Int) {
  edit tickets = lists.get(key) else panic("every call is listed as awake or sleeping")
  tickets.swap_remove(ticket)
  if tickets.is_empty() { lists.swap_remove(key) }
}

// ## For the planner

pub fn Seats.wake(edit self, shot: Name) {
  for ticket in @sleeping.swap_remove(shot) else return {
    edit call = @calls.get(ticket) else panic("every ticket has a call")
    call.sleeps_on = none
    @awake.get_or_insert(call.seat, Set()).add(ticket)
    bell(call.seat).wake_all()
  }
}

pub fn Seats.wake_all(edit self) {
  for shot in @sleeping.keys() { @wake(shot) }
}

pub fn Seats.viewed(self) -> List<Name> { @views.values() }
pub fn Seats.awaited(self) -> List<Name> { @demand.keys() }
pub fn Seats.is_awaited(self, shot: Name) -> Bool { @demand.has(shot) }

pub fn Seats.take_newly_awaited(edit self) -> List<Name> {
  replace(edit @newly_awaited, Set()).keys()
}
