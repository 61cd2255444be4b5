// What each client is looking at and waiting for, and so which shot is planned next.
import ./plans { Plans }
import ./puppets { Name }
import ./studio { Studio }

pub data Interest { viewed: Name? = none, awaited: List<Name> = [] }

pub shared port Audience = Seats { take_seat, set_interest, leave, interests }

pub type Seats { taken: Map<Int, Interest> = Map(), last_number: Int = 0 }

pub fn Seats.new() -> Seats { Seats {} }

// However its connection ends, the Seat is dropped, and the client's interest ends with it.
pub unique type Seat { pub readonly number: Int } cleanup Audience.leave(number)

pub fn Seats.take_seat(edit self) -> Seat {
  @last_number += 1
  Seat { number: @last_number }
}

pub fn Seats.set_interest(edit self, number: Int, take interest: Interest) {
  @taken[number] = interest
}

pub fn Seats.leave(edit self, number: Int) { @taken.swap_remove(number) }

pub fn Seats.interests(self) -> List<Interest> { @taken.values() }

// Viewed shots come first, then those that a call is waiting for, and then the rest.
pub fn next_shot(plans: Plans, studio: Studio, interests: [Interest]) -> Name? {
  // While a shot that someone is viewing has no chart, no background shot is chosen.
  claim every interest in interests {
    if interest.viewed is some(viewed) and plans.is_due(studio, viewed) {
      result is some(chosen)
        and plans.is_due(studio, chosen)
        and interests.any(other => other.viewed == chosen)
    }
  }

  longest_due(plans, studio, interests.filter_map(interest => interest.viewed))
    else longest_due(plans, studio, interests.flat_map(interest => interest.awaited))
    else plans.first_due(studio)
}

// Going by revision means that a shot that's edited over and over can't shut out its equals.
fn longest_due(plans: Plans, studio: Studio, shots: [Name]) -> Name? {
  shots.filter(shot => plans.is_due(studio, shot)).min_by(shot => studio.revision(shot))
}
