// The order in which due shots are planned.
import sorted { SortedMap }
import ./plans { Due, Shelf }
import ./puppets { Name }
import ./sessions { Audience }
import ./studio { Revision, Studio }

// `awaited` has every due shot that a call is waiting for, up to the revision `listed_up_to`. It
// may also have some that have since been planned, edited or given up on. It's kept from one plan
// to the next. An edit sends its shot to the back, so edits only matter once it's used up.
pub type Agenda { awaited: SortedMap<Revision, Name> = SortedMap(), listed_up_to: Revision = 0 }

pub fn Agenda.new() -> Agenda { Agenda {} }

// Viewed shots come first, then those that a call is waiting for, and then the rest by name. The
// first two groups go by revision, so a shot that's edited over and over can't shut out its equals.
pub fn Agenda.next_shot(edit self, studio: Studio, viewed: [Name]) -> Due? {
  // While a shot that someone is viewing has no chart, no background shot is chosen.
  claim any Shelf.due_among(given, shots) returned urgent {
    identical(given, studio)
      and shots == viewed
      and (urgent.is_empty() or (result is some(chosen) and urgent.has(chosen)))
  }

  Shelf.due_among(studio, viewed).min_by(due => due.revision)
    else @first_awaited(studio)
    else Shelf.first_due(studio, after: none)
}

// Of the awaited shots that are due, returns the one that was edited longest ago.
pub fn Agenda.first_awaited(edit self, studio: Studio) -> Due? {
  @add(studio, Audience.take_newly_awaited())
  while @first_listed() is some(due) and not is_still_wanted(studio, due) {
    _ = @awaited.pop_first()
  }

  if @awaited.is_empty() and @listed_up_to < studio.last_revision {
    @listed_up_to = studio.last_revision
    @add(studio, Audience.awaited())
  }

  @first_listed()
}

fn Agenda.first_listed(self) -> Due? {
  first = try @awaited.first()
  Due { shot: first.value, revision: first.key }
}

fn Agenda.add(edit self, studio: Studio, shots: [Name]) {
  for due in Shelf.due_among(studio, shots) {
    if due.revision <= @listed_up_to { _ = @awaited.put(due.revision, due.shot) }
  }
}

fn is_still_wanted(studio: Studio, due: Due) -> Bool {
  Audience.is_awaited(due.shot) and Shelf.due(studio, due.shot) == due
}
