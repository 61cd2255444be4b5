// The planner's list of the shots that calls are waiting for, in order of revision. It's kept from
// one plan to the next. An edit sends its shot to the back, so edits only matter once it's used up.
import sorted { SortedMap }
import ./attention { Audience }
import ./plans { Due, Shelf }
import ./puppets { Name }
import ./studio { Revision, Studio }

// It has every awaited shot that's due, up to the revision `listed_up_to`. It may also have some
// that have since been planned, edited or given up on.
pub type Agenda { shots: SortedMap<Revision, Name> = SortedMap(), listed_up_to: Revision = 0 }

pub fn Agenda.new() -> Agenda { Agenda {} }

// Of the awaited shots that are due, returns the one that was edited longest ago.
pub fn Agenda.first(edit self, studio: Studio) -> Name? {
  @add(studio, Audience.take_newly_awaited())
  while @shots.first() is some(first)
      and not is_still_wanted(studio, Due { shot: first.value, revision: first.key }) {
    _ = @shots.pop_first()
  }

  if @shots.is_empty() and @listed_up_to < studio.last_revision {
    @listed_up_to = studio.last_revision
    @add(studio, Audience.awaited())
  }

  @shots.first()?.value
}

fn Agenda.add(edit self, studio: Studio, shots: [Name]) {
  for due in Shelf.due(studio, shots) {
    if due.revision <= @listed_up_to { _ = @shots.put(due.revision, due.shot) }
  }
}

fn is_still_wanted(studio: Studio, due: Due) -> Bool {
  Audience.is_awaited(due.shot) and Shelf.due(studio, [due.shot]) == [due]
}
