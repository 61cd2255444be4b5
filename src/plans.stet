// The latest plan of each shot, and so which shots are due to be planned. Plans are kept in memory
// and not in the store, so that charts can still be made when nothing can be saved.
import ./charts { Chart }
import ./puppets { Name }
import ./refusals { refuse }
import ./studio { Revision, Studio }

pub type Plan = ready(Frozen<Chart>) | failed

data Kept { revision: Revision, plan: Plan }

pub type Plans { kept: Map<Name, Kept> = Map(), tidied_at: Revision = 0 }

// This isn't a shared_state, whose changes panic when memory is full, even to record a failed plan.
pub shared port Shelf = Plans {
  due,
  due_among,
  first_due,
  keep,
  fail_due_shots,
  drop_old_plans,
  drop_old_plans_if_more_than_shots,
  of_shots,
}

pub fn Plans.new() -> Plans { Plans {} }

// ## What's due

// A shot that has no plan for its current revision.
pub data Due { shot: Name, revision: Revision }

// A plan only counts for the revision that it was made from.
fn Plans.has_plan(self, shot: Name, revision: Revision) -> Bool {
  @kept.get(shot)?.revision == revision
}

// Returns none if the shot has been planned or removed.
fn Plans.due(self, studio: Studio, shot: Name) -> Due? {
  revision = (try studio.shots.get(shot)).revision
  if @has_plan(shot, revision) { none } else { Due { shot, revision } }
}

fn Plans.due_among(self, studio: Studio, shots: [Name]) -> List<Due> {
  claim every shot in shots {
    if @due(studio, shot) is some(due) { result.has(due) }
  }

  claim every due in result { shots.has(due.shot) and @due(studio, due.shot) == due }

  shots.filter_map(shot => @due(studio, shot))
}

// Goes through all the shots by name. That's done for each background plan, so it doesn't look each
// one up again as `due` would.
fn Plans.first_due(self, studio: Studio, after: Name?) -> Due? {
  for row in studio.shots.all().after(after) {
    revision = row.value().revision
    if not @has_plan(row.key(), revision) { return Due { shot: row.key(), revision } }
  }

  none
}

// ## Keeping and dropping plans

fn Plans.keep(edit self, due: Due, take plan: Plan) {
  @kept[due.shot] = Kept { revision: due.revision, plan }
}

// Returns how many there were. It makes no list of them, since it's called when memory is full.
fn Plans.fail_due_shots(edit self, studio: Studio) -> Int {
  var count = 0, last: Name? = none
  while @first_due(studio, after: last) is some(due) {
    @keep(due, :failed)
    last = due.shot
    count += 1
  }

  count
}

// Frees the plans of the shots that have been edited or removed, which means looking at them all.
fn Plans.drop_old_plans(edit self, studio: Studio) {
  if @tidied_at == studio.last_revision { return }
  @kept.retain((shot, kept) => studio.shots.get(shot)?.revision == kept.revision)
  @tidied_at = studio.last_revision
}

// That's a quick way to notice a removal. Once every shot has a plan, the counts differ exactly
// when some shot has been removed.
fn Plans.drop_old_plans_if_more_than_shots(edit self, studio: Studio) {
  if @kept.size > studio.shots.size() { @drop_old_plans(studio) }
}

// ## Reading plans

// Returns the plans that a reply about these shots is made from.
fn Plans.of_shots(self, shots: [Name]) -> Plans {
  claim every shot in shots { result.kept.get(shot) == @kept.get(shot) }

  var kept = Map<Name, Kept>()
  for shot in shots { kept[shot] = @kept.get(shot) else continue }
  Plans { kept }
}

// The chart that's kept for the shot as it is now.
pub spec fn Plans.current_chart(self, studio: Studio, shot: Name) -> Frozen<Chart>? {
  kept = try @kept.get(shot)
  :ready(chart) = kept.plan else return none
  if studio.shots.row(shot)?.revision == kept.revision { chart } else { none }
}

pub fn Plans.chart(self, shot: Name, revision: Revision) -> Frozen<Chart> {
  require @has_plan(shot, revision)

  kept = @kept.get(shot) else panic("that revision has a plan")
  match kept.plan {
    :ready(chart) => chart
    :failed => refuse(:internal_error, "{shot} couldn't be planned, and the server's log says why")
  }
}
