// The latest plan of each shot. These are kept in memory and not in the store, so that charts can
// still be made when nothing can be saved. A plan only counts while its revision is the shot's.
import ./charts { Chart }
import ./puppets { Name }
import ./refusals { refuse }
import ./studio { Revision, Studio }

pub type Plan = ready(Frozen<Chart>) | failed

data Kept { revision: Revision, plan: Plan }

pub type Plans { kept: Map<Name, Kept> = Map(), tidied_at: Revision = 0 }

// This isn't a shared_state, whose changes panic when memory is full, even to record a failed plan.
pub shared port Shelf = Plans {
  keep,
  fail_due_shots,
  drop_removed_shots,
  drop_old_plans,
  due,
  next_shot,
  of_shots,
}

pub fn Plans.new() -> Plans { Plans {} }

fn Plans.keep(edit self, shot: Name, revision: Revision, take plan: Plan) {
  @kept[shot] = Kept { revision, plan }
}

// Returns how many there were.
fn Plans.fail_due_shots(edit self, studio: Studio) -> Int {
  var count = 0
  for row in studio.shots.all() {
    if @has_revision(row.key(), row.value().revision) { continue }
    @keep(row.key(), row.value().revision, :failed)
    count += 1
  }

  count
}

// Once every shot has a plan, the counts differ exactly when some shot has been removed.
fn Plans.drop_removed_shots(edit self, studio: Studio) {
  if @kept.size > studio.shots.size() { @drop_old_plans(studio) }
}

// Frees the plans of the shots that have been edited or removed, which means looking at them all.
fn Plans.drop_old_plans(edit self, studio: Studio) {
  if @tidied_at == studio.last_revision { return }
  @kept.retain((shot, kept) => studio.shots.get(shot)?.revision == kept.revision)
  @tidied_at = studio.last_revision
}

// Returns the plans that a reply about these shots is made from.
fn Plans.of_shots(self, shots: [Name]) -> Plans {
  claim every shot in shots { result.kept.get(shot) == @kept.get(shot) }

  var kept = Map<Name, Kept>()
  for shot in shots { kept[shot] = @kept.get(shot) else continue }
  Plans { kept }
}

fn Plans.has_revision(self, shot: Name, revision: Revision) -> Bool {
  @kept.get(shot)?.revision == revision
}

fn Plans.is_due(self, studio: Studio, name: Name) -> Bool {
  studio.shots.get(name) is some(shot) and not @has_revision(name, shot.revision)
}

// A shot that has no plan for its current revision.
pub data Due { shot: Name, revision: Revision }

fn Plans.due(self, studio: Studio, shots: [Name]) -> List<Due> {
  shots.filter_map(shot => {
    revision = (try studio.shots.get(shot)).revision
    if @has_revision(shot, revision) { none } else { Due { shot, revision } }
  })
}

// Viewed shots come first, then the first of those that a call is waiting for, and then the rest.
pub fn Plans.next_shot(self, studio: Studio, viewed: [Name], awaited: Name?) -> Name? {
  // While a shot that someone is viewing has no chart, no background shot is chosen.
  claim every shot in viewed {
    if @is_due(studio, shot) {
      result is some(chosen) and @is_due(studio, chosen) and viewed.has(chosen)
    }
  }

  // Going by revision means that a shot that's edited over and over can't shut out its equals.
  viewed.filter(shot => @is_due(studio, shot)).min_by(shot => studio.revision(shot))
    else awaited
    else @first_due(studio)
}

fn Plans.first_due(self, studio: Studio) -> Name? {
  for row in studio.shots.all() {
    if not @has_revision(row.key(), row.value().revision) { return row.key() }
  }

  none
}

// The chart that's kept for the shot as it is now.
pub spec fn Plans.current_chart(self, studio: Studio, shot: Name) -> Frozen<Chart>? {
  kept = try @kept.get(shot)
  :ready(chart) = kept.plan else return none
  if studio.shots.row(shot)?.revision == kept.revision { chart } else { none }
}

pub fn Plans.chart(self, shot: Name, revision: Revision) -> Frozen<Chart> {
  require @has_revision(shot, revision)

  kept = @kept.get(shot) else panic("that revision has a plan")
  match kept.plan {
    :ready(chart) => chart
    :failed => refuse(:internal_error, "{shot} couldn't be planned, and the server's log says why")
  }
}
