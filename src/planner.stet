// The background task, which plans the shots that have no chart, one at a time. A plan that has
// begun isn't interrupted for a more urgent one, since even the largest takes only a moment.
import cores
import tasks
import server/config
import ./agenda { Agenda }
import ./charts { Chart, Scene }
import ./plans { Plan, Shelf }
import ./puppets { Name }
import ./sessions { Audience }
import ./studio { database, Revision, Studio }

// Plans on another thread, so that calls are answered meanwhile. Returns none if it's canceled.
pub fn plan_aside(scene: Scene) -> Chart? { cores.compute(() => scene.chart()) }

// Runs until it's canceled. Tests pass a `plan` that takes time.
pub fn run(plan: concurrent fn(Scene) -> Chart?) {
  // Any step can be stopped for lack of memory, and in this task itself that would end the server.
  loop {
    tasks.isolated(() => keep_planning(plan)) catch tasks.StopReport(report) {
      Log.line("the planner was stopped: {report}")
    }

    if tasks.sleep(1s) is not :woke { return }
  }
}

fn keep_planning(plan: concurrent fn(Scene) -> Chart?) {
  // It holds no studio while it waits, since that would keep a removed puppet in memory.
  while plan_due_shots(plan) is some(seen) { wait_for_edit(seen) }
}

// Returns the revision at which no shot was due, or none if it's canceled.
fn plan_due_shots(plan: concurrent fn(Scene) -> Chart?) -> Revision? {
  var agenda = Agenda()
  while tasks.yield_now() {
    studio = database.state()
    Shelf.drop_old_plans_if_more_than_shots(studio)
    if not drop_old_plans_for_room(studio) {
      give_up_on_due_shots(studio)
      return studio.last_revision
    }

    // If no awaited shot is due, any call that's still asleep has missed the removal of its shot.
    if agenda.first_awaited(studio) is none { Audience.wake_all() }

    due = agenda.next_shot(studio, Audience.viewed()) else return studio.last_revision
    Shelf.keep(due, try plan_shot(studio, due.shot, plan))

    // It's due again if it was edited while it was being planned.
    if Shelf.due(database.state(), due.shot) is none { Audience.wake(due.shot) }
  }

  none
}

// Returns none if it's canceled.
fn plan_shot(studio: Studio, shot: Name, plan: concurrent fn(Scene) -> Chart?) -> Plan? {
  // A shot that panics or runs out of memory mustn't keep the others from being planned.
  chart = tasks.isolated(() => {
    some(Frozen.of(try plan(studio.scene(shot))))
  }) catch tasks.StopReport(report) {
    Log.line("planning {shot} was stopped: {report}")
    return :failed
  }

  if drop_old_plans_for_room(studio) { return :ready(try chart) }
  Log.line("there's no memory for the chart of {shot}")
  :failed
}

// Drops them only if there's no room for charts, and returns whether there is now. That room gives
// out a little before the store's does, so charts leave some for edits.
fn drop_old_plans_for_room(studio: Studio) -> Bool {
  if not config.has_memory_for_growth() { Shelf.drop_old_plans(studio) }
  config.has_memory_for_growth()
}

// They fail all at once, since there may not even be the memory to put them in order.
fn give_up_on_due_shots(studio: Studio) {
  count = Shelf.fail_due_shots(studio)
  if count > 0 {
    Log.line("there's no memory for charts, so {count} can't be planned")
  }

  Audience.wake_all()
}

fn wait_for_edit(seen: Revision) {
  news = database.watch(studio => studio.last_revision != seen) catch e {
    if not tasks.is_canceled() { panic("can't watch the store: {e}") }
    return
  }

  _ = news.key.wait_until(forever, () => news.is_due())
}
