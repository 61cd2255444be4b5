// The background task, which plans the shots that have no chart, one at a time. A plan that has
// begun isn't interrupted for a more urgent one, since even the largest takes only a moment.
import cores
import shared_state
import tasks
import ./agenda { Agenda }
import ./attention { Audience }
import ./charts { Chart, Scene }
import ./plans { Plan, Shelf }
import ./puppets { Name }
import ./studio { database, Revision, Studio }

// Plans on another thread, so that calls are answered meanwhile. Returns none if it's canceled.
pub fn plan_aside(scene: Scene) -> Chart? { cores.compute(() => scene.chart()) }

// Runs until it's canceled. Tests pass a `plan` that takes time.
pub fn run(plan: concurrent fn(Scene) -> Chart?) {
  var agenda = Agenda()
  while tasks.yield_now() {
    studio = database.state()
    shared_state.change(Shelf, (kept, _) => kept.drop_removed_shots(studio))

    // If no awaited shot is due, any call that's still asleep has missed the removal of its shot.
    awaited = agenda.first(studio)
    if awaited is none { Audience.wake_all() }

    viewed = Audience.viewed()
    match shared_state.read(Shelf, kept => kept.next_shot(studio, viewed, awaited)) {
      some(shot) => plan_shot(studio, shot, plan)
      none => wait_for_edit(studio.last_revision)
    }
  }
}

fn plan_shot(studio: Studio, shot: Name, plan: concurrent fn(Scene) -> Chart?) {
  // One shot's panic mustn't end the server, or it would end it again after each restart.
  outcome: Plan = {
    :ready(Frozen.of(tasks.isolated(() => plan(studio.scene(shot))) else return))
  } catch tasks.StopReport(report) {
    Log.line("planning {shot} was stopped: {report}")
    :failed
  }

  shared_state.change(Shelf, (kept, _) => kept.keep(shot, studio.revision(shot), outcome))
  if plans.due(database.state(), [shot]).is_empty() { Audience.wake(shot) }
}

fn wait_for_edit(seen: Revision) {
  news = database.watch(studio => studio.last_revision != seen) catch e {
    if not tasks.is_canceled() { panic("can't watch the store: {e}") }
    return
  }

  _ = news.key.wait_until(forever, () => news.is_due())
}
