// The background task, which plans the shots that have no chart, one at a time. A plan that has
// begun isn't interrupted for a more urgent one, since even the largest takes only a moment.
import cores
import tasks
import server/rules
import ./attention { Audience }
import ./charts { Chart, Scene }
import ./studio { database, Plan }

const retry_delay = 1s

// Plans on another thread, so that calls are answered meanwhile. Returns none if it's canceled.
pub fn plan_aside(scene: Scene) -> Chart? { cores.compute(() => scene.chart()) }

// Runs until it's canceled. Tests pass a `plan` that takes time.
pub fn run(plan: concurrent fn(Scene) -> Chart?) {
  while tasks.yield_now() {
    {
      if not plan_next(plan) { wait_for_edit() }
    } catch e {
      if tasks.is_canceled() { return }
      Log.line("can't keep a chart: {e}")
      _ = tasks.sleep(retry_delay)
    }
  }
}

// Returns false if there's nothing to plan, or the task is canceled.
fn plan_next(plan: concurrent fn(Scene) -> Chart?) -> Bool {
  studio = database.state()
  name = attention.next_shot(studio, Audience.interests()) else return false
  revision = studio.revision(name)

  // One shot's panic mustn't end the server, or it would end it again after each restart.
  outcome: Plan = {
    :ready(tasks.isolated(() => plan(studio.scene(name))) else return false)
  } catch tasks.StopReport(report) {
    Log.line("planning {name} was stopped: {report}")
    :failed
  }

  database.change(rules.no_caller(), (latest, _) => latest.keep_plan(name, revision, outcome))
  true
}

fn wait_for_edit() {
  news = database.watch(studio => not studio.is_all_planned())
  _ = news.key.wait_until(forever, () => news.is_due())
}
