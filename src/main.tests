// Starts the real server for the tests in scenarios/, on a simulated network, disk and clock.
import tasks
import server/scenarios

pub fn with_server(scenario: fn()) {
  scenarios.run(main, settings: ["--listen", "127.0.0.1:8090"], scenario)
}

// Planning takes no time in a scenario, so this server makes each plan take ten seconds.
pub fn with_slow_server(scenario: fn()) {
  scenarios.run(
    () => {
      serve(plan_slowly) catch _ { return 1 }
      0
    },
    settings: ["--listen", "127.0.0.1:8090"],
    scenario,
  )
}

// The slow server panics when it plans a shot of this length.
pub const unlucky_frames = 13

fn plan_slowly(scene: Scene) -> Chart? {
  if tasks.sleep(10s) is not :woke { return none }
  if scene.dialogue.frames == unlucky_frames { panic("this shot is unlucky") }
  scene.chart()
}
