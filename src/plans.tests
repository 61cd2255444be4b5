import ./dialogue { Dialogue }
import ./puppets { Mouth, Puppet }
import ./sample_steps { stepping }

fn add_shot(edit studio: Studio, name: Name) -> Revision {
  studio.put_puppet("fox", Puppet { mouths: [Mouth { name: "a" }] })
  studio.put_shot(name, "fox", 50, Dialogue { fps: 24, frames: 1, sounds: [] })
}

test "a plan of a removed shot doesn't count for a new one with its name" {
  var studio = Studio.new(), plans = Plans {}
  plans.keep("s1", add_shot(edit studio, "s1"), :failed)
  expect plans.first_due(studio) is none

  studio.remove_shot("s1")
  expect not plans.is_due(studio, "s1")
  _ = add_shot(edit studio, "s1")
  expect plans.is_due(studio, "s1") and plans.first_due(studio) == "s1"
}

test "the plans of removed and edited shots are dropped, even if other shots have been added" {
  var studio = Studio.new(), plans = Plans {}
  for name in ["s1", "s2", "s3"] { plans.keep(name, add_shot(edit studio, name), :failed) }
  studio.remove_shot("s1")
  _ = studio.put_steps("s3", stepping([(1, 2)]))
  if each(false, true) { _ = add_shot(edit studio, "s4") }
  plans.drop_old_plans(studio)
  expect plans.kept.keys() == ["s2"]
}
