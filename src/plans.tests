import ./dialogue { Dialogue }
import ./puppets { Mouth, Puppet }
import ./sample_steps { stepping }

fn add_shot(edit studio: Studio, name: Name) -> Due {
  studio.put_puppet("fox", Puppet { mouths: [Mouth { name: "a" }] })
  revision = studio.put_shot(name, "fox", 50, Dialogue { fps: 24, frames: 1, sounds: [] })
  Due { shot: name, revision }
}

test "a plan of a removed shot doesn't count for a new one with its name" {
  var studio = Studio.new(), plans = Plans {}
  plans.keep(add_shot(edit studio, "s1"), :failed)
  expect plans.first_due(studio, after: none) is none

  studio.remove_shot("s1")
  expect plans.due(studio, "s1") is none
  again = add_shot(edit studio, "s1")
  expect plans.due(studio, "s1") == again and plans.first_due(studio, after: none) == again
}

test "the plans of removed and edited shots are dropped, even if other shots have been added" {
  var studio = Studio.new(), plans = Plans {}
  for name in ["s1", "s2", "s3"] { plans.keep(add_shot(edit studio, name), :failed) }
  studio.remove_shot("s1")
  _ = studio.put_steps("s3", stepping([(1, 2)]))
  if each(false, true) { _ = add_shot(edit studio, "s4") }
  plans.drop_old_plans(studio)
  expect plans.kept.keys() == ["s2"]
}

test "every due shot is failed, even where names begin alike" {
  var studio = Studio.new(), plans = Plans {}
  for name in ["s", "s1", "s10", "s3"] { _ = add_shot(edit studio, name) }
  plans.keep(add_shot(edit studio, "s2"), :failed)
  expect plans.fail_due_shots(studio) == 4
  expect plans.first_due(studio, after: none) is none
}
