import ./puppets { Mouth }
import ./refusals { Refusal }

fn puppet_with(mouths: [Name]) -> Puppet { Puppet { mouths: mouths.map(name => Mouth { name }) } }

fn silent(frames: dialogue.Frame) -> Dialogue { Dialogue { fps: 24, frames, sounds: [] } }

// A fox with the mouths a and b, who is in a shot of ten frames.
fn small_studio() -> Studio {
  var studio = Studio {}
  studio.put_puppet("fox", puppet_with(["a", "b"]))
  _ = studio.put_shot("s1", "fox", 50, silent(10))
  studio
}

test "a shot needs a puppet" {
  var studio = small_studio()
  expect studio.put_shot("s2", "owl", 50, silent(10)) fails Refusal { code: :no_such_puppet, .. }
}

test "an edit revises just the shots that it affects, and a repeat revises none" {
  var studio = small_studio()
  studio.put_puppet("owl", puppet_with(["a"]))
  expect studio.put_shot("s2", "owl", 50, silent(10)) == 2
  expect studio.put_shot("s2", "owl", 50, silent(10)) == 2
  expect studio.put_shot("s2", "owl", 60, silent(10)) == 3

  for _ in 0..2 { studio.put_puppet("fox", puppet_with(["a", "b", "c"])) }
  expect studio.shot("s1").revision == 4 and studio.shot("s2").revision == 3
}

test "the quota of frames counts each shot once" {
  var studio = small_studio()
  for number in 1..=50 { _ = studio.put_shot("s{number}", "fox", 50, silent(20_000)) }
  _ = studio.put_shot("s1", "fox", 50, silent(19_999))
  _ = studio.put_shot("last", "fox", 50, silent(1))
  expect studio.put_shot("over", "fox", 50, silent(1)) fails Refusal { code: :full, .. }
}

test "there's a quota of puppets, and one of shots" {
  var studio = small_studio()
  for number in 2..=max_puppets { studio.put_puppet("p{number}", puppet_with(["a"])) }
  for number in 2..=max_shots { _ = studio.put_shot("s{number}", "fox", 50, silent(1)) }

  studio.put_puppet("p2", puppet_with(["b"]))
  _ = studio.put_shot("s2", "fox", 50, silent(2))
  expect studio.put_puppet("over", puppet_with(["a"])) fails Refusal { code: :full, .. }
  expect studio.put_shot("over", "fox", 50, silent(1)) fails Refusal { code: :full, .. }
}
