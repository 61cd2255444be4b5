import ./dialogue { Sound }
import ./puppets { Mouth }
import ./refusals { Refusal }
import ./sample_steps { Gaits, stepping, steps_of }

fn puppet_with(mouths: [Name]) -> Puppet { Puppet { mouths: mouths.map(name => Mouth { name }) } }

fn silent(frames: Frame) -> Dialogue { Dialogue { fps: 24, frames, sounds: [] } }

// A fox with the mouths a and b, who is in a shot of ten frames.
fn small_studio() -> Studio {
  var studio = Studio {}
  studio.put_puppet("fox", puppet_with(["a", "b"]))
  _ = studio.put_shot("s1", "fox", 50, silent(10))
  studio
}

test "a shot needs a puppet" {
  var studio = small_studio()
  expect studio.put_shot("s2", "owl", 50, silent(10)) fails Refusal { code: :no_such_puppet, .. }
}

test "an edit revises just the shots that it affects, and a repeat revises none" {
  var studio = small_studio()
  studio.put_puppet("owl", puppet_with(["a"]))
  expect studio.put_shot("s2", "owl", 50, silent(10)) == 2
  expect studio.put_shot("s2", "owl", 50, silent(10)) == 2
  expect studio.put_shot("s2", "owl", 60, silent(10)) == 3

  for _ in 0..2 { studio.put_puppet("fox", puppet_with(["a", "b", "c"])) }
  expect studio.shot("s1").revision == 4 and studio.shot("s2").revision == 3
}

test "the quota of frames counts each shot once" {
  var studio = small_studio()
  for number in 1..=50 { _ = studio.put_shot("s{number}", "fox", 50, silent(20_000)) }
  _ = studio.put_shot("s1", "fox", 50, silent(19_999))
  _ = studio.put_shot("last", "fox", 50, silent(1))
  studio.remove_shot("s2")
  _ = studio.put_shot("s2", "fox", 50, silent(20_000))
  expect studio.put_shot("over", "fox", 50, silent(1)) fails Refusal { code: :full, .. }
}

test "there's a quota of puppets, and one of shots" {
  var studio = small_studio()
  for number in 2..=max_puppets { studio.put_puppet("p{number}", puppet_with(["a"])) }
  for number in 2..=max_shots { _ = studio.put_shot("s{number}", "fox", 50, silent(1)) }

  studio.put_puppet("p2", puppet_with(["b"]))
  _ = studio.put_shot("s2", "fox", 50, silent(2))
  expect studio.put_puppet("over", puppet_with(["a"])) fails Refusal { code: :full, .. }
  expect studio.put_shot("over", "fox", 50, silent(1)) fails Refusal { code: :full, .. }
}

// Frame 3 of s1 is pinned to a, and frame 5 was shot with b.
fn busy_studio() -> Studio {
  var studio = small_studio()
  _ = studio.fix_frames("s1", :pinned, [Placement { frame: 3, mouth: "a" }])
  _ = studio.fix_frames("s1", :shot, [Placement { frame: 5, mouth: "b" }])
  studio
}

// Returns the code that an edit of the busy studio is refused with, or "ok".
fn outcome(make_edit: fn(edit Studio) fails Refusal) -> Text {
  var studio = busy_studio()
  make_edit(edit studio) catch refusal { return refusal.code.name }
  "ok"
}

fn fixing(by: Fixing, frame: Frame, mouth: Name) -> Text {
  outcome(studio => _ = studio.fix_frames("s1", by, [Placement { frame, mouth }]))
}

test fixing {
  :pinned, 10, "b" => "ok"
  :pinned, 11, "b" => "no_such_frame"
  :shot, 1, "c"    => "no_such_mouth"
  :pinned, 3, "b"  => "frame_pinned"
  :shot, 3, "b"    => "frame_pinned"
  :shot, 3, "a"    => "ok"
  :pinned, 5, "a"  => "frame_shot"
  :shot, 5, "a"    => "frame_shot"
}

fn restepping(steps: List<(Frame, poses.PoseLength)>) -> Text {
  outcome(studio => _ = studio.put_steps("s1", stepping(steps)))
}

test restepping {
  [(1, 2), (10, 4)] => "ok"
  [(1, 4)]          => "ok"
  [(2, 4)]          => "frame_pinned"
  [(2, 4), (5, 4)]  => "ok"
  [(2, 4), (11, 1)] => "no_such_frame"
}

fn fixing_on_fours(by: Fixing, frame: Frame, mouth: Name) -> Text {
  outcome(studio => {
    _ = studio.put_steps("s1", stepping([(1, 4)]))
    _ = studio.fix_frames("s1", by, [Placement { frame, mouth }])
  })
}

test fixing_on_fours {
  :shot, 1, "a"   => "ok"
  :shot, 1, "b"   => "frame_pinned"
  :pinned, 4, "b" => "frame_pinned"
  :pinned, 8, "a" => "frame_shot"
  :pinned, 8, "b" => "ok"
  :shot, 9, "a"   => "ok"
}

test "steps revise a shot only if they change" {
  var studio = small_studio()
  expect studio.put_steps("s1", []) == 1
  for _ in 0..2 { expect studio.put_steps("s1", stepping([(1, 1)])) == 2 }
  for _ in 0..2 { expect studio.put_steps("s1", []) == 3 }
}

test "a shot keeps its steps when it's recast or retimed, including one on its new last frame" {
  var studio = small_studio()
  studio.put_puppet("owl", puppet_with(["a"]))
  _ = studio.put_steps("s1", stepping([(2, 2), (5, 3), (6, 1)]))
  _ = studio.put_shot("s1", "owl", 60, Dialogue { ..silent(5), fps: 12 })
  expect studio.scene("s1").steps == stepping([(2, 2), (5, 3)])
  _ = studio.put_shot("s1", "owl", 60, silent(1))
  expect studio.scene("s1").chart().steps is none
}

test "only a pin can be taken out" {
  expect outcome(studio => _ = studio.unpin("s1", [3, 4])) == "ok"
  expect outcome(studio => _ = studio.unpin("s1", [5])) == "frame_shot"
  expect outcome(studio => _ = studio.unpin("s1", [11])) == "no_such_frame"
}

test "repeating what's already so changes nothing, and pinning doesn't undo a shoot" {
  var studio = busy_studio()
  before = studio.scene("s1")
  both = [Placement { frame: 3, mouth: "a" }, Placement { frame: 5, mouth: "b" }]
  expect studio.fix_frames("s1", :pinned, both) == 3
  expect studio.fix_frames("s1", :shot, both[1..]) == 3
  expect studio.unpin("s1", [4]) == 3
  expect studio.scene("s1") == before
}

test "a puppet keeps the mouths of its fixed frames" {
  expect outcome(studio => studio.put_puppet("fox", puppet_with(["b"]))) == "frame_pinned"
  expect outcome(studio => studio.put_puppet("fox", puppet_with(["a", "c"]))) == "frame_shot"
  expect outcome(studio => studio.put_puppet("fox", puppet_with(["c", "b", "a"]))) == "ok"
}

test "a shot keeps its fixed frames, and so its puppet and its frame rate" {
  expect outcome(studio => _ = studio.put_shot("s1", "fox", 50, silent(5))) == "ok"
  expect outcome(studio => _ = studio.put_shot("s1", "fox", 50, silent(4))) == "frame_shot"

  slower = Dialogue { ..silent(10), fps: 12 }
  expect outcome(studio => _ = studio.put_shot("s1", "fox", 50, slower)) == "frame_pinned"
  recast = outcome(studio => {
    studio.put_puppet("owl", puppet_with(["a", "b"]))
    _ = studio.put_shot("s1", "owl", 50, silent(10))
  })

  expect recast == "frame_pinned"
}

test "a shot with fixed frames can't be removed, and nor can a puppet that's in a shot" {
  expect outcome(studio => studio.remove_shot("s1")) == "frame_pinned"
  expect outcome(studio => studio.remove_puppet("fox")) == "puppet_in_use"
  unpinned = outcome(studio => {
    _ = studio.unpin("s1", [3])
    studio.remove_shot("s1")
  })

  expect unpinned == "frame_shot"
}

test "shots whose names begin alike don't share frames" {
  var studio = busy_studio()
  _ = studio.put_shot("s", "fox", 50, silent(10))
  expect studio.scene("s").fixed.is_empty()
}

fn broken_rule(before: Studio, make_edit: fn(edit Studio) fails Refusal) -> Text? {
  var after = copy before, tx = saved_state.fake_tx("", Moment.epoch())
  make_edit(edit after)
  saved_state.run_rules(before, after, edit tx)
  "{try tx.broken_rule}"
}

fn keeps_rules(before: Studio, make_edit: fn(edit Studio) fails Refusal) -> Bool {
  broken_rule(before, make_edit) is none
}

test "the store's rules stop a bug from changing a fixed frame" {
  busy = busy_studio()
  expect keeps_rules(busy, studio => _ = studio.unpin("s1", [3]))
  expect not keeps_rules(busy, studio => {
    studio.fixed.remove(("s1", 5))
    _ = studio.revise("s1")
  })

  for (frame, fix) in [
    (Frame(5), Fixed { mouth: "a", by: :shot }),
    (Frame(5), Fixed { mouth: "b", by: :pinned }),
    (Frame(3), Fixed { mouth: "b", by: :pinned }),
  ] {
    expect not keeps_rules(busy, studio => {
      studio.fixed.put(("s1", frame), fix)
      _ = studio.revise("s1")
    })
  }
}

fn keeps_pins(make_edit: fn(edit Studio) fails Refusal) -> Bool {
  before = busy_studio()
  var after = copy before, tx = saved_state.fake_tx("", Moment.epoch())
  tx.skip_proof()  // The test breaks the rule on purpose.
  make_edit(edit after)
  after.guard_pins(before, edit tx)
  tx.broken_rule is none
}

test "a call other than unpin may shoot a pinned frame, but not free it" {
  shoot = [Placement { frame: 3, mouth: "a" }]
  expect keeps_pins(studio => _ = studio.fix_frames("s1", :shot, shoot))
  expect not keeps_pins(studio => _ = studio.unpin("s1", [3]))
}

// Whether an edit of the busy studio is stopped by the rule with these words in its name.
fn breaks(rule: Str, make_edit: fn(edit Studio)) -> Bool {
  broken = broken_rule(busy_studio(), studio => {
    _ = studio.revise("s1")
    make_edit(edit studio)
  })

  broken is some(name) and name.contains(rule)
}

test "the store's rules stop a bug from taking away what a fixed frame rests on" {
  recast = Shot { puppet: "owl", swap_ms: 50, revision: 4 }
  expect breaks("its shot and its puppet", studio => studio.shots.put("s1", recast))
  expect breaks("its shot and its puppet", studio => studio.shots.remove("s1"))

  expect breaks("its place", studio => studio.dialogues.put("s1", silent(4)))
  expect breaks("its place", studio => studio.dialogues.remove("s1"))
  slower = Dialogue { ..silent(10), fps: 23.976 }
  expect breaks("its frame rate", studio => studio.dialogues.put("s1", slower))

  expect breaks("the mouths", studio => studio.puppets.put("fox", puppet_with(["a", "c"])))
  expect breaks("the mouths", studio => studio.puppets.put("fox", puppet_with(["b"])))
  expect breaks("the mouths", studio => studio.puppets.remove("fox"))
}

test "the store's rules allow those edits where no fixed frame is in the way" {
  var busy = busy_studio()
  for name in ["fox", "owl"] { busy.put_puppet(name, puppet_with(["a", "b", "c"])) }
  _ = busy.put_shot("s", "owl", 50, silent(10))

  expect keeps_rules(busy, studio => _ = studio.put_shot("s1", "fox", 60, silent(5)))
  expect keeps_rules(busy, studio => studio.put_puppet("fox", puppet_with(["b", "a"])))
  expect keeps_rules(busy, studio => studio.put_puppet("owl", puppet_with(["z"])))
  expect keeps_rules(busy, studio => studio.remove_shot("s"))
  retake = Dialogue { ..silent(1), fps: 12 }
  expect keeps_rules(busy, studio => _ = studio.put_shot("s", "fox", 50, retake))
}

test "the store's rules stop a bug from editing a shot and leaving its old plan in force" {
  busy = busy_studio()
  expect not keeps_rules(busy, studio => studio.fixed.remove(("s1", 3)))
  expect not keeps_rules(busy, studio => studio.steps.put("s1", stepping([(1, 2)])))
  expect not keeps_rules(busy, studio => studio.dialogues.put("s1", silent(9)))
  expect not keeps_rules(busy, studio => studio.puppets.put("fox", puppet_with(["b", "a"])))
  expect not keeps_rules(busy, studio => {
    studio.shots.put("s1", Shot { puppet: "fox", swap_ms: 1, revision: 3 })
  })
}

test "the store's rules stop a bug from lowering the revision counter" {
  busy = busy_studio()
  lower = each(0..busy.last_revision)
  expect not keeps_rules(busy, studio => studio.last_revision = lower)
}

type Phone = a | b | c
type Phones = List<Phone> where it.size <= 12
type SmallFrame = Int where 1 <= it <= 20
type SmallFrames = List<SmallFrame> where it.size <= 20
type HalfFrames = Int where 1 <= it <= 9

// A swap that costs whole halves of a frame makes for many ties.
test "shooting to the chart, in any order, is accepted and changes none of its mouths" (
  phones: Phones,
  gaits: Gaits,
  pinned: SmallFrame,
  order: SmallFrames,
  swap: HalfFrames,
  lead: LeadFrames,
) {
  mouths = [
    Mouth { name: "a", sounds: ["a"], near: ["b"] },
    Mouth { name: "b", sounds: ["b"], near: ["rest"] },
    Mouth { name: "c", closed: true },
    Mouth { name: "lost", sounds: ["a"], available: false },
  ]
  sounds = List.filled_by(phones.size, at => Sound {
    name: phones[at].name,
    start_ms: 60 * at,
    end_ms: 60 * at + 50,
    closed: phones[at] is :c,
  })

  var studio = Studio {}
  studio.put_puppet("fox", Puppet { mouths })
  dialogue = Dialogue { fps: 25, frames: 28, sounds }
  _ = studio.put_shot("s1", "fox", 20 * swap, dialogue, each(0, lead))
  _ = studio.put_steps("s1", steps_of(gaits))
  _ = studio.fix_frames("s1", :pinned, [Placement { frame: pinned, mouth: "lost" }])
  planned = studio.scene("s1").chart().frames.map(row => row.mouth)
  for frame in order {
    _ = studio.fix_frames("s1", :shot, [Placement { frame, mouth: planned[frame - 1] }])
    expect studio.scene("s1").chart().frames.map(row => row.mouth) == planned
  }
}
