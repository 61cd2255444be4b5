import ./sample_steps { Gaits, stepping, steps_of }

fn fox(has_shut: Bool = true) -> Puppet {
  Puppet {
    mouths: [
      Mouth { name: "shut", sounds: ["rest", "M"], closed: true, available: has_shut },
      Mouth { name: "wide", sounds: ["AA"], near: ["rest"] },
      Mouth { name: "round", sounds: ["OO"] },
    ],
  }
}

// "Ah-moo", at 25 frames a second. The M is too short to reach the middle of frame 4.
fn ah_moo(fixed: List<(Frame, Fixed)> = [], puppet: Puppet = fox(), steps: Steps = []) -> Chart {
  sounds: List<Sound> = [
    Sound { name: "AA", start_ms: 0, end_ms: 125 },
    Sound { name: "M", start_ms: 125, end_ms: 135, closed: true },
    Sound { name: "OO", start_ms: 135, end_ms: 240 },
  ]
  dialogue = Dialogue { fps: 25, frames: 8, sounds }
  Scene { puppet, dialogue, swap_ms: default_swap_ms, fixed: Map.of_pairs(fixed), steps }.chart()
}

fn Chart.mouths(self) -> Text { @frames.map(row => row.mouth).join(" ") }

test "the mouths follow the sounds, and close for even a short M" {
  chart = ah_moo()
  expect chart.mouths() == "wide wide wide shut round round shut shut"
  expect chart.frames[3] == Row { frame: 4, sound: "M", mouth: "shut", fixed: none }
  expect chart.swaps == 3 and chart.conflicts == [] and chart.unmatched == []
  expect chart.bring == ["wide", "shut", "round"]
}

test "the rest of a chart is planned around its fixed frames" {
  chart = ah_moo([(6, Fixed { mouth: "shut", by: :pinned })])
  expect chart.mouths() == "wide wide wide shut shut shut shut shut"
  expect chart.frames[5].fixed == :pinned and chart.bring == ["wide", "shut"]
}

test "a mouth needn't be brought once its frames are shot, but a pinned one has to be" {
  shot = Fixed { mouth: "wide", by: :shot }
  expect ah_moo([(1, shot), (2, shot), (3, shot)]).bring == ["shut", "round"]
  expect ah_moo([(1, shot), (2, shot), (3, Fixed { ..shot, by: :pinned })]).bring
    == ["wide", "shut", "round"]
}

test "a frame that's fixed open on an M is named as a conflict" {
  (by, cause) = each((Fixing.pinned, Cause.pinned), (Fixing.shot, Cause.shot))
  expect ah_moo([(4, Fixed { mouth: "wide", by })]).conflicts
    == [Conflict { frame: 4, sound: "M", start_ms: 125, mouth: "wide", cause }]
  expect ah_moo([(4, Fixed { mouth: "shut", by })]).conflicts == []
}

test "each sound that needs closed lips gets its own conflict on each open frame" {
  sounds: List<Sound> = [
    Sound { name: "M", start_ms: 0, end_ms: 160, closed: true },
    Sound { name: "T", start_ms: 160, end_ms: 170 },
    Sound { name: "P", start_ms: 170, end_ms: 180, closed: true },
  ]
  chart = Scene {
    puppet: fox(has_shut: false),
    dialogue: Dialogue { fps: 10, frames: 3, sounds },
    swap_ms: default_swap_ms,
    fixed: Map.of_pairs([(Frame(2), Fixed { mouth: "wide", by: :shot })]),
  }.chart()

  expect chart.conflicts == [
    Conflict { frame: 1, sound: "M", start_ms: 0, mouth: "wide", cause: :no_closed_mouth },
    Conflict { frame: 2, sound: "M", start_ms: 0, mouth: "wide", cause: :shot },
    Conflict { frame: 2, sound: "P", start_ms: 170, mouth: "wide", cause: :shot },
  ]
}

test "a broken mouth isn't chosen, but stays on its fixed frames" {
  chart = ah_moo([(8, Fixed { mouth: "shut", by: :shot })], fox(has_shut: false))
  expect chart.mouths() == "wide wide wide round round round round shut"
  expect chart.conflicts
    == [Conflict { frame: 4, sound: "M", start_ms: 125, mouth: "round", cause: :no_closed_mouth }]
  expect chart.unmatched == ["M"]
}

test "pins to a broken mouth are listed in frame order, but shot frames and other pins aren't" {
  pin = Fixed { mouth: "shut", by: :pinned }
  fixed: List<(Frame, Fixed)> = [
    (8, pin),
    (4, Fixed { ..pin, by: :shot }),
    (2, Fixed { ..pin, mouth: "wide" }),
    (1, pin),
  ]
  expect ah_moo(fixed, fox(has_shut: false)).unavailable
    == [UnavailableFrame { frame: 1, mouth: "shut" }, UnavailableFrame { frame: 8, mouth: "shut" }]
  expect ah_moo(fixed).unavailable == []
}

const twos: Steps = stepping([(1, 2)])

test "on twos, the lips close for a whole pose" {
  chart = ah_moo(steps: twos)
  expect chart.mouths() == "wide wide shut shut round round shut shut"
  expect chart.frames[2] == Row { frame: 3, pose: 2, sound: "M", mouth: "shut", fixed: none }
  expect chart.steps == twos and ah_moo().steps is none
}

test "a shot frame is the cause of its pose's conflicts, whether it's before or after a pin" {
  (pinned, shot) = each((Frame(3), Frame(4)), (Frame(4), Frame(3)))
  wide = Fixed { mouth: "wide", by: :pinned }
  chart = ah_moo([(pinned, wide), (shot, Fixed { ..wide, by: :shot })], steps: twos)
  expect chart.conflicts.map(conflict => "{conflict.frame} {conflict.cause.name}")
    == ["3 shot", "4 shot"]
}

test "the rest of a half-shot pose needs its mouth, even one that's broken" {
  chart = ah_moo([(4, Fixed { mouth: "shut", by: :shot })], fox(has_shut: false), twos)
  expect chart.frames[2].mouth == "shut" and chart.frames[2].fixed is none
  expect chart.conflicts == [] and chart.bring.has("shut")
  expect chart.unavailable == [UnavailableFrame { frame: 3, mouth: "shut" }]
}

type Phone = aa | oo | m | unknown
type Length = Int where 1 <= it <= 150
data Spoken { phone: Phone, gap: Bool, length: Length }
type Speech = List<Spoken> where it.size <= 12
type SmallFrame = Int where 1 <= it <= 30
type SmallSwapMs = Int where 1 <= it <= 8

fn dialogue_of(speech: Speech) -> Dialogue {
  var sounds = List<Sound>(), now = 0
  for spoken in speech {
    if spoken.gap { now += 60 }
    sounds.push(Sound {
      name: spoken.phone.name.upper_ascii(),
      start_ms: now,
      end_ms: now + spoken.length,
      closed: spoken.phone is :m,
    })

    now += spoken.length
  }

  Dialogue { fps: 25, frames: 64, sounds }
}

// Multiples of 20 ms are half a frame, so many sequences cost the same.
test "shooting any frames to the chart doesn't change it" (
  speech: Speech,
  pinned: List<SmallFrame>,
  shot: List<SmallFrame>,
  swap: SmallSwapMs,
  has_shut: Bool,
  gaits: Gaits,
  lead_frames: LeadFrames,
) {
  steps = steps_of(if each(false, true) { gaits } else { [] })
  lead = each(0, lead_frames)
  var fixed = Map<Frame, Fixed>()
  for frame in pinned.first_items(3) { fixed[frame] = Fixed { mouth: "round", by: :pinned } }
  scene = Scene {
    puppet: fox(has_shut),
    dialogue: dialogue_of(speech),
    swap_ms: 20 * swap,
    fixed,
    steps,
    lead,
  }

  before = scene.chart()

  for frame in shot {
    fixed[frame] = Fixed { mouth: before.frames[frame - 1].mouth, by: :shot }
  }

  expect Scene { ..scene, fixed }.chart().mouths() == before.mouths()
}

table Rate | fps: dialogue.Fps {
  slow     | 10
  video    | 23.976
  film     | 24
  pal      | 25
}

// The cut comes at the end of the frame in which the last sound starts.
test "how far a sound runs past the cut doesn't change the chart" (
  speech: Speech,
  rate: Rate,
  overrun: Length,
  has_shut: Bool,
  gaits: Gaits,
  lead_frames: LeadFrames,
) {
  steps = steps_of(if each(false, true) { gaits } else { [] })
  lead = each(0, lead_frames)
  var sounds = dialogue_of(speech).sounds
  last = sounds.pop() else return
  frames = last.start_ms * rate.fps.units / 1_000_000 + 1
  cut_ms = (frames * 1_000_000).ceil_div(rate.fps.units)
  results = [cut_ms, cut_ms + overrun, 20_000_000].map(end_ms => {
    dialogue = Dialogue { fps: rate.fps, frames, sounds: sounds + [Sound { ..last, end_ms }] }
    Scene {
      puppet: fox(has_shut),
      dialogue,
      swap_ms: default_swap_ms,
      fixed: Map(),
      steps,
      lead,
    }.chart()
  })

  expect results[1] == results[0] and results[2] == results[0]
}

// Plans a scene at 25 frames a second with the rows' sounds, but an M on the first `count` frames.
fn Scene.opening_on_m(self, rows: [Row], count: Int) -> Chart {
  sounds = rows.map(row => {
    name: Name = if row.frame <= count { "M" } else { row.sound }
    Sound { name, start_ms: 40 * (row.frame - 1), end_ms: 40 * row.frame, closed: name == "M" }
  })

  Scene { ..self, dialogue: Dialogue { ..@dialogue, sounds } }.chart()
}

// At 25 frames a second, a frame is 40 ms, so the animator could subtract it from every time.
test "a lead gives the chart that moving the sounds by hand would, but with the times as sent" (
  speech: Speech,
  lead: LeadFrames,
  pinned: SmallFrame,
  has_shut: Bool,
  gaits: Gaits,
) {
  sent = Scene {
    puppet: fox(has_shut),
    dialogue: dialogue_of(speech),
    swap_ms: default_swap_ms,
    fixed: Map.of_pairs([(Frame(pinned), Fixed { mouth: "round", by: :pinned })]),
    steps: steps_of(if each(false, true) { gaits } else { [] }),
  }

  var sounds = List<Sound>(), sent_starts = Map<Milliseconds, Milliseconds>()
  for sound in sent.dialogue.sounds {
    if sound.end_ms <= 40 * lead { continue }
    start_ms = max(sound.start_ms - 40 * lead, 0)
    sounds.push(Sound { ..sound, start_ms, end_ms: sound.end_ms - 40 * lead })
    sent_starts[start_ms] = sound.start_ms
  }

  moved = Scene { ..sent, dialogue: Dialogue { ..sent.dialogue, sounds } }.chart()

  // Each M that was moved out of the shot is put back on the first pose.
  early = sent.dialogue.sounds.filter(sound => sound.closed and sound.end_ms <= 40 * lead)
  opening = if early.is_empty() { 0 } else { sent.timing().pose(1).last }
  by_hand = sent.opening_on_m(moved.frames, opening)
  left_open = by_hand.conflicts.filter(conflict => conflict.start_ms == 0)
  var conflicts = early.flat_map(sound => {
    left_open.map(conflict => Conflict { ..conflict, start_ms: sound.start_ms })
  })

  for conflict in moved.conflicts {
    conflicts.push(Conflict {
      ..conflict,
      start_ms: sent_starts.get(conflict.start_ms) else panic("no sound starts there"),
      mouth: by_hand.frames[conflict.frame - 1].mouth,
    })
  }

  expect Scene { ..sent, lead }.chart()
    == Chart { ..by_hand, conflicts, lead_frames: if lead == 0 { none } else { lead } }
}
