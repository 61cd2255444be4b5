// Plans one shot's chart.
import json { Json }
import ./dialogue { Cue, Dialogue, Frame, Milliseconds }
import ./puppets { Name, Puppet }
import ./search { Choice, Search, Slot, wrong_frame_cost }

// Why the planner may not choose a frame's mouth.
pub type Fixing = pinned | shot

pub data Fixed { mouth: Name, by: Fixing }

// A swap is made only if it saves this much time with the wrong mouth.
pub type SwapMs = Int where 1 <= it <= 10_000

// At 24 frames a second, this opens the lips for a two-frame vowel, as in "mama", which takes two
// swaps. It doesn't for a flicker of one frame.
pub const default_swap_ms: SwapMs = 35

// All that a chart depends on.
pub data Scene { puppet: Puppet, dialogue: Dialogue, swap_ms: SwapMs, fixed: Map<Frame, Fixed> }
  where can_fix(puppet, dialogue.frames, fixed)

fn can_fix(puppet: Puppet, frames: Frame, fixed: Map<Frame, Fixed>) -> Bool {
  claim result == every frame, fix in fixed { frame <= frames and puppet.owns(fix.mouth) }

  positions = puppet.positions()
  fixed.all((frame, fix) => frame <= frames and positions.has(fix.mouth))
}

pub data Row { frame: Frame, sound: Name, mouth: Name, fixed: Fixing? }

pub type Cause = pinned | shot | no_closed_mouth

// A frame on which a sound needs closed lips, but which has the open `mouth`.
pub data Conflict { frame: Frame, sound: Name, start_ms: Milliseconds, mouth: Name, cause: Cause }

pub data Chart is Json {
  frames: List<Row>,
  swaps: Size,
  conflicts: List<Conflict>,
  bring: List<Name>,      // The mouths of the frames that are still to be shot, by first use.
  unmatched: List<Name>,  // The sounds that no available mouth shows or passes for.
}

pub fn Scene.chart(self) -> Chart {
  cues = @dialogue.cues()
  sequence = @search(cues).cheapest()
  frames = List.filled_by(cues.size, at => Row {
    frame: at + 1,
    sound: cues[at].sound,
    mouth: @puppet.mouths[sequence[at]].name,
    fixed: @fixed.get(at + 1)?.by,
  })

  Chart {
    swaps: count_swaps(sequence),
    conflicts: @conflicts(sequence),
    bring: mouths_to_bring(frames),
    unmatched: @unmatched_sounds(cues),
    frames,
  }
}

fn Scene.search(self, cues: [Cue]) -> Search {
  can_close = @puppet.can_close()
  positions = @puppet.positions()
  slots = List.filled_by(cues.size, at => Slot {
    sound: cues[at].sound,
    choice: choose(@fixed.get(at + 1), positions, cues[at].closed and can_close),
  })

  // An Fps's units, multiplied by milliseconds, are millionths of a frame.
  swap_cost = @swap_ms * @dialogue.fps.units * (wrong_frame_cost / 1_000_000)
  Search { mouths: @puppet.mouths, slots, swap_cost }
}

fn choose(fixed: Fixed?, positions: Map<Name, Size>, should_close: Bool) -> Choice {
  if fixed is some(fix) {
    return :only(positions.get(fix.mouth) else panic("the puppet owns every fixed mouth"))
  }

  if should_close { :any_closed } else { :any_available }
}

fn Scene.conflicts(self, sequence: [Size]) -> List<Conflict> {
  var conflicts = List<Conflict>()
  for at, sound in @dialogue.sounds {
    if not sound.closed { continue }
    span = @dialogue.span(at)
    for frame in span.first..span.last + 1 {
      mouth = @puppet.mouths[sequence[frame - 1]]
      if mouth.closed { continue }
      conflicts.push(Conflict {
        frame,
        sound: sound.name,
        start_ms: sound.start_ms,
        mouth: mouth.name,
        cause: cause_of(@fixed.get(frame)?.by),
      })
    }
  }

  conflicts
}

table cause_of(fixing: Fixing?) -> Cause {
  some(:pinned) => :pinned
  some(:shot)   => :shot
  none          => :no_closed_mouth
}

fn count_swaps(sequence: [Size]) -> Size {
  var swaps: Size = 0
  for at in 1..sequence.size {
    if sequence[at] != sequence[at - 1] { swaps += 1 }
  }

  swaps
}

fn mouths_to_bring(frames: [Row]) -> List<Name> {
  var mouths = Set<Name>()
  for row in frames {
    if row.fixed is not some(:shot) { mouths.add(row.mouth) }
  }

  mouths.keys()
}

fn Scene.unmatched_sounds(self, cues: [Cue]) -> List<Name> {
  var matched = Set<Name>()
  for mouth in @puppet.mouths {
    if not mouth.available { continue }
    matched.extend(mouth.sounds)
    matched.extend(mouth.near)
  }

  Set.of(cues.map(cue => cue.sound)).difference(matched).keys()
}
