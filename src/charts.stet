// Plans one shot's chart.
part specs/charts, proofs/charts, proofs/overrun

import json { Json }
import ./dialogue { Dialogue, Frame, LeadFrames, max_frames, Milliseconds, Sound }
import ./poses { pose_number, pose_numbers, pose_of, share_pose, Steps }
import ./puppets { Mouth, Name, Puppet }
import ./search { Choice, Search, Slot, wrong_frame_cost }
import ./timing { Cue, Timing }

// ## What goes in

// Why the planner may not choose a frame's mouth.
pub type Fixing = pinned | shot

pub data Fixed { mouth: Name, by: Fixing }

// A swap is made only if it saves this much time with the wrong mouth.
pub type SwapMs = Int where 1 <= it <= 10_000

// At 24 frames a second, this opens the lips for a two-frame vowel, as in "mama", which takes two
// swaps. It doesn't for a flicker of one frame.
pub const default_swap_ms: SwapMs = 35

// All that a chart depends on.
pub data Scene {
  puppet: Puppet,
  dialogue: Dialogue,
  swap_ms: SwapMs,
  fixed: Map<Frame, Fixed>,
  steps: Steps = [],
  lead: LeadFrames = 0,
} where can_fix(puppet, dialogue.frames, fixed), find_clash(steps, fixed) is none

fn Scene.timing(self) -> Timing {
  // The chart's claims call this too, so they wouldn't notice a slip here.
  claim result.dialogue == @dialogue and result.steps == @steps and result.lead == @lead

  Timing { dialogue: @dialogue, steps: @steps, lead: @lead }
}

fn can_fix(puppet: Puppet, frames: Frame, fixed: Map<Frame, Fixed>) -> Bool {
  claim result == every frame, fix in fixed { frame <= frames and puppet.owns(fix.mouth) }

  positions = puppet.positions()
  fixed.all((frame, fix) => frame <= frames and positions.has(fix.mouth))
}

// Returns a fixed frame whose pose has another with a different mouth.
pub fn find_clash(steps: Steps, fixed: Map<Frame, Fixed>) -> (Frame, Fixed)? {
  claim (result is none) == every frame, fix in fixed {
    every other, other_fix in fixed {
      if share_pose(steps, frame, other) { fix.mouth == other_fix.mouth }
    }
  }

  for frame, fix in fixed {
    if not suits_pose(steps, fixed, frame, fix.mouth) { return (frame, fix) }
  }

  none
}

fn suits_pose(steps: Steps, fixed: Map<Frame, Fixed>, frame: Frame, mouth: Name) -> Bool {
  claim result == every other, fix in fixed {
    if share_pose(steps, frame, other) { fix.mouth == mouth }
  }

  // The cut makes no difference here, since no frame after it is fixed.
  pose = pose_of(steps, max_frames, frame)
  for other in pose.first..pose.last + 1 {
    invariant every done, fix in fixed {
      if pose.first <= done < other { fix.mouth == mouth }
    }

    if fixed.get(other) is some(fix) and fix.mouth != mouth { return false }
  }

  true
}

// ## What comes out

// There's no `pose` in a shot that has no steps.
pub data Row { frame: Frame, pose: Size? = none, sound: Name, mouth: Name, fixed: Fixing? }

pub type Cause = pinned | shot | no_closed_mouth

// A frame on which a sound needs closed lips, but which has the open `mouth`.
pub data Conflict { frame: Frame, sound: Name, start_ms: Milliseconds, mouth: Name, cause: Cause }

// A frame that's still to be shot, with a mouth that isn't available.
pub data UnavailableFrame { frame: Frame, mouth: Name }

pub data Chart is Json {
  frames: List<Row>,
  swaps: Size,
  conflicts: List<Conflict>,
  bring: List<Name>,      // The mouths of the frames that are still to be shot, by first use.
  unmatched: List<Name>,  // The sounds that no available mouth shows or passes for.
  unavailable: List<UnavailableFrame>,
  steps: Steps?,             // This is none rather than empty.
  lead_frames: LeadFrames?,  // This is none rather than 0.
}

// ## Choosing the mouths

pub fn Scene.chart(self) -> Chart {
  // Every frame gets exactly one mouth that the puppet owns.
  claim result.frames.size == @dialogue.frames
  claim every at, row in result.frames { row.frame == at + 1 and @puppet.owns(row.mouth) }

  // The mouth never changes within a pose.
  claim @keeps_to_poses(result.frames)

  // A shot's steps are repeated, and its poses numbered, unless it has no steps.
  claim if @steps.is_empty() {
    result.steps is none and every row in result.frames { row.pose is none }
  } else {
    result.steps == @steps and every row in result.frames {
      row.pose is some(number) and number == pose_number(@steps, row.frame)
    }
  }

  // Its lead is repeated, unless that's 0.
  claim if @lead == 0 { result.lead_frames is none } else { result.lead_frames == @lead }

  // Each row names the sound that has its pose.
  claim every row in result.frames { @timing().is_sound_of(row.frame, row.sound) }

  // Shot and pinned frames never change, and give their mouths to their poses. Other poses never
  // get a mouth that's unavailable.
  claim every row in result.frames { @permits(row) }

  // A sound that needs closed lips gets them, or the chart names the conflict that prevents it.
  claim every at, sound in @dialogue.sounds {
    if sound.closed { @closes_or_reports(at, result.frames, result.conflicts) }
  }

  // No conflict is made up, or reported twice.
  claim every conflict in result.conflicts { @is_real(conflict, result.frames) }
  claim are_listed_once(result.conflicts)

  // No other choice of mouths is cheaper, at this shot's own fps and swap_ms.
  claim every other: List<Row> {
    if @could_replace(result.frames, other) { @cost(result.frames) <= @cost(other) }
  }

  // The list has every mouth that's needed on the set, and no others.
  claim every mouth: Name {
    result.bring.has(mouth) == is_still_needed(mouth, result.frames)
  }

  claim result.bring.all_distinct(mouth => mouth)

  // It lists each unshot frame that has an unavailable mouth, in order, and no others.
  claim every warning: UnavailableFrame {
    result.unavailable.has(warning) == @needs_warning(warning, result.frames)
  }

  claim are_in_frame_order(result.unavailable)

  // Nobody is sent for a lost mouth without a warning, or warned of one that's there.
  claim every mouth in result.bring {
    @puppet.is_available(mouth) or any warning in result.unavailable { warning.mouth == mouth }
  }

  claim every warning in result.unavailable {
    result.bring.has(warning.mouth) and not @puppet.is_available(warning.mouth)
  }

  // It counts its own swaps, and lists the sounds on its rows that no available mouth suits.
  claim result.swaps == swaps_in(result.frames)
  claim every sound: Name {
    result.unmatched.has(sound)
      == (not has_match(@puppet.mouths, sound) and any row in result.frames { row.sound == sound })
  }

  cues = @timing().cues()
  problem = @search(cues)
  proof poses_have_one_choice(self, problem)
  sequence = problem.cheapest()
  has_steps = not @steps.is_empty()
  numbers = pose_numbers(@steps, @dialogue.frames)
  frames = List.filled_by(cues.size, at => Row {
    frame: at + 1,
    pose: if has_steps { numbers[at] } else { none },
    sound: cues[at].sound,
    mouth: @puppet.mouths[sequence[at]].name,
    fixed: @fixed.get(at + 1)?.by,
  })

  prove @is_priced_by(problem, frames)
  prove @spells(frames, sequence)
  proof solution_keeps_rules(self, problem, frames, sequence)
  prove every other: List<Row> {
    if @could_replace(frames, other) { @cost(frames) <= @cost(other) }
  } by {
    costs_no_more(self, problem, frames, sequence, other)
  }

  unavailable = @unavailable_frames(frames)
  proof warnings_match_rows(self, frames, unavailable)

  Chart {
    swaps: count_swaps(frames),
    conflicts: @conflicts(sequence),
    bring: mouths_to_bring(frames),
    unmatched: @unmatched_sounds(cues),
    unavailable,
    steps: if has_steps { @steps } else { none },
    lead_frames: if @lead > 0 { @lead } else { none },
    frames,
  }
}

fn Scene.search(self, cues: [Cue]) -> Search {
  proved require cues.size == @dialogue.frames
  proved require every at, cue in cues { cue.closed == @timing().needs_closed_lips(at + 1) }

  claim result.slots.size == cues.size and @allows_same_charts_as(result)

  can_close = @puppet.can_close()
  positions = @puppet.positions()
  slots = List.filled_by(cues.size, at => Slot {
    sound: cues[at].sound,
    choice: choose(@fix_of_pose(at + 1), positions, cues[at].closed and can_close),
    continues_pose: @timing().pose(at + 1).first != at + 1,
  })

  // An Fps's units, multiplied by milliseconds, are millionths of a frame.
  swap_cost = @swap_ms * @dialogue.fps.units * (wrong_frame_cost / 1_000_000)
  Search { mouths: @puppet.mouths, slots, swap_cost }
}

// Returns what settles the mouth of the frame's pose: a shot frame of it, or else a pinned one.
fn Scene.fix_of_pose(self, frame: Frame) -> Fixed? {
  require frame <= @dialogue.frames
  claim (result is not none) == @is_in_fixed_pose(frame)
  claim (result?.by is some(:shot)) == @pose_has(frame, :shot)
  claim if result is some(found) {
    any other, fix in @fixed { share_pose(@steps, frame, other) and fix == found }
  }

  pose = @timing().pose(frame)
  prove every other, _ in @fixed {
    share_pose(@steps, frame, other) == (pose.first <= other <= pose.last)
  }

  var pin: Fixed? = none
  for other in pose.first..pose.last + 1 {
    invariant every done, found in @fixed {
      if pose.first <= done < other { found.by is :pinned and pin is not none }
    }

    fix = @fixed.get(other) else continue
    if fix.by is :shot { return fix }
    pin = fix
  }

  pin
}

fn choose(fixed: Fixed?, positions: Map<Name, Size>, should_close: Bool) -> Choice {
  if fixed is some(fix) {
    return :only(positions.get(fix.mouth) else panic("the puppet owns every fixed mouth"))
  }

  if should_close { :any_closed } else { :any_available }
}

// ## What the chart reports

fn Scene.conflicts(self, sequence: [Size]) -> List<Conflict> {
  claim every at, sound in @dialogue.sounds {
    if sound.closed { @reports_open_frames(at, sequence, result) }
  }

  claim every conflict in result { @was_found(conflict, sequence) }
  claim are_listed_once(result)

  var conflicts = List<Conflict>()
  for at, sound in @dialogue.sounds {
    // They stay in order, since each sound starts later than those that are already listed.
    invariant are_listed_once(conflicts)
    invariant every conflict in conflicts {
      at > 0 and conflict.start_ms <= @dialogue.sounds[at - 1].start_ms
    }

    if sound.closed { conflicts.append(@conflicts_of(at, sequence)) }
  }

  conflicts
}

fn Scene.conflicts_of(self, at: Size, sequence: [Size]) -> List<Conflict> {
  require at < @dialogue.sounds.size and @dialogue.sounds[at].closed
  claim @reports_open_frames(at, sequence, result)
  claim every conflict in result { @was_found(conflict, sequence) }
  claim every conflict in result { conflict.start_ms == @dialogue.sounds[at].start_ms }
  claim are_listed_once(result)

  sound = @dialogue.sounds[at]
  span = @timing().span(at) else panic("closed lips are never left out")
  var conflicts = List<Conflict>()
  for frame in span.first..span.last + 1 {
    mouth = @puppet.mouths[sequence[frame - 1]]
    if mouth.closed { continue }
    conflicts.push(Conflict {
      frame,
      sound: sound.name,
      start_ms: sound.start_ms,
      mouth: mouth.name,
      cause: cause_of(@fix_of_pose(frame)?.by),
    })
  }

  conflicts
}

table cause_of(fixing: Fixing?) -> Cause {
  some(:pinned) => :pinned
  some(:shot)   => :shot
  none          => :no_closed_mouth
}

fn count_swaps(frames: [Row]) -> Size {
  claim result == swaps_in(frames)

  var swaps: Size = 0
  for at, row in frames {
    if at > 0 and row.mouth != frames[at - 1].mouth { swaps += 1 }
  }

  swaps
}

fn mouths_to_bring(frames: [Row]) -> List<Name> {
  claim every mouth: Name { result.has(mouth) == is_still_needed(mouth, frames) }
  claim result.all_distinct(mouth => mouth)

  var mouths = Set<Name>()
  for row in frames {
    if row.fixed is not some(:shot) { mouths.add(row.mouth) }
  }

  mouths.keys()
}

fn Scene.unavailable_frames(self, frames: [Row]) -> List<UnavailableFrame> {
  claim every warning: UnavailableFrame { result.has(warning) == @needs_warning(warning, frames) }
  claim are_in_frame_order(result)

  available = @puppet.available_names()
  var warnings = List<UnavailableFrame>()
  for at, row in frames {
    if row.fixed is not some(:shot) and not available.has(row.mouth) {
      warnings.push(UnavailableFrame { frame: at + 1, mouth: row.mouth })
    }
  }

  warnings
}

fn Scene.unmatched_sounds(self, cues: [Cue]) -> List<Name> {
  claim every sound: Name {
    result.has(sound)
      == (not has_match(@puppet.mouths, sound) and any cue in cues { cue.sound == sound })
  }

  var matched = Set<Name>()
  for at, mouth in @puppet.mouths {
    invariant every sound: Name { matched.has(sound) == has_match(@puppet.mouths[..at], sound) }

    if not mouth.available { continue }
    matched.extend(mouth.sounds)
    matched.extend(mouth.near)
  }

  Set.of(cues.map(cue => cue.sound)).difference(matched).keys()
}
