// How a shot's steps group its frames into poses.
import json { Json }
import ./dialogue { Frame }

// A range of frames, which includes both ends.
pub data Span { first: Frame, last: Frame } where first <= last

pub type PoseLength = Int where 1 <= it <= 4

// From `frame` until the next step, the puppet is posed once for each `on` frames.
pub data Step { frame: Frame, on: PoseLength }

pub Step is Json

pub type Steps = List<Step> where are_rising(it), "must have strictly rising frames"

fn are_rising(steps: [Step]) -> Bool {
  every at in 1..steps.size { steps[at - 1].frame < steps[at].frame }
}

// Whether the step at `at` has begun by that frame, and the next one hasn't.
spec fn is_in_force(steps: [Step], at: Int, frame: Int) -> Bool {
  0 <= at < steps.size
    and steps[at].frame <= frame
    and (at + 1 == steps.size or frame < steps[at + 1].frame)
}

// Where no step is in force, every frame starts a pose.
pub spec fn starts_pose(steps: [Step], frame: Int) -> Bool {
  every at, step in steps {
    if is_in_force(steps, at, frame) { (frame - step.frame) % step.on == 0 }
  }
}

// Whether the span runs from the start of a pose up to the next one, or to the cut.
pub spec fn is_pose(steps: [Step], frames: Int, span: Span) -> Bool {
  starts_pose(steps, span.first)
    and (span.last == frames or starts_pose(steps, span.last + 1))
    and every frame in span.first + 1..span.last + 1 { not starts_pose(steps, frame) }
}

// How many poses have begun by that frame.
pub spec fn pose_number(steps: [Step], frame: Int) -> Int {
  if frame < 1 { return 0 }
  pose_number(steps, frame - 1) + if starts_pose(steps, frame) { 1 } else { 0 }
}

pub spec fn share_pose(steps: [Step], frame: Int, other: Int) -> Bool {
  pose_number(steps, frame) == pose_number(steps, other)
}

fn steps_begun(steps: Steps, frame: Frame) -> Size {
  claim result <= steps.size
  claim every at, step in steps { (at < result) == (step.frame <= frame) }

  steps.partition_point(step => step.frame <= frame)
}

// Drops the steps that are past the `last` frame, which changes no pose up to there.
pub fn steps_until(steps: Steps, last: Frame) -> Steps {
  claim every step: Step { result.has(step) == (steps.has(step) and step.frame <= last) }
  claim every frame in 1..last + 1 { pose_number(result, frame) == pose_number(steps, frame) }

  copy steps[..steps_begun(steps, last)]
}

// Returns the pose that has `frame`, in a shot of so many `frames`.
pub fn pose_of(steps: Steps, frames: Frame, frame: Frame) -> Span {
  require frame <= frames
  claim result.first <= frame <= result.last <= frames
  claim is_pose(steps, frames, result)
  claim every other in 1..frames + 1 {
    share_pose(steps, frame, other) == (result.first <= other <= result.last)
  }

  begun = steps_begun(steps, frame)
  if begun == 0 { return Span { first: frame, last: frame } }

  step = steps[begun - 1]
  first = frame - (frame - step.frame) % step.on
  var last = min(first + step.on - 1, frames)
  if steps.get(begun) is some(next) { last = min(last, next.frame - 1) }
  Span { first, last }
}

// Returns the number of each frame's pose, counted from 1.
pub fn pose_numbers(steps: Steps, frames: Frame) -> List<Size> {
  claim result.size == frames
  claim every index, number in result { number == pose_number(steps, index + 1) }

  var numbers = List<Size>(), begun: Size = 0
  for frame in 1..frames + 1 {
    invariant begun == pose_number(steps, frame - 1)

    if pose_of(steps, frames, frame).first == frame { begun += 1 }
    numbers.push(begun)
  }

  numbers
}
