// Why frames have the same pose number just when no pose starts between them.
part of poses

proof fn numbers_rise(steps: [Step], from: Int, to: Int) {
  require 0 <= from <= to
  claim pose_number(steps, from) <= pose_number(steps, to)
  claim share_pose(steps, from, to)
    == every frame in from + 1..to + 1 { not starts_pose(steps, frame) }
  decreases to

  if from < to { numbers_rise(steps, from, to - 1) }
}

proof fn pose_has_one_number(steps: [Step], frames: Int, pose: Span) {
  require is_pose(steps, frames, pose)
  claim every other in 1..frames + 1 {
    share_pose(steps, pose.first, other) == (pose.first <= other <= pose.last)
  } by {
    numbers_rise(steps, min(pose.first, other), max(pose.first, other))
  }
}

proof fn numbered_alike(ours: [Step], theirs: [Step], last: Int) {
  require last >= 0
  require every frame in 1..last + 1 { starts_pose(ours, frame) == starts_pose(theirs, frame) }
  claim every frame in 0..last + 1 { pose_number(ours, frame) == pose_number(theirs, frame) }
  decreases last

  if last > 0 { numbered_alike(ours, theirs, last - 1) }
}
