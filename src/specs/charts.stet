// The terms that the claims about a chart are written in. None of this runs.
part of charts

// ## Poses and fixed frames

// Whether some frame of this one's pose is fixed in that way.
spec fn Scene.pose_has(self, frame: Int, by: Fixing) -> Bool {
  any other, fix in @fixed { share_pose(@steps, frame, other) and fix.by == by }
}

spec fn Scene.is_in_fixed_pose(self, frame: Int) -> Bool {
  any other, _ in @fixed { share_pose(@steps, frame, other) }
}

// Whether the row says how its own frame is fixed, and has the mouth of each fixed frame in its
// pose, or an available mouth if there are none.
spec fn Scene.permits(self, row: Row) -> Bool {
  row.fixed == @fixed.get(row.frame)?.by
    and (@is_in_fixed_pose(row.frame) or @puppet.is_available(row.mouth))
    and every frame, fix in @fixed {
      if share_pose(@steps, row.frame, frame) { row.mouth == fix.mouth }
    }
}

spec fn Scene.keeps_to_poses(self, frames: [Row]) -> Bool {
  every at in 1..frames.size {
    if share_pose(@steps, frames[at - 1].frame, frames[at].frame) {
      frames[at - 1].mouth == frames[at].mouth
    }
  }
}

// ## Closed lips and conflicts

// Whether the sound at `at` has frames, and each has closed lips or a conflict that names it.
spec fn Scene.closes_or_reports(self, at: Size, frames: [Row], conflicts: [Conflict]) -> Bool {
  sound = @dialogue.sounds[at]
  span = @timing().span(at) else return false
  every frame in span.first..span.last + 1 {
    @puppet.is_closed(frames[frame - 1].mouth)
      or any conflict in conflicts { conflict.is_for(sound, frame) }
  }
}

spec fn Conflict.is_for(self, sound: Sound, frame: Int) -> Bool {
  @frame == frame and @sound == sound.name and @start_ms == sound.start_ms
}

// Whether the sound that the conflict names is on its frame, and needs closed lips.
spec fn Scene.has_sound_for(self, conflict: Conflict) -> Bool {
  any at, sound in @dialogue.sounds {
    sound.closed
      and @timing().falls_on(at, conflict.frame)
      and conflict.is_for(sound, conflict.frame)
  }
}

// Whether the lips really are needed and open there, and the cause really prevents closing them.
spec fn Scene.is_real(self, conflict: Conflict, frames: [Row]) -> Bool {
  @has_sound_for(conflict)
    and conflict.frame <= frames.size
    and frames[conflict.frame - 1].mouth == conflict.mouth
    and not @puppet.is_closed(conflict.mouth)
    and match conflict.cause {
      :pinned => @pose_has(conflict.frame, :pinned) and not @pose_has(conflict.frame, :shot)
      :shot => @pose_has(conflict.frame, :shot)
      :no_closed_mouth => not @is_in_fixed_pose(conflict.frame) and not @has_closed_mouth()
    }
}

spec fn Scene.has_closed_mouth(self) -> Bool {
  any mouth in @puppet.mouths { mouth.closed and mouth.available }
}

// Whether they're in order of sound and then of frame, with no two for the same sound and frame.
spec fn are_listed_once(conflicts: [Conflict]) -> Bool {
  every later in 0..conflicts.size {
    every earlier in 0..later { conflicts[earlier].comes_before(conflicts[later]) }
  }
}

spec fn Conflict.comes_before(self, other: Conflict) -> Bool {
  @start_ms < other.start_ms or (@start_ms == other.start_ms and @frame < other.frame)
}

// ## The same for the search's sequence, before it's made into rows

spec fn Scene.mouth_on(self, frame: Int, sequence: [Size]) -> Mouth? {
  @puppet.mouths.get(try sequence.get(frame - 1))
}

spec fn Scene.reports_open_frames(self, at: Size, sequence: [Size], conflicts: [Conflict]) -> Bool {
  span = @timing().span(at) else return false
  every frame in span.first..span.last + 1 {
    @mouth_on(frame, sequence)?.closed == true
      or any conflict in conflicts { conflict.is_for(@dialogue.sounds[at], frame) }
  }
}

spec fn Scene.was_found(self, conflict: Conflict, sequence: [Size]) -> Bool {
  @has_sound_for(conflict)
    and (conflict.cause is :shot) == @pose_has(conflict.frame, :shot)
    and (conflict.cause is not :no_closed_mouth) == @is_in_fixed_pose(conflict.frame)
    and @mouth_on(conflict.frame, sequence) is some(mouth)
    and mouth.name == conflict.mouth
    and not mouth.closed
}

// ## Mouths to bring

spec fn is_still_needed(mouth: Name, frames: [Row]) -> Bool {
  any row in frames { row.mouth == mouth and row.fixed is not some(:shot) }
}

spec fn Scene.needs_warning(self, warning: UnavailableFrame, frames: [Row]) -> Bool {
  frames.get(warning.frame - 1) is some(row)
    and row.fixed is not some(:shot)
    and row.mouth == warning.mouth
    and not @puppet.is_available(warning.mouth)
}

spec fn are_in_frame_order(warnings: [UnavailableFrame]) -> Bool {
  every at in 1..warnings.size { warnings[at - 1].frame < warnings[at].frame }
}

// ## Costs and matches

// Whether the planner could have made `other`, which differs from `frames` only in its mouths.
spec fn Scene.could_replace(self, frames: [Row], other: [Row]) -> Bool {
  other.size == frames.size and @keeps_to_poses(other) and every at, row in other {
    must_close = not @is_in_fixed_pose(row.frame)
      and @timing().needs_closed_lips(row.frame)
      and @has_closed_mouth()
    row.frame == frames[at].frame
      and row.sound == frames[at].sound
      and @permits(row)
      and (@puppet.is_closed(row.mouth) or not must_close)
  }
}

// README.md's cost in milliseconds, multiplied by 3,000 × fps to make it a whole number. It's
// written apart from the search's costs, so that a slip in those can't change it too.
spec fn Scene.cost(self, frames: [Row]) -> Int {
  millisecond = 3 * @dialogue.fps.units
  frames.sum(row => @misfit(row)) + swaps_in(frames) * (@swap_ms * millisecond)
}

spec fn Scene.misfit(self, row: Row) -> Int {
  frame_length = 3_000 * 1_000  // A frame lasts 1,000 / fps milliseconds.
  if @puppet.shows(row.mouth, row.sound) { return 0 }
  if @puppet.passes_for(row.mouth, row.sound) { frame_length / 3 } else { frame_length }
}

spec fn swaps_in(frames: [Row]) -> Int {
  if frames.size < 2 { return 0 }
  last = frames.size - 1
  swaps_in(frames[..last]) + if frames[last].mouth == frames[last - 1].mouth { 0 } else { 1 }
}

spec fn has_match(mouths: [Mouth], sound: Name) -> Bool {
  any mouth in mouths {
    mouth.available and (mouth.sounds.has(sound) or mouth.near.has(sound))
  }
}
