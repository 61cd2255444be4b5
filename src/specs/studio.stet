// The terms that the studio's claims and proved rules are written in. None of this runs.
part of studio

// ## What holds of every studio

// Whether every shot has a dialogue and a puppet, and every fixed frame is within a shot and has
// one of its puppet's mouths. That's what `scene` needs.
spec fn Studio.is_whole(self) -> Bool {
  (every name: Name {
    if @shots.row(name) is some(shot) {
      @dialogues.row(name) is not none and @puppets.row(shot.puppet) is not none
    }
  })
    and every name: Name, frame: Frame {
      if @fixed.row((name, frame)) is some(fix) { @has_place_for(name, frame, fix.mouth) }
    }
}

spec fn Studio.has_place_for(self, name: Name, frame: Frame, mouth: Name) -> Bool {
  @shots.row(name) is some(shot)
    and @puppets.row(shot.puppet) is some(puppet)
    and puppet.owns(mouth)
    and @dialogues.row(name) is some(dialogue)
    and frame <= dialogue.frames
}

spec fn Studio.has_steps_within_shots(self) -> Bool {
  every name: Name {
    if @steps.row(name) is some(steps) {
      @shots.row(name) is not none
        and @dialogues.row(name) is some(dialogue)
        and every step in steps { step.frame <= dialogue.frames }
    }
  }
}

// Whether no pose has two different mouths fixed in it, which `scene` needs too.
spec fn Studio.has_one_mouth_per_pose(self) -> Bool {
  every name: Name, frame: Frame, other: Frame {
    if @steps.row(name) is some(steps)
        and @fixed.row((name, frame)) is some(fix)
        and @fixed.row((name, other)) is some(other_fix)
        and share_pose(steps, frame, other) {
      fix.mouth == other_fix.mouth
    }
  }
}

// ## What an edit does to the fixed frames

// Whether each frame that was shot is as it was, and each that was pinned still has its mouth. With
// `may_unpin`, a pinned frame may have been freed instead.
spec fn Studio.has_kept_frames(self, before: Studio, may_unpin: Bool) -> Bool {
  every key: (Name, Frame) {
    if before.fixed.row(key) is some(was) {
      match @fixed.row(key) {
        some(fix) => fix.mouth == was.mouth and (was.by is :pinned or fix.by is :shot)
        none => may_unpin and was.by is :pinned
      }
    }
  }
}

spec fn Studio.has_placed(
  self,
  before: Studio,
  shot: Name,
  by: Fixing,
  placement: Placement,
) -> Bool {
  key = (shot, placement.frame)
  was_shot = before.fixed.row(key)?.by is some(:shot)
  @fixed.row(key) == Fixed { mouth: placement.mouth, by: if was_shot { :shot } else { by } }
}
