// The rules that every change to the studio has to keep. An edit refuses its call before it would
// break one, so these only stop a bug. Each named rule is tested on every change, and also proved.
part of studio

pub Studio is saved_state.Stored {
  // This runs after every change, and nothing is saved if a rule is broken. Each `proved require`
  // has to be here, since in a helper it would be asked of any two studios, and not of each edit.
  fn rules(before: Studio, after: Studio, edit tx: Tx) {
    kept_shot_frames =
      tx.keeps_rule("a shot frame is never changed or removed", shot_frames_stay(before, after))
    proved require kept_shot_frames

    kept_pins = tx.keeps_rule(
      "a pinned frame keeps its mouth until it's unpinned",
      pinned_mouths_stay(before, after),
    )
    proved require kept_pins

    kept_shots = tx.keeps_rule(
      "a fixed frame keeps its shot and its puppet",
      shots_and_puppets_stay(before, after),
    )
    proved require kept_shots

    kept_times =
      tx.keeps_rule("a fixed frame keeps its place and its frame rate", times_stay(before, after))
    proved require kept_times

    kept_mouths = tx.keeps_rule(
      "a puppet keeps the mouths of its fixed frames",
      owned_mouths_stay(before, after),
    )
    proved require kept_mouths

    kept_revisions = tx.keeps_rule(
      "an edit to a shot or its puppet gives the shot a new revision",
      edits_are_revisions(before, after),
    )
    proved require kept_revisions

    kept_counter =
      tx.keeps_rule("the revision counter never goes back", counter_holds(before, after))
    proved require kept_counter

    // These are only proved, since testing them would look through every shot and fixed frame.
    if not tx.skips_proof {
      proved require if before.is_whole() { after.is_whole() }
      proved require if before.has_steps_within_shots() { after.has_steps_within_shots() }
      proved require if before.is_whole() and before.has_one_mouth_per_pose() {
        after.has_one_mouth_per_pose()
      }
    }
  }
}

// `rules` can't tell which call made a change, so `saving.save` adds this rule to all but `unpin`.
pub fn Studio.guard_pins(self, before: Studio, edit tx: Tx) {
  holds = @fixed.all_changes(before.fixed, (_, _, new_fix) => new_fix is not none)
  kept = tx.keeps_rule("only an unpin call takes out a pin", holds)
  proved require kept
}

// ## Fixed frames

fn shot_frames_stay(before: Studio, after: Studio) -> Bool {
  after.fixed.all_old_rows(before.fixed, fix => fix.by is :pinned)
}

fn pinned_mouths_stay(before: Studio, after: Studio) -> Bool {
  after.fixed.all_changes(before.fixed, (_, old_fix, new_fix) => {
    old_fix is none or new_fix is none or old_fix?.mouth == new_fix?.mouth
  })
}

// ## What a fixed frame rests on
// Its row only means something along with its shot, dialogue and puppet.

fn shots_and_puppets_stay(before: Studio, after: Studio) -> Bool {
  after.shots.all_changes(before.shots, (shot, old_shot, new_shot) => {
    old_shot is none or old_shot?.puppet == new_shot?.puppet or not after.has_fixed_frames(shot)
  })
}

fn times_stay(before: Studio, after: Studio) -> Bool {
  after.dialogues.all_changes(before.dialogues, (shot, old_dialogue, new_dialogue) => {
    not before.shots.has(shot) or after.all_fixed(shot, (frame, _) => {
      new_dialogue is some(dialogue)
        and dialogue.fps == old_dialogue?.fps
        and frame <= dialogue.frames
    })
  })
}

fn owned_mouths_stay(before: Studio, after: Studio) -> Bool {
  after.puppets.all_changes(before.puppets, (puppet, old_puppet, new_puppet) => {
    after.can_spare(puppet, lost_mouths(old_puppet, new_puppet))
  })
}

fn Studio.has_fixed_frames(self, shot: Name) -> Bool {
  claim result == any frame: Frame { @fixed.row((shot, frame)) is not none }

  not @fixed_frames(shot).is_empty()
}

fn Studio.all_fixed(self, shot: Name, passes: pure fn(Frame, Fixed) -> Bool) -> Bool {
  claim result == every frame: Frame {
    if @fixed.row((shot, frame)) is some(fix) { passes(frame, fix) }
  }

  @fixed_frames(shot).all((frame, fix) => passes(frame, fix))
}

// Whether none of the puppet's fixed frames has one of these mouths.
fn Studio.can_spare(self, puppet: Name, mouths: Set<Name>) -> Bool {
  claim result == every shot: Name, frame: Frame {
    if @shots.row(shot)?.puppet == puppet and @fixed.row((shot, frame)) is some(fix) {
      not mouths.has(fix.mouth)
    }
  }

  mouths.is_empty()
    or @shots_of(puppet).all(shot => @all_fixed(shot, (_, fix) => not mouths.has(fix.mouth)))
}

fn lost_mouths(before: Puppet?, after: Puppet?) -> Set<Name> {
  claim every mouth: Name {
    result.has(mouth)
      == (before is some(was) and was.owns(mouth) and not (after is some(now) and now.owns(mouth)))
  }

  mouth_names(before).difference(mouth_names(after))
}

fn mouth_names(puppet: Puppet?) -> Set<Name> {
  owner = puppet else return Set()
  Set.of(owner.mouths.map(mouth => mouth.name))
}

// ## Revisions

fn edits_are_revisions(before: Studio, after: Studio) -> Bool {
  after.shots.all_changes(before.shots, (shot, _, _) => after.is_revised(before, shot))
    and after.dialogues.all_changes(
      before.dialogues,
      (shot, _, _) => after.is_revised(before, shot),
    )
    and after.fixed.all_changes(before.fixed, (key, _, _) => after.is_revised(before, key.0))
    and after.steps.all_changes(before.steps, (shot, _, _) => after.is_revised(before, shot))
    and after.puppets.all_changes(before.puppets, (puppet, _, _) => {
      after.shots_of(puppet).all(shot => after.is_revised(before, shot))
    })
}

fn Studio.is_revised(self, before: Studio, name: Name) -> Bool {
  shot = @shots.get(name) else return @last_revision > before.last_revision
  before.last_revision < shot.revision <= @last_revision
}

// If a revision were used twice, an old chart could pass for a new one.
fn counter_holds(before: Studio, after: Studio) -> Bool {
  after.last_revision >= before.last_revision
}
