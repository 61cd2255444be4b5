// Why it doesn't matter how far a sound runs past the cut. Two scenes that differ only in that have
// the same cues, and so the same rows. They also have the same conflicts, in the same order.
part of charts

// How far a sound runs past the cut never changes the chart.
pub proof fn overrun_changes_no_chart(a: Scene, b: Scene) {
  require a.puppet == b.puppet, a.swap_ms == b.swap_ms, identical(a.fixed, b.fixed)
  require are_same_until_cut(a.timing(), b.timing())
  claim if a.chart() returns ours and b.chart() returns theirs { ours == theirs }

  overrun_changes_no_cue(a.timing(), b.timing())
  prove a.search(a.timing().cues()) == b.search(b.timing().cues())
  if a.chart() returns ours and b.chart() returns theirs {
    prove ours.frames == theirs.frames

    // Each has all of the other's conflicts, and both list them in order.
    prove every conflict in ours.conflicts { theirs.conflicts.has(conflict) } by {
      // The same reason holds in both directions.
      conflict_carries_over(a, b, conflict, theirs.frames, theirs.conflicts)
    }

    prove every conflict in theirs.conflicts { ours.conflicts.has(conflict) } by {
      conflict_carries_over(b, a, conflict, ours.frames, ours.conflicts)
    }

    listed_alike(ours.conflicts, theirs.conflicts)
  }
}

// Whether they're the same, apart from how far a sound runs past the cut.
pub spec fn are_same_until_cut(a: Timing, b: Timing) -> Bool {
  a.steps == b.steps
    and a.lead == b.lead
    and a.dialogue.fps == b.dialogue.fps
    and a.dialogue.frames == b.dialogue.frames
    and a.dialogue.sounds.size == b.dialogue.sounds.size
    and every at, sound in a.dialogue.sounds {
      twin = b.dialogue.sounds[at]
      sound.name == twin.name
        and sound.closed == twin.closed
        and sound.start_ms == twin.start_ms
        and (sound.end_ms == twin.end_ms or (a.reaches_cut(sound) and b.reaches_cut(twin)))
    }
}

// ## The cues

pub proof fn overrun_changes_no_cue(a: Timing, b: Timing) {
  require are_same_until_cut(a, b)
  claim every at in 0..a.dialogue.sounds.size { a.span(at) == b.span(at) }
  claim a.cues() == b.cues()

  prove every at in 0..a.dialogue.sounds.size { a.span(at) == b.span(at) }
  prove every index in 0..a.dialogue.frames { a.cues()[index].sound == b.cues()[index].sound } by {
    winners_agree(a, b, index + 1, a.cues()[index].sound, b.cues()[index].sound)
  }

  prove every index in 0..a.dialogue.frames { a.cues()[index].closed == b.cues()[index].closed }
}

proof fn winners_agree(a: Timing, b: Timing, frame: Int, in_a: Name, in_b: Name) {
  require are_same_until_cut(a, b), a.is_sound_of(frame, in_a), b.is_sound_of(frame, in_b)
  require every at in 0..a.dialogue.sounds.size { a.span(at) == b.span(at) }
  claim in_a == in_b

  prove every at in 0..a.dialogue.sounds.size {
    a.time_in_shot(a.dialogue.sounds[at]) == b.time_in_shot(b.dialogue.sounds[at])
  }
}

// ## The conflicts

proof fn conflict_carries_over(
  from: Scene,
  to: Scene,
  conflict: Conflict,
  frames: [Row],
  reported: [Conflict],
) {
  require from.puppet == to.puppet, identical(from.fixed, to.fixed)
  require are_same_until_cut(from.timing(), to.timing()), frames.size == to.dialogue.frames
  require from.is_real(conflict, frames)
  require every other in reported { to.is_real(other, frames) }
  require every at, sound in to.dialogue.sounds {
    if sound.closed { to.closes_or_reports(at, frames, reported) }
  }

  claim reported.has(conflict)

  overrun_changes_no_cue(from.timing(), to.timing())
  prove to.has_sound_for(conflict)
}

proof fn listed_alike(ours: [Conflict], theirs: [Conflict]) {
  require are_listed_once(ours), are_listed_once(theirs)
  require every conflict in ours { theirs.has(conflict) }
  require every conflict in theirs { ours.has(conflict) }
  claim ours == theirs

  if ours.size > 0 and theirs.size > 0 { listed_alike(ours[1..], theirs[1..]) }
}
