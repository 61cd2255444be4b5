// Why two scenes that are the same until the cut have the same conflicts, in the same order.
part of charts

proof fn conflict_carries_over(
  from: Scene,
  to: Scene,
  conflict: Conflict,
  frames: [Row],
  reported: [Conflict],
) {
  require from.puppet == to.puppet, from.steps == to.steps, from.lead == to.lead
  require identical(from.fixed, to.fixed)
  require from.dialogue.is_same_until_cut(to.dialogue), frames.size == to.dialogue.frames
  require from.is_real(conflict, frames)
  require every other in reported { to.is_real(other, frames) }
  require every at, sound in to.dialogue.sounds {
    if sound.closed { to.closes_or_reports(at, frames, reported) }
  }

  claim reported.has(conflict)

  dialogue.overrun_changes_no_cue(from.dialogue, to.dialogue, from.steps, from.lead)
  prove to.has_sound_for(conflict)
}

proof fn listed_alike(ours: [Conflict], theirs: [Conflict]) {
  require are_listed_once(ours), are_listed_once(theirs)
  require every conflict in ours { theirs.has(conflict) }
  require every conflict in theirs { ours.has(conflict) }
  claim ours == theirs

  if ours.size > 0 and theirs.size > 0 { listed_alike(ours[1..], theirs[1..]) }
}
