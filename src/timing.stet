// The poses on which a shot's sounds fall, and so the sound that each frame has to show.
part specs/timing

import ./dialogue { Dialogue, Frame, LeadFrames, silence, Sound, ticks_in }
import ./poses { pose_of, share_pose, Span, Steps }
import ./puppets { Name }

// All that decides where the sounds fall.
pub data Timing { dialogue: read Dialogue, steps: read Steps, lead: LeadFrames }

pub fn Timing.pose(self, frame: Frame) -> Span {
  require frame <= @dialogue.frames

  pose_of(@steps, @dialogue.frames, frame)
}

// Returns the start and end, in ticks, of what the lead leaves of a sound. Both are 0 if it leaves
// nothing. A sound that reaches the cut is held to it.
fn Timing.moved(self, sound: Sound) -> (Size, Size) {
  start = sound.start_ms * @dialogue.fps.units
  end = sound.end_ms * @dialogue.fps.units
  cut = ticks_in(@dialogue.frames)
  shift = ticks_in(@lead)
  (max(start - shift, 0), if end >= cut { cut } else { max(end - shift, 0) })
}

// Returns the frames of the poses whose middles fall within one of the shot's sounds, once the lead
// has moved it. A sound that's too short to reach any gets the pose that has most of it, so a quick
// "p" is never lost. Nor is one that the lead moves out of the shot, which gets the first pose.
pub fn Timing.span(self, at: Size) -> Span? {
  require at < @dialogue.sounds.size

  // A sound is left out only if the lead leaves nothing of it, and it doesn't need closed lips.
  claim (result is none)
    == (@time_in_shot(@dialogue.sounds[at]) == 0 and not @dialogue.sounds[at].closed)
  claim if @lead == 0 { result is not none }

  // A sound that's still heard at the cut has the last frame, whatever the lead and the steps.
  claim if @reaches_cut(@dialogue.sounds[at]) {
    result is some(span) and span.last == @dialogue.frames
  }

  claim if result is some(span) {
    span.last <= @dialogue.frames and every frame in 1..@dialogue.frames + 1 {
      if @is_heard_on(@dialogue.sounds[at], @pose(frame)) { span.first <= frame <= span.last }
    }
  }

  claim if result is some(span) {
    if @time_in_shot(@dialogue.sounds[at]) == 0 {
      span == @pose(1)
    } else {
      every frame in span.first..span.last + 1 { @overlaps(@dialogue.sounds[at], @pose(frame)) }
    }
  }

  // It has all of a pose or none of it.
  claim if result is some(span) {
    every frame in span.first..span.last + 1 {
      every other in 1..@dialogue.frames + 1 {
        if share_pose(@steps, frame, other) { span.first <= other <= span.last }
      }
    }
  }

  // A sound that reaches a middle has no other poses. Of two that have as much, the later wins.
  claim if result is some(span) {
    sound = @dialogue.sounds[at]
    if any frame in 1..@dialogue.frames + 1 { @is_heard_on(sound, @pose(frame)) } {
      every frame in span.first..span.last + 1 { @is_heard_on(sound, @pose(frame)) }
    } else {
      span == @pose(span.first) and every frame in 1..@dialogue.frames + 1 {
        margin = @share(sound, span) - @share(sound, @pose(frame))
        margin > 0 or (margin == 0 and frame <= span.last)
      }
    }
  }

  (start, end) = @moved(@dialogue.sounds[at])
  if end == start {
    return if @dialogue.sounds[at].closed { @pose(1) } else { none }
  }

  first = @frames_posed_before(start) + 1
  last = @frames_posed_before(end)
  prove if first <= last { @is_heard_on(@dialogue.sounds[at], @pose(first)) }
  if first <= last { Span { first, last } } else { @pose_at((start + end) / 2) }
}

// A sound may end just at the cut, so that time gets the last pose.
fn Timing.pose_at(self, ticks: Size) -> Span {
  @pose(min(ticks / ticks_in(1) + 1, @dialogue.frames))
}

// Counts the frames of the poses whose middles come before that time.
fn Timing.frames_posed_before(self, ticks: Size) -> Size {
  pose = @pose_at(ticks)
  middle = ticks_in(pose.first - 1 + pose.last) / 2
  if middle < ticks { pose.last } else { pose.first - 1 }
}

// What the mouth has to do on one frame.
pub data Cue { sound: Name, closed: Bool }

// Returns a cue for each frame. Where short sounds share a frame, it goes to one that needs closed
// lips, then to the one with the most left in the shot, and then to the first.
pub fn Timing.cues(self) -> List<Cue> {
  claim result.size == @dialogue.frames
  claim every index in 0..@dialogue.frames { result[index].closed == @needs_closed_lips(index + 1) }

  claim every index in 0..@dialogue.frames { @is_sound_of(index + 1, result[index].sound) }

  var owners = List<Sound?>.filled(@dialogue.frames, none)
  for at, sound in @dialogue.sounds {
    invariant every index in 0..@dialogue.frames { @may_own(owners[index], index + 1, at) }

    span = @span(at) else continue
    for index in span.first - 1..span.last {
      if owners[index] is some(owner) and not @outranks(sound, owner) { continue }
      owners[index] = sound
    }
  }

  owners.map(owner => match owner {
    some(sound) => Cue { sound: sound.name, closed: sound.closed }
    none => Cue { sound: silence, closed: false }
  })
}

fn Timing.outranks(self, sound: Sound, other: Sound) -> Bool {
  if sound.closed != other.closed { return sound.closed }
  @ticks_left(sound) > @ticks_left(other)
}

// This is in ticks because a frame needn't last a whole number of milliseconds.
fn Timing.ticks_left(self, sound: Sound) -> Int {
  (start, end) = @moved(sound)
  end - start
}
