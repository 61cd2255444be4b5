// The terms that the claims about timing are written in. None of this runs.
part of timing

// How many ticks a frame lasts. It's written apart from the code's, so that a slip can't change
// both.
const frame_ticks = 1_000_000

// ## What a pose hears

// Whether the sound, as it was sent, ends at or after the end of the last frame.
pub spec fn Timing.reaches_cut(self, sound: Sound) -> Bool {
  sound.end_ms * @dialogue.fps.units >= @dialogue.frames * frame_ticks
}

// The claims leave each sound where it was sent, and have a pose listen `lead` frames ahead. Past
// the cut, it hears the sound that reaches the cut. The code moves the sounds instead.
spec fn Timing.heard_until(self, sound: Sound) -> Int {
  if @reaches_cut(sound) {
    (@dialogue.frames + @lead) * frame_ticks
  } else {
    sound.end_ms * @dialogue.fps.units
  }
}

// Whether the middle of the pose falls within the sound.
spec fn Timing.is_heard_on(self, sound: Sound, pose: Span) -> Bool {
  length = (pose.last - pose.first + 1) * frame_ticks
  middle = (pose.last + @lead) * frame_ticks - length / 2
  sound.start_ms * @dialogue.fps.units <= middle < @heard_until(sound)
}

// Whether any part of the pose falls within the sound.
spec fn Timing.overlaps(self, sound: Sound, pose: Span) -> Bool {
  sound.start_ms * @dialogue.fps.units < (pose.last + @lead) * frame_ticks
    and (pose.first - 1 + @lead) * frame_ticks < @heard_until(sound)
}

// How much of the sound falls within the pose, in ticks. It's 0 or less if none does.
spec fn Timing.share(self, sound: Sound, pose: Span) -> Int {
  min(@heard_until(sound), (pose.last + @lead) * frame_ticks)
    - max(sound.start_ms * @dialogue.fps.units, (pose.first - 1 + @lead) * frame_ticks)
}

// How much of the sound the shot's poses hear between them, in ticks.
pub spec fn Timing.time_in_shot(self, sound: Sound) -> Int {
  max(@share(sound, Span { first: 1, last: @dialogue.frames }), 0)
}

// ## Which sound gets a frame

pub spec fn Timing.falls_on(self, at: Int, frame: Int) -> Bool {
  0 <= at < @dialogue.sounds.size and @span(at) is some(span) and span.first <= frame <= span.last
}

pub spec fn Timing.needs_closed_lips(self, frame: Int) -> Bool {
  any at in 0..@dialogue.sounds.size { @dialogue.sounds[at].closed and @falls_on(at, frame) }
}

// Whether a frame that the sounds at `at` and `other` both fall on may go to the one at `at`.
spec fn Timing.may_win(self, at: Int, other: Int) -> Bool {
  if @dialogue.sounds[at].closed != @dialogue.sounds[other].closed {
    return @dialogue.sounds[at].closed
  }

  margin = @time_in_shot(@dialogue.sounds[at]) - @time_in_shot(@dialogue.sounds[other])
  margin > 0 or (margin == 0 and at <= other)
}

// Whether `name` is that of a sound on the frame that no other there beats, or is silence if the
// frame has no sounds.
pub spec fn Timing.is_sound_of(self, frame: Int, name: Name) -> Bool {
  if any at in 0..@dialogue.sounds.size { @falls_on(at, frame) } {
    any at in 0..@dialogue.sounds.size {
      @falls_on(at, frame)
        and @dialogue.sounds[at].name == name
        and every other in 0..@dialogue.sounds.size {
          if @falls_on(other, frame) { @may_win(at, other) }
        }
    }
  } else {
    name == silence
  }
}

// Whether `owner` may have the frame, going by just the sounds before `end`.
spec fn Timing.may_own(self, owner: Sound?, frame: Int, end: Int) -> Bool {
  sound = owner else return every at in 0..end { not @falls_on(at, frame) }
  any at in 0..end {
    @falls_on(at, frame) and @dialogue.sounds[at] == sound and every other in 0..end {
      if @falls_on(other, frame) { @may_win(at, other) }
    }
  }
}
