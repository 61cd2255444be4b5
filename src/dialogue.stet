// A shot's timed sounds, and the poses on which they fall.
import json { Json }
import ./poses { pose_of, share_pose, Steps }
import ./puppets { Name }

pub const max_frames = 20_000  // Nearly 14 minutes, at 24 frames a second.
pub const max_sounds = 20_000

// Frames are numbered from 1, as on an exposure sheet.
pub type Frame = Int where 1 <= it <= max_frames

// Times count from the start of the shot's first frame.
pub type Milliseconds = Int where 0 <= it <= max_frames * 1_000

pub type Thousandths = Decimal(3)
pub type Fps = Thousandths where 1 <= it <= 240

// How many frames each mouth comes before its sound.
pub type LeadFrames = Int where 0 <= it <= 12

// A time in milliseconds, multiplied by an Fps's units, is in millionths of a frame.
const ticks_per_frame = 1_000_000

// The sound of a frame on which nobody speaks.
pub const silence: Name = "rest"

pub data Sound {
  name: Name,
  start_ms: Milliseconds,
  end_ms: Milliseconds,
  closed: Bool = false,  // Whether it needs closed lips.
} where start_ms < end_ms, "must end after it starts"

pub data Dialogue { fps: Fps, frames: Frame, sounds: List<Sound> }
  where sounds.size <= max_sounds, "must have at most 20000 sounds",
    are_in_order(sounds), "must have its sounds in order, with no overlaps",
    sounds.all(sound => sound.start_ms * fps.units < frames * ticks_per_frame),
    "can't have a sound that starts after its last frame"

pub Dialogue is Json

fn are_in_order(sounds: [Sound]) -> Bool {
  every at in 1..sounds.size { sounds[at - 1].end_ms <= sounds[at].start_ms }
}

// A range of frames, which includes both ends.
pub data Span { first: Frame, last: Frame } where first <= last

// Whether the sound, as it was sent, ends at or after the end of the last frame.
pub spec fn Dialogue.reaches_cut(self, sound: Sound) -> Bool {
  sound.end_ms * @fps.units >= @frames * ticks_per_frame
}

// The claims leave each sound where it was sent, and have a pose listen `lead` frames ahead. Past
// the cut, it hears the sound that reaches the cut. The code moves the sounds instead.
spec fn Dialogue.heard_until(self, lead: LeadFrames, sound: Sound) -> Int {
  if @reaches_cut(sound) { (@frames + lead) * ticks_per_frame } else { sound.end_ms * @fps.units }
}

// Whether the middle of the pose falls within the sound.
pub spec fn Dialogue.is_heard_on(self, lead: LeadFrames, sound: Sound, pose: Span) -> Bool {
  length = (pose.last - pose.first + 1) * ticks_per_frame
  middle = (pose.last + lead) * ticks_per_frame - length / 2
  sound.start_ms * @fps.units <= middle < @heard_until(lead, sound)
}

// Whether any part of the pose falls within the sound.
pub spec fn Dialogue.overlaps(self, lead: LeadFrames, sound: Sound, pose: Span) -> Bool {
  sound.start_ms * @fps.units < (pose.last + lead) * ticks_per_frame
    and (pose.first - 1 + lead) * ticks_per_frame < @heard_until(lead, sound)
}

// How much of the sound falls within the pose, in ticks. It's 0 or less if none does.
pub spec fn Dialogue.share(self, lead: LeadFrames, sound: Sound, pose: Span) -> Int {
  min(@heard_until(lead, sound), (pose.last + lead) * ticks_per_frame)
    - max(sound.start_ms * @fps.units, (pose.first - 1 + lead) * ticks_per_frame)
}

pub fn Dialogue.pose(self, steps: Steps, frame: Frame) -> Span {
  require frame <= @frames

  pose_of(steps, @frames, frame)
}

// Returns the start and end, in ticks, of what the lead leaves of a sound. Both are 0 if it leaves
// nothing. A sound that reaches the cut is held to it.
fn Dialogue.moved(self, lead: LeadFrames, sound: Sound) -> (Size, Size) {
  start = sound.start_ms * @fps.units
  end = sound.end_ms * @fps.units
  cut = @frames * ticks_per_frame
  shift = lead * ticks_per_frame
  (max(start - shift, 0), if end >= cut { cut } else { max(end - shift, 0) })
}

// Returns the frames of the poses whose middles fall within one of the shot's sounds, once the lead
// has moved it. A sound that's too short to reach any gets the pose that has most of it, so a quick
// "p" is never lost. Nor is one that the lead moves out of the shot, which gets the first pose.
pub fn Dialogue.span(self, steps: Steps, lead: LeadFrames, at: Size) -> Span? {
  require at < @sounds.size

  // A sound is left out only if the lead leaves nothing of it, and it doesn't need closed lips.
  claim (result is none) == (@time_in_shot(lead, @sounds[at]) == 0 and not @sounds[at].closed)
  claim if lead == 0 { result is not none }

  // A sound that's still heard at the cut has the last frame, whatever the lead and the steps.
  claim if @reaches_cut(@sounds[at]) { result is some(span) and span.last == @frames }

  claim if result is some(span) {
    span.last <= @frames and every frame in 1..@frames + 1 {
      if @is_heard_on(lead, @sounds[at], @pose(steps, frame)) { span.first <= frame <= span.last }
    }
  }

  claim if result is some(span) {
    if @time_in_shot(lead, @sounds[at]) == 0 {
      span == @pose(steps, 1)
    } else {
      every frame in span.first..span.last + 1 { @overlaps(lead, @sounds[at], @pose(steps, frame)) }
    }
  }

  // It has all of a pose or none of it.
  claim if result is some(span) {
    every frame in span.first..span.last + 1 {
      every other in 1..@frames + 1 {
        if share_pose(steps, frame, other) { span.first <= other <= span.last }
      }
    }
  }

  // A sound that reaches a middle has no other poses. Of two that have as much, the later wins.
  claim if result is some(span) {
    sound = @sounds[at]
    if any frame in 1..@frames + 1 { @is_heard_on(lead, sound, @pose(steps, frame)) } {
      every frame in span.first..span.last + 1 { @is_heard_on(lead, sound, @pose(steps, frame)) }
    } else {
      span == @pose(steps, span.first) and every frame in 1..@frames + 1 {
        margin = @share(lead, sound, span) - @share(lead, sound, @pose(steps, frame))
        margin > 0 or (margin == 0 and frame <= span.last)
      }
    }
  }

  (start, end) = @moved(lead, @sounds[at])
  if end == start {
    return if @sounds[at].closed { @pose(steps, 1) } else { none }
  }

  first = @frames_posed_before(steps, start) + 1
  last = @frames_posed_before(steps, end)
  prove if first <= last { @is_heard_on(lead, @sounds[at], @pose(steps, first)) }
  if first <= last { Span { first, last } } else { @pose_at(steps, (start + end) / 2) }
}

// A sound may end just at the cut, so that time gets the last pose.
fn Dialogue.pose_at(self, steps: Steps, ticks: Size) -> Span {
  @pose(steps, min(ticks / ticks_per_frame + 1, @frames))
}

// Counts the frames of the poses whose middles come before that time.
fn Dialogue.frames_posed_before(self, steps: Steps, ticks: Size) -> Size {
  pose = @pose_at(steps, ticks)
  middle = (pose.first - 1 + pose.last) * (ticks_per_frame / 2)
  if middle < ticks { pose.last } else { pose.first - 1 }
}

// What the mouth has to do on one frame.
pub data Cue { sound: Name, closed: Bool }

pub spec fn Dialogue.falls_on(self, steps: Steps, lead: LeadFrames, at: Int, frame: Int) -> Bool {
  0 <= at < @sounds.size
    and @span(steps, lead, at) is some(span)
    and span.first <= frame <= span.last
}

pub spec fn Dialogue.needs_closed_lips(self, steps: Steps, lead: LeadFrames, frame: Int) -> Bool {
  any at in 0..@sounds.size { @sounds[at].closed and @falls_on(steps, lead, at, frame) }
}

// How much of the sound the shot's poses hear between them, in ticks.
pub spec fn Dialogue.time_in_shot(self, lead: LeadFrames, sound: Sound) -> Int {
  max(@share(lead, sound, Span { first: 1, last: @frames }), 0)
}

// Whether a frame that the sounds at `at` and `other` both fall on may go to the one at `at`.
spec fn Dialogue.may_win(self, lead: LeadFrames, at: Int, other: Int) -> Bool {
  if @sounds[at].closed != @sounds[other].closed { return @sounds[at].closed }
  margin = @time_in_shot(lead, @sounds[at]) - @time_in_shot(lead, @sounds[other])
  margin > 0 or (margin == 0 and at <= other)
}

// Whether `name` is that of a sound on the frame that no other there beats, or is silence if the
// frame has no sounds.
pub spec fn Dialogue.is_sound_of(
  self,
  steps: Steps,
  lead: LeadFrames,
  frame: Int,
  name: Name,
) -> Bool {
  if any at in 0..@sounds.size { @falls_on(steps, lead, at, frame) } {
    any at in 0..@sounds.size {
      @falls_on(steps, lead, at, frame)
        and @sounds[at].name == name
        and every other in 0..@sounds.size {
          if @falls_on(steps, lead, other, frame) { @may_win(lead, at, other) }
        }
    }
  } else {
    name == silence
  }
}

// Returns a cue for each frame. Where short sounds share a frame, it goes to one that needs closed
// lips, then to the one with the most left in the shot, and then to the first.
pub fn Dialogue.cues(self, steps: Steps, lead: LeadFrames) -> List<Cue> {
  claim result.size == @frames
  claim every index in 0..@frames {
    result[index].closed == @needs_closed_lips(steps, lead, index + 1)
  }

  claim every index in 0..@frames { @is_sound_of(steps, lead, index + 1, result[index].sound) }

  var owners = List<Sound?>.filled(@frames, none)
  for at, sound in @sounds {
    invariant every index in 0..@frames { @may_own(steps, lead, owners[index], index + 1, at) }

    span = @span(steps, lead, at) else continue
    for index in span.first - 1..span.last {
      if owners[index] is some(owner) and not @outranks(lead, sound, owner) { continue }
      owners[index] = sound
    }
  }

  owners.map(owner => match owner {
    some(sound) => Cue { sound: sound.name, closed: sound.closed }
    none => Cue { sound: silence, closed: false }
  })
}

// Whether `owner` may have the frame, going by just the sounds before `end`.
spec fn Dialogue.may_own(
  self,
  steps: Steps,
  lead: LeadFrames,
  owner: Sound?,
  frame: Int,
  end: Int,
) -> Bool {
  sound = owner else return every at in 0..end { not @falls_on(steps, lead, at, frame) }
  any at in 0..end {
    @falls_on(steps, lead, at, frame) and @sounds[at] == sound and every other in 0..end {
      if @falls_on(steps, lead, other, frame) { @may_win(lead, at, other) }
    }
  }
}

fn Dialogue.outranks(self, lead: LeadFrames, sound: Sound, other: Sound) -> Bool {
  if sound.closed != other.closed { return sound.closed }
  @ticks_left(lead, sound) > @ticks_left(lead, other)
}

// This is in ticks because a frame needn't last a whole number of milliseconds.
fn Dialogue.ticks_left(self, lead: LeadFrames, sound: Sound) -> Int {
  (start, end) = @moved(lead, sound)
  end - start
}
