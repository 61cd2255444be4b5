// A shot's timed sounds, as its client sent them.
import json { Json }
import ./puppets { Name }

pub const max_frames = 20_000  // Nearly 14 minutes, at 24 frames a second.
pub const max_sounds = 20_000

// Frames are numbered from 1, as on an exposure sheet.
pub type Frame = Int where 1 <= it <= max_frames

// Times count from the start of the shot's first frame.
pub type Milliseconds = Int where 0 <= it <= max_frames * 1_000

pub type Thousandths = Decimal(3)
pub type Fps = Thousandths where 1 <= it <= 240

// How many frames each mouth comes before its sound.
pub type LeadFrames = Int where 0 <= it <= 12

// A time in milliseconds, multiplied by an Fps's units, is in ticks.
const ticks_per_frame = 1_000_000

pub fn ticks_in(frames: Int) -> Int { frames * ticks_per_frame }

// The sound of a frame on which nobody speaks.
pub const silence: Name = "rest"

pub data Sound {
  name: Name,
  start_ms: Milliseconds,
  end_ms: Milliseconds,
  closed: Bool = false,  // Whether it needs closed lips.
} where start_ms < end_ms, "must end after it starts"

pub data Dialogue { fps: Fps, frames: Frame, sounds: List<Sound> }
  where sounds.size <= max_sounds, "must have at most 20000 sounds",
    are_in_order(sounds), "must have its sounds in order, with no overlaps",
    sounds.all(sound => sound.start_ms * fps.units < frames * ticks_per_frame),
    "can't have a sound that starts after its last frame"

pub Dialogue is Json

fn are_in_order(sounds: [Sound]) -> Bool {
  every at in 1..sounds.size { sounds[at - 1].end_ms <= sounds[at].start_ms }
}
