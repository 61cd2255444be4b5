import ./dialogue { max_frames, Milliseconds }
import ./poses { PoseLength }
import ./sample_steps { stepping }

fn sound(name: Name, start_ms: Milliseconds, end_ms: Milliseconds, closed: Bool = false) -> Sound {
  Sound { name, start_ms, end_ms, closed }
}

// At 10 frames a second, the frames' middles are at 50 ms, 150 ms and so on.
fn sheet(sounds: List<Sound>, steps: List<(Frame, PoseLength)> = [], lead: LeadFrames = 0) -> Text {
  dialogue = Dialogue { fps: 10, frames: 4, sounds }
  Timing { dialogue, steps: stepping(steps), lead }.cues().map(cue => cue.sound).join(" ")
}

// Returns the first frame of the first sound, on ones.
fn first_frame(dialogue: Dialogue, lead: LeadFrames = 0) -> Frame? {
  Timing { dialogue, steps: stepping([]), lead }.span(0)?.first
}

test "a frame has the sound at its middle, and is otherwise at rest" {
  expect sheet([]) == "rest rest rest rest"
  expect sheet([sound("AA", 50, 250)]) == "AA AA rest rest"
  expect sheet([sound("AA", 51, 251)]) == "rest AA AA rest"
  expect sheet([sound("AA", 0, 149), sound("OO", 149, 400)]) == "AA OO OO OO"
}

test "a sound between two middles gets the frame that has most of it" {
  expect sheet([sound("T", 110, 120)]) == "rest T rest rest"
  expect sheet([sound("T", 70, 110)]) == "T rest rest rest"
  expect sheet([sound("T", 90, 130)]) == "rest T rest rest"
}

test "a shared frame goes to closed lips, and otherwise to the longer sound" {
  expect sheet([sound("AA", 0, 160), sound("T", 160, 170), sound("OO", 170, 400)]) == "AA AA OO OO"
  expect sheet([sound("AA", 0, 160), sound("P", 160, 161, closed: true), sound("OO", 161, 400)])
    == "AA P OO OO"
  expect sheet([sound("P", 100, 101, closed: true), sound("OO", 101, 400)]) == "rest P OO OO"
}

test "a sound that's split evenly gets the later frame, and of two equal sounds the first wins" {
  expect sheet([sound("T", 90, 110)]) == "rest T rest rest"
  expect sheet([sound("T", 110, 120), sound("K", 120, 130)]) == "rest T rest rest"
}

test "a sound may run past the cut" {
  expect sheet([sound("AA", 200, 9_000)]) == "rest rest AA AA"
  expect sheet([sound("P", 399, 9_000, closed: true)]) == "rest rest rest P"
}

test "a fractional frame rate doesn't drift" {
  sounds: List<Sound> = [sound("AA", 600_600, 600_640)]
  expect first_frame(Dialogue { fps: 23.976, frames: max_frames, sounds }) == 14_401
  expect first_frame(Dialogue { fps: 24, frames: max_frames, sounds }) == 14_415
}

// On twos, the poses' middles are at 100 ms and 300 ms.
test "every frame of a pose has the sound at the pose's middle" {
  expect sheet([sound("AA", 100, 300)], [(1, 2)]) == "AA AA rest rest"
  expect sheet([sound("AA", 101, 301)], [(1, 2)]) == "rest rest AA AA"
}

test "a pose that's ended early has its own middle" {
  sounds: List<Sound> = [sound("AA", 0, 251), sound("OO", 251, 9_000)]
  expect sheet(sounds, [(2, 4)]) == "AA AA AA AA"
  expect sheet(sounds, [(3, 4), (4, 4)]) == "AA AA AA OO"
}

// The middles are at 150 ms and 350 ms, and the poses meet at 300 ms.
test "a short sound gets the pose that has most of it, and not the one whose middle is nearest" {
  expect sheet([sound("T", 279, 320)], [(1, 3)]) == "T T T rest"
  expect sheet([sound("T", 280, 320)], [(1, 3)]) == "rest rest rest T"
}

test "a shared pose goes to closed lips, then to the longer sound, and then to the first" {
  expect sheet([sound("AA", 0, 190), sound("P", 190, 191, closed: true)], [(1, 2)])
    == "P P rest rest"
  expect sheet([sound("AA", 0, 90), sound("T", 90, 110)], [(1, 2)]) == "AA AA rest rest"
  expect sheet([sound("K", 0, 20), sound("T", 90, 110)], [(1, 2)]) == "K K rest rest"
}

test "a lead counts frames, and not poses" {
  (end_ms, last) = each((399, "rest"), (400, "AA"))
  expect sheet([sound("AA", 200, end_ms)], lead: 1) == "rest AA AA {last}"
  expect sheet([sound("AA", 250, end_ms)], [(1, 2)], lead: 1) == "rest rest AA AA"
  expect sheet([sound("AA", 250, end_ms)], [(1, 2)], lead: 2) == "AA AA {last} {last}"
}

// At 24 frames a second, a lead of 1 is 41⅔ ms, so frame 1's middle is heard at 62½ ms.
test "a lead isn't rounded" {
  for (start_ms, first) in [(62, 1), (63, 2)] {
    sounds: List<Sound> = [sound("AA", start_ms, 160)]
    expect first_frame(Dialogue { fps: 24, frames: 4, sounds }, lead: 1) == first
  }
}

test "a sound that a lead leaves nothing of is left out, unless it needs closed lips" {
  expect sheet([sound("F", 0, 100)], lead: 1) == "rest rest rest rest"
  expect sheet([sound("F", 0, 101)], lead: 1) == "F rest rest rest"
  expect sheet([sound("P", 0, 100, closed: true)], lead: 1) == "P rest rest rest"
  expect sheet([sound("P", 300, 399, closed: true)], [(1, 3)], lead: 12) == "P P P rest"
  expect sheet([sound("P", 0, 101, closed: true)], lead: 1) == "P rest rest rest"
}

test "what a lead cuts off doesn't count toward a sound's length" {
  expect sheet([sound("F", 0, 140), sound("T", 140, 180)], lead: 1) == "F rest rest rest"
  expect sheet([sound("F", 0, 140), sound("T", 140, 181)], lead: 1) == "T rest rest rest"
}

test "a lead moves only the start of a sound that reaches the cut" {
  end_ms = each(400, 401, 9_000)
  expect sheet([sound("AA", 200, end_ms)], lead: 1) == "rest AA AA AA"
  expect sheet([sound("F", 300, 399), sound("AA", 399, end_ms)], lead: 1) == "rest rest F AA"
  expect sheet([sound("AA", 0, end_ms)], lead: 4) == "AA AA AA AA"
}

// The shot is one pose, and the AA has 130 ms of it.
test "a held sound's length runs from its moved start to the cut" {
  held = sound("AA", 370, each(400, 9_000))
  expect sheet([sound("F", 240, 370), held], [(1, 4)], lead: 1) == "F F F F"
  expect sheet([sound("F", 241, 370), held], [(1, 4)], lead: 1) == "AA AA AA AA"
}
