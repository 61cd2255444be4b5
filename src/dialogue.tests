fn sound(name: Name, start_ms: Milliseconds, end_ms: Milliseconds, closed: Bool = false) -> Sound {
  Sound { name, start_ms, end_ms, closed }
}

// At 10 frames a second, the frames' middles are at 50 ms, 150 ms and so on.
fn sheet(sounds: List<Sound>) -> Text {
  Dialogue { fps: 10, frames: 4, sounds }.cues().map(cue => cue.sound).join(" ")
}

test "a frame has the sound at its middle, and is otherwise at rest" {
  expect sheet([]) == "rest rest rest rest"
  expect sheet([sound("AA", 50, 250)]) == "AA AA rest rest"
  expect sheet([sound("AA", 51, 251)]) == "rest AA AA rest"
  expect sheet([sound("AA", 0, 149), sound("OO", 149, 400)]) == "AA OO OO OO"
}

test "a sound between two middles gets the frame that has most of it" {
  expect sheet([sound("T", 110, 120)]) == "rest T rest rest"
  expect sheet([sound("T", 70, 110)]) == "T rest rest rest"
  expect sheet([sound("T", 90, 130)]) == "rest T rest rest"
}

test "a shared frame goes to closed lips, and otherwise to the longer sound" {
  expect sheet([sound("AA", 0, 160), sound("T", 160, 170), sound("OO", 170, 400)]) == "AA AA OO OO"
  expect sheet([sound("AA", 0, 160), sound("P", 160, 161, closed: true), sound("OO", 161, 400)])
    == "AA P OO OO"
  expect sheet([sound("P", 100, 101, closed: true), sound("OO", 101, 400)]) == "rest P OO OO"
}

test "a sound that's split evenly gets the later frame, and of two equal sounds the first wins" {
  expect sheet([sound("T", 90, 110)]) == "rest T rest rest"
  expect sheet([sound("T", 110, 120), sound("K", 120, 130)]) == "rest T rest rest"
}

test "a sound may run past the cut" {
  expect sheet([sound("AA", 200, 9_000)]) == "rest rest AA AA"
  expect sheet([sound("P", 399, 9_000, closed: true)]) == "rest rest rest P"
}

test "a fractional frame rate doesn't drift" {
  sounds: List<Sound> = [sound("AA", 600_600, 600_640)]
  expect Dialogue { fps: 23.976, frames: max_frames, sounds }.span(0).first == 14_401
  expect Dialogue { fps: 24, frames: max_frames, sounds }.span(0).first == 14_415
}
