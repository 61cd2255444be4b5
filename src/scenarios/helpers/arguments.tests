// Writes the arguments of calls. These types aren't the server's own, so that they can hold values
// that it has to refuse, and so that renaming one of its fields fails a test.
import json { Json }

// ## Puppets

// A field that's none is left out of the call.
pub data Mouth is Json {
  name: Text,
  sounds: List<Text>? = none,
  near: List<Text>? = none,
  closed: Bool? = none,
  available: Bool? = none,
}

pub data Puppet { name: Text, mouths: List<Mouth> }

pub const shut = Mouth { name: "shut", sounds: ["rest", "M"], closed: true }
pub const teeth = Mouth { name: "teeth", sounds: ["F"] }
pub const wide = Mouth { name: "wide", sounds: ["AA"] }
pub const fox = Puppet { name: "fox", mouths: [shut, teeth, wide] }
pub const owl = Puppet { ..fox, name: "owl" }

pub fn Puppet.with_lost(take self, name: Str) -> Puppet {
  edit mouth = @mouths.first_where(owned => owned.name == name) else panic("there's no {name}")
  mouth.available = false
  self
}

pub fn Puppet.args(self) -> Text {
  json.object().put("puppet", @name).put("mouths", @mouths).finish()
}

// ## Shots

// Each is a name, a start and an end, in milliseconds. Only M and B need closed lips.
pub type Sounds = List<(Text, Int, Int)>

// A `swap_ms` or a `lead` that's none is left out of the call.
pub data Shot {
  name: Text = "s1",
  puppet: Text = "fox",
  sounds: Sounds,
  fps: Int = 10,
  frames: Int = 4,
  swap_ms: Int? = none,
  lead: Int? = none,
}

// The start of "amphibian". In four frames, the fox's mouths are wide, shut, teeth and teeth.
pub const amph: Sounds = [("AA", 0, 125), ("M", 125, 135), ("F", 200, 400)]

pub fn Shot.args(self) -> Text { @fields().finish() }

// Adds a field that the shot leaves out, whose value can be any JSON.
pub fn Shot.args_with(self, field: Str, value: Str) -> Text { @fields().raw(field, value).finish() }

data Sound { name: Text, start_ms: Int, end_ms: Int, closed: Bool? }
data Dialogue is Json { fps: Int, frames: Int, sounds: List<Sound> }

fn Shot.fields(self) -> json.Writer {
  sounds = @sounds.map(((name, start_ms, end_ms)) => {
    Sound { name, start_ms, end_ms, closed: if name is "M" | "B" { true } else { none } }
  })

  var fields = json.object()
    .put("shot", @name)
    .put("puppet", @puppet)
    .put("dialogue", Dialogue { fps: @fps, frames: @frames, sounds })
  if @swap_ms is some(swap_ms) { fields = fields.put("swap_ms", swap_ms) }
  if @lead is some(lead) { fields = fields.put("lead_frames", lead) }
  fields
}

// ## Other arguments

pub fn only(shot: Str) -> Text { "\{\"shot\":\"{shot}\"}" }

pub fn bring_args(shots: List<Text>) -> Text { json.object().put("shots", shots).finish() }

// Each placement is a frame and its mouth.
pub fn placing(shot: Str, placements: [(Int, Str)]) -> Text {
  frames = placements.map(((frame, mouth)) => "\{\"frame\":{frame},\"mouth\":\"{mouth}\"}")
  "\{\"shot\":\"{shot}\",\"frames\":[{frames.join(",")}]}"
}

pub const twos: List<(Int, Int)> = [(1, 2)]

// Each step is its `frame` and its `on`.
pub fn steps_args(shot: Str, steps: [(Int, Int)]) -> Text {
  listed = steps.map(((frame, on)) => "\{\"frame\":{frame},\"on\":{on}}")
  "\{\"shot\":\"{shot}\",\"steps\":[{listed.join(",")}]}"
}

// For generated tests: one of the fox's mouths, and a frame of a shot of four.
pub type Shape = shut | wide | teeth
pub type SmallFrame = Int where 1 <= it <= 4
