// Writes the arguments of calls. These types aren't the server's own, so that they can hold values
// that it has to refuse, and so that renaming one of its fields fails a test.
import json { Json }

// ## Puppets

// A field that's none is left out of the call.
pub data Mouth is Json {
  name: Text,
  sounds: List<Text>? = none,
  near: List<Text>? = none,
  closed: Bool? = none,
  available: Bool? = none,
}

pub data Puppet { name: Text, mouths: List<Mouth> }

pub const shut = Mouth { name: "shut", sounds: ["rest", "M"], closed: true }
pub const teeth = Mouth { name: "teeth", sounds: ["F"] }
pub const wide = Mouth { name: "wide", sounds: ["AA"] }
pub const fox = Puppet { name: "fox", mouths: [shut, teeth, wide] }
pub const owl = Puppet { ..fox, name: "owl" }

pub fn Puppet.with_lost(take self, name: Str) -> Puppet {
  edit mouth = @mouths.first_where(owned => owned.name == name) else panic("there's no {name}")
  mouth.available = false
  self
}

pub fn Puppet.args(self) -> Text {
  json.object().put("puppet", @name).put("mouths", @mouths).finish()
}

// ## Other arguments

pub fn only(shot: Str) -> Text { "\{\"shot\":\"{shot}\"}" }

pub fn placing(shot: Str, placements: [(Int, Str)]) -> Text {
  frames = placements.map(((frame, mouth)) => "\{\"frame\":{frame},\"mouth\":\"{mouth}\"}")
  "\{\"shot\":\"{shot}\",\"frames\":[{frames.join(",")}]}"
}

pub fn steps_args(shot: Str, steps: [(Int, Int)]) -> Text {
  listed = steps.map(((frame, on)) => "\{\"frame\":{frame},\"on\":{on}}")
  "\{\"shot\":\"{shot}\",\"steps\":[{listed.join(",")}]}"
}
