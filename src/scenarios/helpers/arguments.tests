// Writes the arguments of calls.

pub fn only(shot: Str) -> Text { "\{\"shot\":\"{shot}\"}" }

pub fn placing(shot: Str, placements: [(Int, Str)]) -> Text {
  frames = placements.map(((frame, mouth)) => "\{\"frame\":{frame},\"mouth\":\"{mouth}\"}")
  "\{\"shot\":\"{shot}\",\"frames\":[{frames.join(",")}]}"
}

pub fn steps_args(steps: [(Int, Int)], shot: Str = "s1") -> Text {
  listed = steps.map(((frame, on)) => "\{\"frame\":{frame},\"on\":{on}}")
  "\{\"shot\":\"{shot}\",\"steps\":[{listed.join(",")}]}"
}
