// Steps for other tests to use.
import ./dialogue { Frame }
import ./poses { PoseLength, Step, Steps }

pub fn stepping(steps: [(Frame, PoseLength)]) -> Steps {
  steps.map(((frame, on)) => Step { frame, on })
}

// A generated step, which comes `gap` frames after the one before it.
pub data Gait { gap: Gap, on: PoseLength }
pub type Gap = Int where 1 <= it <= 7
pub type Gaits = List<Gait> where it.size <= 4

pub fn steps_of(gaits: Gaits) -> Steps {
  var steps = List<Step>(), frame = 0
  for gait in gaits {
    frame += gait.gap
    steps.push(Step { frame, on: gait.on })
  }

  steps
}
