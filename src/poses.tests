import ./sample_steps { Gaits, stepping, steps_of }

fn numbered(steps: List<(Frame, PoseLength)>, frames: Frame) -> Text {
  pose_numbers(stepping(steps), frames).map(number => "{number}").join(" ")
}

test numbered {
  [], 3                        => "1 2 3"
  [(1, 2)], 6                  => "1 1 2 2 3 3"
  [(1, 4)], 1                  => "1"
  [(1, 2), (2, 2)], 6          => "1 2 2 3 3 4"
  [(3, 4), (6, 4)], 6          => "1 2 3 3 3 4"
  [(2, 2), (5, 1), (7, 3)], 10 => "1 2 2 3 4 5 6 6 6 7"
}

test "the cut ends a pose early, even in the longest shot" {
  expect pose_of(stepping([(2, 4)]), 20_000, 19_999) == Span { first: 19_998, last: 20_000 }
}

type FewFrames = Int where 1 <= it <= 30

test "the poses are those found by walking through the shot" (gaits: Gaits, frames: FewFrames) {
  steps = steps_of(gaits)
  var walked = List<Span>(), on = 1, left = 0
  for frame in 1..=frames {
    if steps.first_where(step => step.frame == frame) is some(step) {
      on = step.on
      left = 0
    }

    if left == 0 {
      walked.push(Span { first: frame, last: frame })
      left = on
    }

    walked[walked.size - 1].last = frame
    left -= 1
  }

  numbers = pose_numbers(steps, frames)
  for at, pose in walked {
    for frame in pose.first..=pose.last {
      expect pose_of(steps, frames, frame) == pose and numbers[frame - 1] == at + 1
    }
  }
}
