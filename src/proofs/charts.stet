// Why the search's cheapest sequence makes a chart that keeps the rules, and is the cheapest. Any
// other chart is also a solution of the search, which costs one swap more there than as a chart.
part of charts

// Whether the rows have the mouths at these positions in the puppet's list.
spec fn Scene.spells(self, frames: [Row], sequence: [Size]) -> Bool {
  sequence.size == frames.size and every at, row in frames {
    sequence[at] < @puppet.mouths.size and @puppet.mouths[sequence[at]].name == row.mouth
  }
}

// Whether the search has the scene's mouths and swap cost, and the rows' sounds.
spec fn Scene.is_priced_by(self, problem: Search, frames: [Row]) -> Bool {
  problem.mouths == @puppet.mouths
    and problem.swap_cost == @swap_ms * (3 * @dialogue.fps.units)
    and problem.slots.size == frames.size
    and every at, row in frames { problem.slots[at].sound == row.sound }
}

// Whether the search has the scene's poses, and allows just the mouths that a chart could have.
spec fn Scene.allows_same_charts_as(self, problem: Search) -> Bool {
  problem.mouths == @puppet.mouths
    and problem.slots.size == @dialogue.frames
    and every at, slot in problem.slots {
      slot.continues_pose == share_pose(@steps, at, at + 1) and @calls_for(at + 1, slot.choice)
    }
}

spec fn Scene.calls_for(self, frame: Int, choice: Choice) -> Bool {
  match choice {
    :only(mouth) => any other, fix in @fixed {
      share_pose(@steps, frame, other) and @puppet.mouths.get(mouth)?.name == fix.mouth
    }
    :any_closed => not @is_in_fixed_pose(frame) and @should_close(frame)
    :any_available => not @is_in_fixed_pose(frame) and not @should_close(frame)
  }
}

spec fn Scene.should_close(self, frame: Int) -> Bool {
  @timing().needs_closed_lips(frame) and @has_closed_mouth()
}

proof fn poses_have_one_choice(scene: Scene, problem: Search) {
  require scene.allows_same_charts_as(problem)
  claim problem.has_one_choice_per_pose()
}

proof fn solution_keeps_rules(scene: Scene, problem: Search, frames: [Row], sequence: [Size]) {
  require scene.allows_same_charts_as(problem),
    problem.is_solution(sequence),
    scene.spells(frames, sequence)
  require every at, row in frames {
    row.frame == at + 1 and row.fixed == scene.fixed.get(row.frame)?.by
  }

  claim scene.keeps_to_poses(frames)
  claim every row in frames { scene.permits(row) }
  claim every at, row in frames {
    scene.puppet.is_closed(row.mouth) == scene.puppet.mouths[sequence[at]].closed
  }

  claim every row in frames {
    if scene.should_close(row.frame) and not scene.is_in_fixed_pose(row.frame) {
      scene.puppet.is_closed(row.mouth)
    }
  }
}

spec fn Scene.position(self, name: Name) -> Size {
  claim if @puppet.owns(name) {
    result < @puppet.mouths.size and @puppet.mouths[result].name == name
  }

  @puppet.mouths.find_where(mouth => mouth.name == name) else 0
}

proof fn costs_agree(scene: Scene, problem: Search, frames: [Row], sequence: [Size], end: Int) {
  require scene.is_priced_by(problem, frames), scene.spells(frames, sequence)
  require 1 <= end <= frames.size
  claim problem.cost_to(sequence, end) == scene.cost(frames[..end]) + problem.swap_cost

  prove problem.misfit(end - 1, sequence[end - 1]) == scene.misfit(frames[end - 1])

  if end > 1 {
    costs_agree(scene, problem, frames, sequence, end - 1)
    prove (sequence[end - 1] == sequence[end - 2])
      == (frames[end - 1].mouth == frames[end - 2].mouth)
  }
}

proof fn costs_no_more(
  scene: Scene,
  problem: Search,
  frames: [Row],
  sequence: [Size],
  other: [Row],
) {
  require scene.allows_same_charts_as(problem), scene.is_priced_by(problem, frames)
  require every at, row in frames { row.frame == at + 1 }
  require frames.size > 0, scene.spells(frames, sequence)
  require every rival: List<Size> {
    if problem.is_solution(rival) {
      problem.cost_to(sequence, frames.size) <= problem.cost_to(rival, frames.size)
    }
  }

  require scene.could_replace(frames, other)
  claim scene.cost(frames) <= scene.cost(other)

  rival = other.map(row => scene.position(row.mouth))
  prove scene.spells(other, rival)
  prove problem.is_solution(rival)
  costs_agree(scene, problem, frames, sequence, frames.size)
  costs_agree(scene, problem, other, rival, frames.size)
}

proof fn warnings_match_rows(scene: Scene, frames: [Row], warnings: [UnavailableFrame]) {
  require every at, row in frames { row.frame == at + 1 }
  require every warning: UnavailableFrame {
    warnings.has(warning) == scene.needs_warning(warning, frames)
  }

  claim every row in frames {
    row.fixed is some(:shot)
      or scene.puppet.is_available(row.mouth)
      or warnings.has(UnavailableFrame { frame: row.frame, mouth: row.mouth })
  }

  claim every warning in warnings { is_still_needed(warning.mouth, frames) }
}
