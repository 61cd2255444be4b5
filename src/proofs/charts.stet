// Why the search's cheapest sequence makes the cheapest chart. Any other chart is also a solution
// of the search, which costs one swap more there than it does as a chart.
part of charts

// Whether the rows have the mouths at these positions in the puppet's list.
spec fn Scene.spells(self, frames: [Row], sequence: [Size]) -> Bool {
  sequence.size == frames.size and every at, row in frames {
    sequence[at] < @puppet.mouths.size and @puppet.mouths[sequence[at]].name == row.mouth
  }
}

// Whether the search has the scene's mouths and swap cost, and the rows' sounds.
spec fn Scene.is_priced_by(self, problem: Search, frames: [Row]) -> Bool {
  problem.mouths == @puppet.mouths
    and problem.swap_cost == @swap_ms * (3 * @dialogue.fps.units)
    and problem.slots.size == frames.size
    and every at, row in frames { problem.slots[at].sound == row.sound }
}

// Whether it also rules out no mouth that a chart could have.
spec fn Scene.is_posed_by(self, problem: Search, frames: [Row]) -> Bool {
  @is_priced_by(problem, frames) and every at, row in frames {
    row.frame == at + 1
      and problem.slots[at].continues_pose == share_pose(@steps, at, at + 1)
      and match problem.slots[at].choice {
        :only(mouth) => any frame, fix in @fixed {
          share_pose(@steps, row.frame, frame) and @puppet.mouths.get(mouth)?.name == fix.mouth
        }
        :any_closed => not @is_in_fixed_pose(row.frame)
          and @dialogue.needs_closed_lips(@steps, row.frame)
          and @has_closed_mouth()
        :any_available => not @is_in_fixed_pose(row.frame)
      }
  }
}

spec fn Scene.position(self, name: Name) -> Size {
  claim if @puppet.owns(name) {
    result < @puppet.mouths.size and @puppet.mouths[result].name == name
  }

  @puppet.mouths.find_where(mouth => mouth.name == name) else 0
}

proof fn costs_agree(scene: Scene, problem: Search, frames: [Row], sequence: [Size], end: Int) {
  require scene.is_priced_by(problem, frames), scene.spells(frames, sequence)
  require 1 <= end <= frames.size
  claim problem.cost_to(sequence, end) == scene.cost(frames[..end]) + problem.swap_cost

  prove problem.misfit(end - 1, sequence[end - 1]) == scene.misfit(frames[end - 1])

  if end > 1 {
    costs_agree(scene, problem, frames, sequence, end - 1)
    prove (sequence[end - 1] == sequence[end - 2])
      == (frames[end - 1].mouth == frames[end - 2].mouth)
  }
}

proof fn costs_no_more(
  scene: Scene,
  problem: Search,
  frames: [Row],
  sequence: [Size],
  other: [Row],
) {
  require frames.size > 0, scene.is_posed_by(problem, frames), scene.spells(frames, sequence)
  require every rival: List<Size> {
    if problem.is_solution(rival) {
      problem.cost_to(sequence, frames.size) <= problem.cost_to(rival, frames.size)
    }
  }

  require scene.could_replace(frames, other)
  claim scene.cost(frames) <= scene.cost(other)

  rival = other.map(row => scene.position(row.mouth))
  prove scene.spells(other, rival)
  prove problem.is_solution(rival)
  costs_agree(scene, problem, frames, sequence, frames.size)
  costs_agree(scene, problem, other, rival, frames.size)
}
