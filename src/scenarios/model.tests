// The server against a model of the spec's rules, on generated edits.
import json
import server/scenarios
import ../dialogue { LeadFrames }
import ../main { with_server }
import ../poses { PoseLength }
import ./helpers/arguments { fox, Mouth, placing, Puppet, Shape, Shot, SmallFrame, steps_args }
import ./helpers/client {
  call, chart_of, pin, put_puppet, put_shot, restart_after_power_cut, shoot,
}
import ./helpers/replies { is_result, mouths_in }

with scenarios

type Action =
  | pin(SmallFrame, Shape)
  | shoot(SmallFrame, Shape)
  | unpin(SmallFrame)
  | own_all
  | give_away(Shape)
  | lose_shut
  | cut_to(SmallFrame)
  | step_from(SmallFrame, PoseLength)
  | clear_steps
  | lead_by(LeadFrames)
  | power_cut

type Actions = List<Action> where it.size <= 12

// One shot, which is an M on its first pose and then an AA, whatever its lead.
data Model {
  owned: List<Shape> = [:shut, :wide, :teeth],
  has_lost_shut: Bool = false,
  frames: Int = 4,
  pinned: Map<Int, Shape> = Map(),
  shot: Map<Int, Shape> = Map(),
  steps: List<(Int, Int)> = [],
  lead: Int = 0,
}

fn Model.fixed(self, frame: Int) -> Shape? { @shot.get(frame) else @pinned.get(frame) }

fn Model.pose_start(self, frame: Int) -> Int {
  (from, on) = @steps.last_where(step => step.0 <= frame) else return frame
  var first = from
  while first + on <= frame { first += on }
  first
}

fn Model.pose(self, frame: Int) -> List<Int> {
  [1, 2, 3, 4].filter(other => other <= @frames and @pose_start(other) == @pose_start(frame))
}

fn Model.fixed_in_pose(self, frame: Int) -> Set<Shape> {
  Set.of(@pose(frame).filter_map(other => @fixed(other)))
}

fn Model.steps_ending_with(self, frame: Int, on: Int) -> List<(Int, Int)> {
  @steps.filter(step => step.0 < frame) + [(frame, on)]
}

// Returns the model after an action, or none if that has to be refused.
fn Model.after(self, action: Action) -> Model? {
  var next = copy self
  match action {
    :pin(frame, shape) | :shoot(frame, shape) => {
      if @fixed(frame) is some(was) and was != shape { return none }
      if action is :pin(_, _) { next.pinned[frame] = shape } else { next.shot[frame] = shape }
    }
    :unpin(frame) => {
      if frame > @frames or @shot.has(frame) { return none }
      next.pinned.swap_remove(frame)
    }
    :own_all => next = Model { ..next, owned: [:shut, :wide, :teeth], has_lost_shut: false }
    :give_away(shape) => next.owned = Shape.all.filter(other => other != shape)
    :lose_shut => next.has_lost_shut = true
    :cut_to(frames) => next = Model {
      ..next,
      frames,
      steps: @steps.filter(step => step.0 <= frames),
    }
    :step_from(frame, on) => {
      if frame > @frames { return none }
      next.steps = @steps_ending_with(frame, on)
    }
    :clear_steps => next.steps = []
    :lead_by(lead) => next.lead = lead
    :power_cut => {}
  }

  for frame in 1..=4 {
    if next.fixed_in_pose(frame).size > 1 { return none }
    if next.fixed(frame) is some(shape) and (frame > next.frames or not next.owned.has(shape)) {
      return none
    }
  }

  next
}

fn Model.puppet(self) -> Puppet {
  mouths = @owned.map(shape => match shape {
    :shut => Mouth { name: "shut", closed: true, available: not @has_lost_shut }
    :wide => Mouth { name: "wide", sounds: ["AA", "M"] }
    :teeth => Mouth { name: "teeth" }
  })

  Puppet { ..fox, mouths }
}

fn Model.shot_to_put(self) -> Shot {
  Shot { sounds: [("M", 0, 9), ("AA", 9, 900)], fps: 24, frames: @frames, lead: @lead }
}

// Returns whether the server accepted the action.
fn Model.perform(self, action: Action) -> Bool {
  is_result(match action {
    :pin(frame, shape) => call("pin", placing("s1", [(frame, shape.name)]))
    :shoot(frame, shape) => call("shoot", placing("s1", [(frame, shape.name)]))
    :unpin(frame) => call("unpin", "\{\"shot\":\"s1\",\"frames\":[{frame}]}")
    :own_all => call("put_puppet", Model {}.puppet().args())
    :give_away(shape) => call(
      "put_puppet",
      Model { ..self, owned: Shape.all.filter(other => other != shape) }.puppet().args(),
    )
    :lose_shut => call("put_puppet", Model { ..self, has_lost_shut: true }.puppet().args())
    :cut_to(frames) => call("put_shot", Shot { ..@shot_to_put(), frames }.args())
    :step_from(frame, on) => call("put_steps", steps_args("s1", @steps_ending_with(frame, on)))
    :clear_steps => call("put_steps", steps_args("s1", []))
    :lead_by(lead) => call("put_shot", Shot { ..@shot_to_put(), lead }.args())
    :power_cut => {
      restart_after_power_cut()
      return true
    }
  })
}

fn Model.check_chart(self, reply: Str) {
  shapes = mouths_in(reply).words().map(name => Shape.from_name(name) else panic("{reply}"))
  expect shapes.size == @frames and shapes.all(shape => @owned.has(shape))

  var needed = Set<Text>()
  for at, shape in shapes {
    expect shape == shapes[@pose_start(at + 1) - 1]
    if @fixed_in_pose(at + 1).keys().first() is some(fixed) {
      expect shape == fixed
    } else {
      expect shape != :shut or not @has_lost_shut
    }

    if not @shot.has(at + 1) { needed.add(shape.name) }
  }

  document = json.parse(reply)
  chart = document.at("result").at("chart")
  expect Set.of(chart.at("bring").items().map(mouth => mouth.text())) == needed
  expect chart.at("swaps").int() == shapes.chunks_by(shape => shape).size - 1
  expect if @lead == 0 {
    not reply.contains("lead")
  } else {
    chart.at("lead_frames").int() == @lead
  }

  warned = chart.at("unavailable").items()
  expect warned.all(pin => pin.at("mouth").text() == "shut")
  expect warned.map(pin => pin.at("frame").int()) == [1, 2, 3, 4].filter(frame => {
    frame <= @frames
      and @has_lost_shut
      and @fixed_in_pose(frame).has(:shut)
      and not @shot.has(frame)
  })

  causes = chart.at("conflicts").items().map(conflict => conflict.at("cause").text())
  if shapes[0] is :shut {
    expect causes == []
  } else if @fixed_in_pose(1).is_empty() {
    expect causes == List<Text>.filled(@pose(1).size, "no_closed_mouth")
    expect @has_lost_shut or not @owned.has(:shut)
  } else {
    cause = if @pose(1).any(frame => @shot.has(frame)) { "shot" } else { "pinned" }
    expect causes == List<Text>.filled(@pose(1).size, cause)
  }
}

test "whatever is done to a shot, its chart keeps the rules" (actions: Actions) {
  with_server(() => {
    var model = Model {}
    put_puppet(model.puppet())
    put_shot(model.shot_to_put())
    for action in actions {
      next = model.after(action)
      expect model.perform(action) == (next is not none)
      if next is some(changed) { model = changed }
      model.check_chart(chart_of("s1"))
    }
  })
}
