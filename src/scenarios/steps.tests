// Steps, and the poses that they make.
import tasks
import server/scenarios
import ../main { with_server }
import ./helpers/arguments { bring_args, fox, only, placing, Shot, steps_args, twos }
import ./helpers/client {
  call, call_line, chart_of, pin, put_puppet, put_shot, put_steps, restart_after_power_cut, send,
  shoot,
}
import ./helpers/replies {
  bring_reply, done, has_conflicts, is_refused, is_result, m_conflict, mouths_in, poses_in, revised,
  sounds_in,
}

with scenarios

const f_ah = Shot { sounds: [("F", 0, 280), ("AA", 280, 600)], frames: 6 }

test "a shot on twos swaps between poses, and with no steps its chart is as it was" {
  with_server(() => {
    put_puppet(fox)
    put_shot(f_ah)
    plain = chart_of("s1")
    put_steps("s1", twos)
    on_twos = chart_of("s1")
    expect poses_in(on_twos) == "1 1 2 2 3 3" and sounds_in(on_twos) == "F F AA AA AA AA"
    expect mouths_in(on_twos) == "teeth teeth wide wide wide wide"
    expect on_twos.contains(`"swaps":1,`) and on_twos.contains(`"steps":[{"frame":1,"on":2}]`)
    expect on_twos.contains(`"revision":2,`)
    expect call("put_steps", steps_args("s1", twos)) == revised(2)

    expect call("put_steps", steps_args("s1", [])) == revised(3)
    ones = chart_of("s1")
    expect sounds_in(ones) == "F F F AA AA AA"
    expect mouths_in(ones) == "teeth teeth teeth wide wide wide"
    expect not ones.contains("steps") and not ones.contains("pose")
    expect ones == plain.replace(`"revision":1`, `"revision":3`)
  })
}

test "a step that changes no pose is still kept and repeated" {
  with_server(() => {
    put_puppet(fox)
    put_shot(Shot { sounds: [("F", 0, 400)] })
    expect call("put_steps", steps_args("s1", [(1, 1)])) == revised(2)
    chart = chart_of("s1")
    expect chart.contains(`"steps":[{"frame":1,"on":1}]`) and poses_in(chart) == "1 2 3 4"
    expect mouths_in(chart) == "teeth teeth teeth teeth"
  })
}

test "mixed steps are kept through refused ones and a power failure" {
  with_server(() => {
    put_puppet(fox)
    put_shot(Shot { sounds: [("F", 0, 1000)], frames: 10 })
    put_steps("s1", twos)
    put_steps("s1", [(2, 2), (5, 1), (7, 3)])
    chart = chart_of("s1")
    expect poses_in(chart) == "1 2 2 3 4 5 6 6 6 7"

    for step in [(1, 5), (1, 0), (0, 2), (20_001, 2)] {
      expect is_refused(call("put_steps", steps_args("s1", [step])), "bad_request")
    }

    expect is_refused(call("put_steps", steps_args("s1", [(3, 2), (3, 1)])), "bad_request")
    expect is_refused(call("put_steps", steps_args("s1", [(1, 2), (11, 1)])), "no_such_frame")
    expect is_refused(call("put_steps", only("s1")), "bad_request")
    expect is_refused(call("put_steps", steps_args("s9", [(3, 2), (2, 1)])), "bad_request")
    expect is_refused(call("put_steps", steps_args("s9", [(11, 1)])), "no_such_shot")
    expect is_refused(call("put_steps", steps_args("s9", [])), "no_such_shot")
    expect chart_of("s1") == chart

    restart_after_power_cut()
    expect chart_of("s1") == chart
  })
}

test "a short M closes a whole pose, and one open frame makes a conflict on both" {
  with_server(() => {
    put_puppet(fox)
    put_shot(Shot { sounds: [("AA", 0, 180), ("M", 180, 220), ("AA", 220, 600)], frames: 6 })
    put_steps("s1", twos)
    free = chart_of("s1")
    expect sounds_in(free) == "AA AA M M AA AA"
    expect mouths_in(free) == "wide wide shut shut wide wide" and has_conflicts(free, [])

    pin("s1", [(4, "wide")])
    pinned = chart_of("s1")
    expect mouths_in(pinned) == "wide wide wide wide wide wide" and pinned.count(`"fixed"`) == 1
    expect pinned.contains(`{"frame":4,"pose":2,"sound":"M","mouth":"wide","fixed":"pinned"}`)
    expect has_conflicts(pinned, [3, 4].map(frame => m_conflict(frame, 180, "wide", "pinned")))

    shoot("s1", [(3, "wide")])
    shot = chart_of("s1")
    expect has_conflicts(shot, [3, 4].map(frame => m_conflict(frame, 180, "wide", "shot")))
  })
}

test "steps can change over shot frames, unless a pose would have two mouths" {
  with_server(() => {
    put_puppet(fox)
    put_shot(f_ah)
    put_steps("s1", twos)
    shoot("s1", [(1, "wide")])
    expect mouths_in(chart_of("s1")) == "wide wide wide wide wide wide"
    expect is_refused(call("shoot", placing("s1", [(2, "teeth")])), "frame_shot")

    put_steps("s1", [(1, 2), (2, 2)])
    shifted = chart_of("s1")
    expect poses_in(shifted) == "1 2 2 3 3 4" and sounds_in(shifted) == "F F F AA AA AA"
    expect mouths_in(shifted) == "wide teeth teeth wide wide wide"
    shoot("s1", [(2, "teeth")])

    before = chart_of("s1")
    expect is_refused(call("put_steps", steps_args("s1", twos)), "frame_shot")
    expect chart_of("s1") == before
  })
}

test "a pose can't be pinned to two mouths, and a lost one is warned of on its unshot frames" {
  with_server(() => {
    put_puppet(fox)
    put_shot(Shot { sounds: [("F", 0, 600)], frames: 6 })
    put_steps("s1", twos)
    free = chart_of("s1")
    expect is_refused(call("pin", placing("s1", [(3, "wide"), (4, "shut")])), "frame_pinned")
    expect chart_of("s1") == free

    pin("s1", [(3, "wide")])
    put_puppet(fox.with_lost("wide"))
    pinned = chart_of("s1")
    expect mouths_in(pinned) == "teeth teeth wide wide teeth teeth"
    expect pinned.contains(`"unavailable":[{"frame":3,"mouth":"wide"},{"frame":4,"mouth":"wide"}]`)

    shoot("s1", [(3, "wide")])
    expect chart_of("s1").contains(`"unavailable":[{"frame":4,"mouth":"wide"}]`)
    expect call("bring", bring_args(["s1"]))
      == bring_reply([`{"puppet":"fox","mouths":["teeth","wide"],"unavailable":["wide"]}`])
  })
}

test "a wrong mouth costs each frame of its pose" {
  with_server(() => {
    put_puppet(fox)
    shot = Shot { sounds: [("AA", 0, 200), ("F", 200, 400), ("AA", 400, 600)], frames: 6 }
    put_shot(shot)
    put_steps("s1", twos)
    put_shot(Shot { ..shot, swap_ms: 80 })
    expect mouths_in(chart_of("s1")) == "wide wide teeth teeth wide wide"

    put_steps("s1", [(1, 2), (4, 3)])
    chart = chart_of("s1")
    expect poses_in(chart) == "1 1 2 3 3 3" and sounds_in(chart) == "AA AA F AA AA AA"
    expect mouths_in(chart) == "wide wide wide wide wide wide"
  })
}

test "steps that are cut off are gone for good, and the rest go with their shot" {
  with_server(() => {
    put_puppet(fox)
    put_shot(f_ah)
    put_steps("s1", twos)
    on_twos = chart_of("s1")
    put_steps("s1", [(1, 2), (5, 1)])
    expect poses_in(chart_of("s1")) == "1 1 2 2 3 4"

    put_shot(Shot { ..f_ah, frames: 3 })
    short = chart_of("s1")
    expect short.contains(`"steps":[{"frame":1,"on":2}]`) and poses_in(short) == "1 1 2"
    expect sounds_in(short) == "F F F" and mouths_in(short) == "teeth teeth teeth"
    put_shot(f_ah)
    expect chart_of("s1") == on_twos.replace(`"revision":2`, `"revision":5`)

    expect call("remove_shot", only("s1")) == done
    put_shot(f_ah)
    again = chart_of("s1")
    expect sounds_in(again) == "F F F AA AA AA" and not again.contains("steps")
  })
}

test "sounds that share a pose each get a conflict on each of its frames" {
  with_server(() => {
    put_puppet(fox)
    put_shot(Shot { sounds: [("M", 0, 30), ("M", 30, 80)], fps: 24, frames: 2 })
    put_steps("s1", twos)
    put_puppet(fox.with_lost("shut"))
    chart = chart_of("s1")
    conflicts = [(1, 0), (2, 0), (1, 30), (2, 30)].map(((frame, start_ms)) => {
      m_conflict(frame, start_ms, "teeth", "no_closed_mouth")
    })

    expect has_conflicts(chart, conflicts) and mouths_in(chart) == "teeth teeth"
  })
}

test "when steps race with two shoots that they'd put in one pose, just one call is refused" {
  with_server(() => {
    put_puppet(fox)
    put_shot(Shot { sounds: [("F", 0, 200)], frames: 2 })
    lines = [
      call_line(1, "put_steps", steps_args("s1", twos)),
      call_line(1, "shoot", placing("s1", [(1, "wide")])),
      call_line(1, "shoot", placing("s1", [(2, "shut")])),
    ]
    replies = simulate(only: [], () => tasks.map_index(3, at => send("client-{at}", lines[at])))

    loser =
      replies.find_where(reply => is_refused(reply, "frame_shot")) else panic("none was refused")
    expect replies.count(reply => is_result(reply)) == 2
    expect mouths_in(chart_of("s1")) == ["wide shut", "shut shut", "wide wide"][loser]
  })
}

test "whatever fails, steps are replaced whole or not at all, and confirmed ones are kept" {
  with_server(() => {
    put_puppet(fox)
    put_shot(f_ah)
    put_steps("s1", twos)
    reply = simulate(() => call("put_steps", steps_args("s1", [(1, 3), (4, 1)])))

    poses = poses_in(chart_of("s1", from: "after"))
    expect (poses == "1 1 1 2 3 4" and not is_refused(reply, "not_saved"))
      or (poses == "1 1 2 2 3 3" and not is_result(reply))
  })
}
