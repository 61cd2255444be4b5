// What a chart says, and how it follows its shot's settings, pins and puppet.
import server/scenarios
import ../main { with_server }
import ./helpers/arguments { amph, fox, Mouth, Puppet, Shot, shut, Sounds, teeth, wide }
import ./helpers/client {
  call, chart_of, pin, put_puppet, put_shot, restart_after_power_cut, set_up, shoot,
}
import ./helpers/replies {
  has_conflicts, is_refused, is_result, m_conflict, mouths_in, revised, sounds_in,
}

with scenarios

test "a chart has a row for each frame, and survives a power failure" {
  with_server(() => {
    put_puppet(fox)
    expect is_refused(chart_of("s1"), "no_such_shot")
    expect call("put_shot", Shot { name: "s1", sounds: amph }.args()) == revised(1)

    chart = `{"id":1,"result":{"shot":"s1","puppet":"fox","revision":1,"chart":{"frames":[`
      + `{"frame":1,"sound":"AA","mouth":"wide"},{"frame":2,"sound":"M","mouth":"shut"},`
      + `{"frame":3,"sound":"F","mouth":"teeth"},{"frame":4,"sound":"F","mouth":"teeth"}],`
      + `"swaps":2,"conflicts":[],"bring":["wide","shut","teeth"],"unmatched":[],`
      + `"unavailable":[]}}}`
    expect chart_of("s1") == chart

    restart_after_power_cut()
    expect chart_of("s1") == chart
  })
}

test "a chart is planned again when its puppet changes" {
  with_server(() => {
    set_up(["s1"])
    expect mouths_in(chart_of("s1")) == "wide shut teeth teeth"
    put_puppet(Puppet { ..fox, mouths: [shut, Mouth { ..teeth, name: "bite" }, wide] })
    expect mouths_in(chart_of("s1")) == "wide shut bite bite"
  })
}

test "a pin that opens the lips on an M is a conflict until it's taken out" {
  with_server(() => {
    set_up(["s1"])
    pin("s1", [(2, "wide")])
    chart = chart_of("s1")
    expect chart.contains(`{"frame":2,"sound":"M","mouth":"wide","fixed":"pinned"}`)
    expect chart.contains(
      `[{"frame":2,"sound":"M","start_ms":125,"mouth":"wide","cause":"pinned"}]`
    )

    expect is_result(call("unpin", `{"shot":"s1","frames":[2]}`))
    expect mouths_in(chart_of("s1")) == "wide shut teeth teeth"
  })
}

test "whether a mouth is closed goes by the latest put_puppet, even on a frame that's shot" {
  with_server(() => {
    put_puppet(fox)
    put_shot(Shot { sounds: [("M", 0, 200), ("AA", 200, 400)] })
    shoot("s1", [(1, "shut")])
    closed = chart_of("s1")
    expect mouths_in(closed) == "shut shut wide wide" and has_conflicts(closed, [])

    put_puppet(Puppet { ..fox, mouths: [Mouth { ..shut, closed: false }, teeth, wide] })
    open = chart_of("s1")
    conflicts = [m_conflict(1, 0, "shut", "shot"), m_conflict(2, 0, "shut", "no_closed_mouth")]
    expect mouths_in(open) == "shut shut wide wide" and has_conflicts(open, conflicts)

    put_puppet(fox)
    expect has_conflicts(chart_of("s1"), [])
  })
}

test "sounds that no mouth shows cause no swaps, and are each listed once" {
  with_server(() => {
    put_puppet(fox)
    put_shot(Shot { sounds: [("ZH", 0, 100), ("AA", 100, 200), ("K", 200, 300), ("ZH", 300, 400)] })
    chart = chart_of("s1")
    expect mouths_in(chart) == "wide wide wide wide"
    expect chart.contains(`"swaps":0,`) and chart.contains(`"unmatched":["ZH","K"]`)
  })
}

// ## Swaps

// An AA for a second, and then an F up to the cut.
const ah_f = Shot { sounds: [("AA", 0, 1000), ("F", 1000, 9000)], frames: 11 }

fn swaps_for_f() -> Bool {
  reply = chart_of("s1")
  expect is_result(reply)
  mouths_in(reply).ends_with("teeth")
}

test "a swap is made only if it saves more than the shot's swap_ms, at the shot's frame rate" {
  with_server(() => {
    put_puppet(fox)
    for (shot, is_swapped) in [
      (Shot { ..ah_f, swap_ms: 99 }, true),  // The F lasts 100 ms.
      (Shot { ..ah_f, swap_ms: 101 }, false),
      (Shot { ..ah_f, fps: 50, frames: 55, swap_ms: 101 }, false),
      (Shot { ..ah_f, fps: 50, frames: 55, swap_ms: 99 }, true),
      (Shot { ..ah_f, fps: 240, frames: 241, swap_ms: 1 }, true),
      (Shot { ..ah_f, fps: 28, frames: 29, swap_ms: 10_000 }, false),
      (Shot { ..ah_f, fps: 28, frames: 29 }, true),   // The default is under 35.7 ms,
      (Shot { ..ah_f, fps: 29, frames: 30 }, false),  // and over 34.5 ms.
    ] {
      put_shot(shot)
      expect swaps_for_f() == is_swapped
    }
  })
}

test "a shot keeps its swap_ms through other edits, refused values and a power failure" {
  with_server(() => {
    put_puppet(fox)
    put_shot(Shot { ..ah_f, swap_ms: 101 })
    shoot("s1", [(1, "wide")])
    put_puppet(Puppet { ..fox, mouths: [shut, teeth, Mouth { ..wide, near: ["AE"] }] })
    for bad in ["0", "10001", "35.5"] {
      reply = call("put_shot", ah_f.args_with("swap_ms", bad))
      expect is_refused(reply, "bad_request") and reply.contains("swap_ms")
    }

    restart_after_power_cut()
    expect not swaps_for_f()
  })
}

// Two frames with a near mouth cost 66⅔ ms.
test "a near mouth costs a third of a wrong one" {
  with_server(() => {
    put_puppet(Puppet { ..fox, mouths: [shut, teeth, Mouth { ..wide, near: ["F"] }] })
    sounds: Sounds = [("AA", 0, 200), ("F", 200, 400)]
    put_shot(Shot { sounds, swap_ms: 66 })
    expect mouths_in(chart_of("s1")) == "wide wide teeth teeth"
    put_shot(Shot { sounds, swap_ms: 67 })
    expect mouths_in(chart_of("s1")) == "wide wide wide wide"
  })
}

// ## Speech that runs past the cut

test "speech after the cut doesn't take the last frame" {
  with_server(() => {
    put_puppet(fox)
    put_shot(Shot { sounds: [("F", 0, 399), ("AA", 399, 1000)] })
    chart = chart_of("s1")
    expect sounds_in(chart) == "F F F F" and mouths_in(chart) == "teeth teeth teeth teeth"
    expect chart.contains(`"swaps":0,"conflicts":[],"bring":["teeth"]`)
    expect chart.contains(`"unavailable":[]`)
  })
}

test "closed lips take the last frame, however little of their sound is before the cut" {
  with_server(() => {
    put_puppet(fox)
    put_shot(Shot { sounds: [("F", 0, 399), ("M", 399, 1000)] })
    chart = chart_of("s1")
    expect sounds_in(chart) == "F F F M" and mouths_in(chart) == "teeth teeth teeth shut"
    expect chart.contains(`"conflicts":[]`)
  })
}

test "of two sounds that are as long before the cut, the first wins" {
  with_server(() => {
    put_puppet(fox)
    put_shot(Shot { sounds: [("F", 320, 360), ("AA", 360, 900)] })
    chart = chart_of("s1")
    expect sounds_in(chart) == "rest rest rest F" and mouths_in(chart) == "shut shut shut teeth"
  })
}

// The cut is at 83⅓ ms, so the AA has 13⅓ ms.
test "the time of the cut isn't rounded" {
  with_server(() => {
    put_puppet(fox)
    put_shot(Shot { sounds: [("F", 57, 70), ("AA", 70, 500)], fps: 24, frames: 2 })
    shorter = chart_of("s1")
    expect sounds_in(shorter) == "rest AA" and mouths_in(shorter) == "shut wide"
    put_shot(Shot { sounds: [("F", 56, 70), ("AA", 70, 500)], fps: 24, frames: 2 })
    longer = chart_of("s1")
    expect sounds_in(longer) == "rest F" and mouths_in(longer) == "shut teeth"
  })
}
