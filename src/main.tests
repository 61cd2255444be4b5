// These tests run the real main on a simulated network, disk and clock.
import json
import runtime
import sim
import tasks
import server/scenarios { checkpoint, close, send_sigterm, set_disk_fault, wait, write_bytes }
import ./dialogue { LeadFrames }
import ./poses { PoseLength }
import ./scenarios/helpers/arguments {
  amph, fox, Mouth, only, owl, placing, Puppet, Shot, shut, Sounds, steps_args, teeth, twos, wide,
}
import ./scenarios/helpers/client {
  call, call_line, chart_of, exchange, pin, put_puppet, put_steps, restart_after_power_cut, send,
  shoot, put_shot, set_up,
}
import ./scenarios/helpers/replies {
  bring_reply, done, has_conflicts, ids, is_refused, is_result, m_conflict, mouths_in, poses_in,
  revised, sounds_in,
}

with scenarios

fn with_server(scenario: fn()) {
  scenarios.run(main, settings: ["--listen", "127.0.0.1:8090"], scenario)
}

test "a chart has a row for each frame, and survives a power failure" {
  with_server(() => {
    put_puppet(fox)
    expect is_refused(chart_of("s1"), "no_such_shot")
    expect call("put_shot", Shot { name: "s1", sounds: amph }.args()) == revised(1)

    chart = `{"id":1,"result":{"shot":"s1","puppet":"fox","revision":1,"chart":{"frames":[`
      + `{"frame":1,"sound":"AA","mouth":"wide"},{"frame":2,"sound":"M","mouth":"shut"},`
      + `{"frame":3,"sound":"F","mouth":"teeth"},{"frame":4,"sound":"F","mouth":"teeth"}],`
      + `"swaps":2,"conflicts":[],"bring":["wide","shut","teeth"],"unmatched":[],`
      + `"unavailable":[]}}}`
    expect chart_of("s1") == chart

    restart_after_power_cut()
    expect chart_of("s1") == chart
  })
}

test "a chart is planned again when its puppet changes" {
  with_server(() => {
    set_up(["s1"])
    expect mouths_in(chart_of("s1")) == "wide shut teeth teeth"
    put_puppet(Puppet { ..fox, mouths: [shut, Mouth { ..teeth, name: "bite" }, wide] })
    expect mouths_in(chart_of("s1")) == "wide shut bite bite"
  })
}

// An AA for a second, and then an F up to the cut.
const ah_f = Shot { sounds: [("AA", 0, 1000), ("F", 1000, 9000)], frames: 11 }

fn swaps_for_f() -> Bool {
  reply = chart_of("s1")
  expect is_result(reply)
  mouths_in(reply).ends_with("teeth")
}

test "a swap is made only if it saves more than the shot's swap_ms, at the shot's frame rate" {
  with_server(() => {
    put_puppet(fox)
    for (shot, is_swapped) in [
      (Shot { ..ah_f, swap_ms: 99 }, true),  // The F lasts 100 ms.
      (Shot { ..ah_f, swap_ms: 101 }, false),
      (Shot { ..ah_f, fps: 50, frames: 55, swap_ms: 101 }, false),
      (Shot { ..ah_f, fps: 50, frames: 55, swap_ms: 99 }, true),
      (Shot { ..ah_f, fps: 240, frames: 241, swap_ms: 1 }, true),
      (Shot { ..ah_f, fps: 28, frames: 29, swap_ms: 10_000 }, false),
      (Shot { ..ah_f, fps: 28, frames: 29 }, true),   // The default is under 35.7 ms,
      (Shot { ..ah_f, fps: 29, frames: 30 }, false),  // and over 34.5 ms.
    ] {
      put_shot(shot)
      expect swaps_for_f() == is_swapped
    }
  })
}

test "a shot keeps its swap_ms through other edits, refused values and a power failure" {
  with_server(() => {
    put_puppet(fox)
    put_shot(Shot { ..ah_f, swap_ms: 101 })
    shoot("s1", [(1, "wide")])
    put_puppet(Puppet { ..fox, mouths: [shut, teeth, Mouth { ..wide, near: ["AE"] }] })
    for bad in ["0", "10001", "35.5"] {
      reply = call("put_shot", ah_f.args_with("swap_ms", bad))
      expect is_refused(reply, "bad_request") and reply.contains("swap_ms")
    }

    restart_after_power_cut()
    expect not swaps_for_f()
  })
}

test "a pin that opens the lips on an M is a conflict until it's taken out" {
  with_server(() => {
    set_up(["s1"])
    pin("s1", [(2, "wide")])
    chart = chart_of("s1")
    expect chart.contains(`{"frame":2,"sound":"M","mouth":"wide","fixed":"pinned"}`)
    expect chart.contains(
      `[{"frame":2,"sound":"M","start_ms":125,"mouth":"wide","cause":"pinned"}]`
    )

    expect is_result(call("unpin", `{"shot":"s1","frames":[2]}`))
    expect mouths_in(chart_of("s1")) == "wide shut teeth teeth"
  })
}

test "a call that's refused partway changes nothing" {
  with_server(() => {
    set_up(["s1"])
    expect is_refused(call("shoot", placing("s1", [(1, "teeth"), (1, "shut")])), "frame_shot")
    expect mouths_in(chart_of("s1")) == "wide shut teeth teeth"
  })
}

test "when animators shoot one frame at once with different mouths, just one succeeds" {
  with_server(() => {
    set_up(["s1"])
    mouths = ["shut", "wide", "teeth"]
    replies = simulate(only: [], () => tasks.map(mouths, mouth => {
      call("shoot", placing("s1", [(1, mouth)]), from: mouth)
    }))

    winner = replies.find_where(reply => is_result(reply)) else panic("nobody succeeded")
    expect replies.count(reply => is_refused(reply, "frame_shot")) == 2
    expect mouths_in(chart_of("s1")) == "{mouths[winner]} shut teeth teeth"
  })
}

test "whatever fails, frames are shot all together or not at all, and confirmed ones are kept" {
  with_server(() => {
    set_up(["s1"])
    reply = simulate(() => call("shoot", placing("s1", [(1, "shut"), (4, "wide")])))

    mouths = mouths_in(chart_of("s1", from: "after"))
    was_saved = mouths == "shut shut teeth wide"
    was_dropped = mouths == "wide shut teeth teeth"
    expect (was_saved and not is_refused(reply, "not_saved"))
      or (was_dropped and not is_result(reply))
  })
}

test "puppets and shots are listed until they're removed" {
  with_server(() => {
    set_up(["s2", "s1"])
    expect call("remove_shot", only("s2")) == done
    expect call("list", "\{}")
      == `{"id":1,"result":{"puppets":["fox"],"shots":[{"shot":"s1","puppet":"fox","revision":2}]}}`
    expect call("remove_shot", only("s1")) == done
    expect call("remove_puppet", `{"puppet":"fox"}`) == done
    expect call("list", "\{}") == `{"id":1,"result":{"puppets":[],"shots":[]}}`
  })
}

test "dialogue that can't be timed is refused" {
  with_server(() => {
    put_puppet(fox)
    for (shot, reason) in [
      (Shot { sounds: [], fps: 0 }, "fps"),
      (Shot { sounds: [], frames: 0 }, "frames"),
      (Shot { sounds: [], frames: 20_001 }, "frames"),
      (Shot { sounds: [("A", 0, 100), ("A", 99, 200)] }, "no overlaps"),
      (Shot { sounds: [("A", 99, 200), ("A", 0, 100)] }, "in order"),
      (Shot { sounds: [("A", 99, 200)], fps: 24, frames: 2 }, "after its last frame"),
      (Shot { sounds: [("A", 5, 5)] }, "end after it starts"),
      (Shot { sounds: [("A", -1, 5)] }, "start_ms"),
    ] {
      reply = call("put_shot", shot.args())
      expect is_refused(reply, "bad_request") and reply.contains(reason)
    }
  })
}

test "a call with bad arguments is told why, and the connection stays open" {
  with_server(() => {
    for (mouths, reason) in [
      (`[]`, "an available mouth"),
      (`[{"name":"a","available":false}]`, "an available mouth"),
      (`[{"name":"a"},{"name":"a"}]`, "the same name"),
      (`[{"name":""}]`, "1 to 64 bytes"),
      (`[{"name":"a","clsoed":true}]`, "clsoed"),
    ] {
      reply = call("put_puppet", "\{\"puppet\":\"fox\",\"mouths\":{mouths}}")
      expect reply.starts_with(`{"id":1,`) and is_refused(reply, "bad_request")
      expect reply.contains(reason)
    }

    expect is_refused(call("dance", "\{}"), "bad_request")
    put_puppet(fox)
  })
}

test "a call with no arguments can leave them out" {
  with_server(() => {
    expect send("ann", `{"id":1,"call":"view"}` + "\n") == done
    reply = send("ann", `{"id":1,"call":"chart"}` + "\n")
    expect reply.starts_with(`{"id":1,`) and is_refused(reply, "bad_request")
  })
}

test "a line that isn't a call closes the connection, and the lines after it aren't run" {
  with_server(() => {
    reply = write_bytes("stranger", "HELLO\n" + call_line(1, "put_puppet", fox.args()), 1s)
    lines = reply.bytes().utf8_lossy().lines().map(line => is_refused(line, "bad_request"))
    expect lines == [true] and reply.is_closed()
  })
}

test "a call whose line is never ended is refused, and isn't just dropped" {
  with_server(() => {
    set_up(["s1"])
    reply = write_bytes("bo", call_line(1, "shoot", placing("s1", [(1, "shut")])).trim_end(), 1m)
    expect is_refused(reply.bytes().utf8_lossy(), "bad_request") and reply.is_closed()
    expect mouths_in(chart_of("s1")) == "wide shut teeth teeth"
  })
}

test "an edit that can't be saved is refused, and works once there's room" {
  with_server(() => {
    set_disk_fault(:full)
    expect is_refused(call("put_puppet", fox.args()), "not_saved")
    set_disk_fault(:ok)
    put_puppet(fox)
  })
}

test "a chart isn't held back while the edits that were sent after it are saved" {
  with_server(() => {
    set_up(["s1"])
    set_disk_fault(:slow(500ms))
    edits = ["s2", "s3", "s4"].map(name => {
      call_line(2, "put_shot", Shot { name, sounds: amph }.args())
    })

    since = checkpoint()
    expect ids(exchange("ann", [call_line(1, "chart", only("s1"))] + edits, 1)) == [1]
    expect checkpoint().at - since.at < 500
  })
}

test "charts are still planned while the disk is full" {
  with_server(() => {
    set_up(["s1"])
    set_disk_fault(:full)
    restart_after_power_cut()
    expect mouths_in(chart_of("s1")) == "wide shut teeth teeth"
    expect is_refused(call("remove_shot", only("s1")), "not_saved")  // The disk is still full.
  })
}

test "with memory full, what doesn't fit is refused, and shots can still be removed" {
  with_server(() => {
    set_up(["s1", "s2"])
    chart = chart_of("s1")
    runtime.simulate_memory_shortage(true)
    expect is_refused(call("put_shot", Shot { name: "s3", sounds: amph }.args()), "not_saved")
    expect chart_of("s1") == chart

    restart_after_power_cut()
    expect is_refused(chart_of("s1"), "internal_error")
    expect is_refused(call("bring", `{"shots":["s1","s2"]}`), "internal_error")
    expect call("remove_shot", only("s2")) == done
    expect call("list", "\{}").contains(`"shots":[{"shot":"s1","puppet":"fox","revision":1}]`)

    runtime.simulate_memory_shortage(false)
    pin("s1", [(1, "wide")])
    expect mouths_in(chart_of("s1")) == mouths_in(chart)
  })
}

test "an idle connection stays open" {
  with_server(() => {
    put_puppet(fox)
    wait(2h)
    put_puppet(fox)
  })
}

test "a shutdown doesn't wait for an idle client" {
  with_server(() => {
    put_puppet(fox)
    since = checkpoint()
    send_sigterm()
    expect since.exit_codes() == [0]
    expect checkpoint().at - since.at < 1000
  })
}

// ## Speech that runs past the cut

test "speech after the cut doesn't take the last frame" {
  with_server(() => {
    put_puppet(fox)
    put_shot(Shot { sounds: [("F", 0, 399), ("AA", 399, 1000)] })
    chart = chart_of("s1")
    expect sounds_in(chart) == "F F F F" and mouths_in(chart) == "teeth teeth teeth teeth"
    expect chart.contains(`"swaps":0,"conflicts":[],"bring":["teeth"]`)
    expect chart.contains(`"unavailable":[]`)
  })
}

test "closed lips take the last frame, however little of their sound is before the cut" {
  with_server(() => {
    put_puppet(fox)
    put_shot(Shot { sounds: [("F", 0, 399), ("M", 399, 1000)] })
    chart = chart_of("s1")
    expect sounds_in(chart) == "F F F M" and mouths_in(chart) == "teeth teeth teeth shut"
    expect chart.contains(`"conflicts":[]`)
  })
}

test "of two sounds that are as long before the cut, the first wins" {
  with_server(() => {
    put_puppet(fox)
    put_shot(Shot { sounds: [("F", 320, 360), ("AA", 360, 900)] })
    chart = chart_of("s1")
    expect sounds_in(chart) == "rest rest rest F" and mouths_in(chart) == "shut shut shut teeth"
  })
}

// The cut is at 83⅓ ms, so the AA has 13⅓ ms.
test "the time of the cut isn't rounded" {
  with_server(() => {
    put_puppet(fox)
    put_shot(Shot { sounds: [("F", 57, 70), ("AA", 70, 500)], fps: 24, frames: 2 })
    shorter = chart_of("s1")
    expect sounds_in(shorter) == "rest AA" and mouths_in(shorter) == "shut wide"
    put_shot(Shot { sounds: [("F", 56, 70), ("AA", 70, 500)], fps: 24, frames: 2 })
    longer = chart_of("s1")
    expect sounds_in(longer) == "rest F" and mouths_in(longer) == "shut teeth"
  })
}

// ## Revisions

test "a shot's revision still rises after a puppet is removed, so its old chart isn't sent" {
  with_server(() => {
    put_puppet(fox)
    put_shot(Shot { sounds: [("F", 0, 800)], frames: 8 })
    expect chart_of("s1").contains(`"revision":1,`)
    put_puppet(owl)
    expect call("remove_puppet", `{"puppet":"owl"}`) == done

    put_shot(Shot { sounds: [("AA", 0, 800)], frames: 8 })
    again = chart_of("s1")
    expect again.contains(`"revision":2,`)
    expect mouths_in(again) == "wide wide wide wide wide wide wide wide"
  })
}

// ## Pins to lost mouths

// The shot s1 is all F. Frames 3 and 2 are pinned to wide, which then breaks.
fn pin_and_lose_wide() {
  put_puppet(fox)
  put_shot(Shot { sounds: [("F", 0, 400)] })
  pin("s1", [(3, "wide"), (2, "wide")])
  put_puppet(fox.with_lost("wide"))
}

const kit_with_lost_wide = `{"puppet":"fox","mouths":["teeth","wide"],"unavailable":["wide"]}`

test "a pin to a lost mouth is warned of until it's shot or taken out" {
  with_server(() => {
    pin_and_lose_wide()
    pinned = chart_of("s1")
    expect mouths_in(pinned) == "teeth wide wide teeth"
    expect pinned.contains(`"conflicts":[],"bring":["teeth","wide"]`)
    expect pinned.contains(`"unavailable":[{"frame":2,"mouth":"wide"},{"frame":3,"mouth":"wide"}]`)
    expect call("bring", `{"shots":["s1"]}`) == bring_reply([kit_with_lost_wide])

    shoot("s1", [(2, "wide")])
    expect chart_of("s1").contains(`"unavailable":[{"frame":3,"mouth":"wide"}]`)

    expect is_result(call("unpin", `{"shot":"s1","frames":[3]}`))
    unpinned = chart_of("s1")
    expect mouths_in(unpinned) == "teeth wide teeth teeth"
    expect unpinned.contains(`"bring":["teeth"]`) and unpinned.contains(`"unavailable":[]`)
    expect call("bring", `{"shots":["s1"]}`)
      == bring_reply([`{"puppet":"fox","mouths":["teeth"],"unavailable":[]}`])
  })
}

test "one puppet's lost mouth isn't confused with another's of the same name" {
  with_server(() => {
    pin_and_lose_wide()
    put_puppet(owl)
    put_shot(Shot { name: "s2", puppet: "owl", sounds: [("AA", 0, 400)] })
    expect call("bring", `{"shots":["s1","s2"]}`)
      == bring_reply([kit_with_lost_wide, `{"puppet":"owl","mouths":["wide"],"unavailable":[]}`])
  })
}

test "a pin can be both a conflict and unavailable, and finding its mouth leaves the conflict" {
  with_server(() => {
    put_puppet(fox)
    put_shot(Shot { sounds: [("M", 0, 100), ("F", 100, 400)] })
    put_puppet(fox.with_lost("wide"))
    pin("s1", [(1, "wide")])
    conflicts = `"conflicts":[{"frame":1,"sound":"M","start_ms":0,"mouth":"wide","cause":"pinned"}]`
    lost = chart_of("s1")
    expect lost.contains(conflicts) and lost.contains(`"unavailable":[{"frame":1,"mouth":"wide"}]`)

    restart_after_power_cut()
    expect chart_of("s1") == lost

    put_puppet(fox)
    found = chart_of("s1")
    expect found.contains(conflicts) and found.contains(`"unavailable":[]`)
  })
}

// ## Steps and poses

const f_ah = Shot { sounds: [("F", 0, 280), ("AA", 280, 600)], frames: 6 }

test "a shot on twos swaps between poses, and with no steps its chart is as it was" {
  with_server(() => {
    put_puppet(fox)
    put_shot(f_ah)
    plain = chart_of("s1")
    put_steps("s1", twos)
    on_twos = chart_of("s1")
    expect poses_in(on_twos) == "1 1 2 2 3 3" and sounds_in(on_twos) == "F F AA AA AA AA"
    expect mouths_in(on_twos) == "teeth teeth wide wide wide wide"
    expect on_twos.contains(`"swaps":1,`) and on_twos.contains(`"steps":[{"frame":1,"on":2}]`)
    expect on_twos.contains(`"revision":2,`)
    expect call("put_steps", steps_args("s1", twos)) == revised(2)

    expect call("put_steps", steps_args("s1", [])) == revised(3)
    ones = chart_of("s1")
    expect sounds_in(ones) == "F F F AA AA AA"
    expect mouths_in(ones) == "teeth teeth teeth wide wide wide"
    expect not ones.contains("steps") and not ones.contains("pose")
    expect ones == plain.replace(`"revision":1`, `"revision":3`)
  })
}

test "mixed steps are kept through refused ones and a power failure" {
  with_server(() => {
    put_puppet(fox)
    put_shot(Shot { sounds: [("F", 0, 1000)], frames: 10 })
    put_steps("s1", twos)
    put_steps("s1", [(2, 2), (5, 1), (7, 3)])
    chart = chart_of("s1")
    expect poses_in(chart) == "1 2 2 3 4 5 6 6 6 7"

    for step in [(1, 5), (1, 0), (0, 2), (20_001, 2)] {
      expect is_refused(call("put_steps", steps_args("s1", [step])), "bad_request")
    }

    expect is_refused(call("put_steps", steps_args("s1", [(3, 2), (3, 1)])), "bad_request")
    expect is_refused(call("put_steps", steps_args("s1", [(1, 2), (11, 1)])), "no_such_frame")
    expect is_refused(call("put_steps", only("s1")), "bad_request")
    expect is_refused(call("put_steps", steps_args("s9", [(3, 2), (2, 1)])), "bad_request")
    expect is_refused(call("put_steps", steps_args("s9", [(11, 1)])), "no_such_shot")
    expect is_refused(call("put_steps", steps_args("s9", [])), "no_such_shot")
    expect chart_of("s1") == chart

    restart_after_power_cut()
    expect chart_of("s1") == chart
  })
}

test "a short M closes a whole pose, and one open frame makes a conflict on both" {
  with_server(() => {
    put_puppet(fox)
    put_shot(Shot { sounds: [("AA", 0, 180), ("M", 180, 220), ("AA", 220, 600)], frames: 6 })
    put_steps("s1", twos)
    free = chart_of("s1")
    expect sounds_in(free) == "AA AA M M AA AA"
    expect mouths_in(free) == "wide wide shut shut wide wide" and has_conflicts(free, [])

    pin("s1", [(4, "wide")])
    pinned = chart_of("s1")
    expect mouths_in(pinned) == "wide wide wide wide wide wide" and pinned.count(`"fixed"`) == 1
    expect pinned.contains(`{"frame":4,"pose":2,"sound":"M","mouth":"wide","fixed":"pinned"}`)
    expect has_conflicts(pinned, [3, 4].map(frame => m_conflict(frame, 180, "wide", "pinned")))

    shoot("s1", [(3, "wide")])
    shot = chart_of("s1")
    expect has_conflicts(shot, [3, 4].map(frame => m_conflict(frame, 180, "wide", "shot")))
  })
}

test "steps can change over shot frames, unless a pose would have two mouths" {
  with_server(() => {
    put_puppet(fox)
    put_shot(f_ah)
    put_steps("s1", twos)
    shoot("s1", [(1, "wide")])
    expect mouths_in(chart_of("s1")) == "wide wide wide wide wide wide"
    expect is_refused(call("shoot", placing("s1", [(2, "teeth")])), "frame_shot")

    put_steps("s1", [(1, 2), (2, 2)])
    shifted = chart_of("s1")
    expect poses_in(shifted) == "1 2 2 3 3 4" and sounds_in(shifted) == "F F F AA AA AA"
    expect mouths_in(shifted) == "wide teeth teeth wide wide wide"
    shoot("s1", [(2, "teeth")])

    before = chart_of("s1")
    expect is_refused(call("put_steps", steps_args("s1", twos)), "frame_shot")
    expect chart_of("s1") == before
  })
}

test "a pose can't be pinned to two mouths, and a lost one is warned of on its unshot frames" {
  with_server(() => {
    put_puppet(fox)
    put_shot(Shot { sounds: [("F", 0, 600)], frames: 6 })
    put_steps("s1", twos)
    free = chart_of("s1")
    expect is_refused(call("pin", placing("s1", [(3, "wide"), (4, "shut")])), "frame_pinned")
    expect chart_of("s1") == free

    pin("s1", [(3, "wide")])
    put_puppet(fox.with_lost("wide"))
    pinned = chart_of("s1")
    expect mouths_in(pinned) == "teeth teeth wide wide teeth teeth"
    expect pinned.contains(`"unavailable":[{"frame":3,"mouth":"wide"},{"frame":4,"mouth":"wide"}]`)

    shoot("s1", [(3, "wide")])
    expect chart_of("s1").contains(`"unavailable":[{"frame":4,"mouth":"wide"}]`)
    expect call("bring", `{"shots":["s1"]}`) == bring_reply([kit_with_lost_wide])
  })
}

test "a wrong mouth costs each frame of its pose" {
  with_server(() => {
    put_puppet(fox)
    shot = Shot { sounds: [("AA", 0, 200), ("F", 200, 400), ("AA", 400, 600)], frames: 6 }
    put_shot(shot)
    put_steps("s1", twos)
    put_shot(Shot { ..shot, swap_ms: 80 })
    expect mouths_in(chart_of("s1")) == "wide wide teeth teeth wide wide"

    put_steps("s1", [(1, 2), (4, 3)])
    chart = chart_of("s1")
    expect poses_in(chart) == "1 1 2 3 3 3" and sounds_in(chart) == "AA AA F AA AA AA"
    expect mouths_in(chart) == "wide wide wide wide wide wide"
  })
}

test "steps that are cut off are gone for good, and the rest go with their shot" {
  with_server(() => {
    put_puppet(fox)
    put_shot(f_ah)
    put_steps("s1", twos)
    on_twos = chart_of("s1")
    put_steps("s1", [(1, 2), (5, 1)])
    expect poses_in(chart_of("s1")) == "1 1 2 2 3 4"

    put_shot(Shot { ..f_ah, frames: 3 })
    short = chart_of("s1")
    expect short.contains(`"steps":[{"frame":1,"on":2}]`) and poses_in(short) == "1 1 2"
    expect sounds_in(short) == "F F F" and mouths_in(short) == "teeth teeth teeth"
    put_shot(f_ah)
    expect chart_of("s1") == on_twos.replace(`"revision":2`, `"revision":5`)

    expect call("remove_shot", only("s1")) == done
    put_shot(f_ah)
    again = chart_of("s1")
    expect sounds_in(again) == "F F F AA AA AA" and not again.contains("steps")
  })
}

test "sounds that share a pose each get a conflict on each of its frames" {
  with_server(() => {
    put_puppet(fox)
    put_shot(Shot { sounds: [("M", 0, 30), ("M", 30, 80)], fps: 24, frames: 2 })
    put_steps("s1", twos)
    put_puppet(fox.with_lost("shut"))
    chart = chart_of("s1")
    conflicts = [(1, 0), (2, 0), (1, 30), (2, 30)].map(((frame, start_ms)) => {
      m_conflict(frame, start_ms, "teeth", "no_closed_mouth")
    })

    expect has_conflicts(chart, conflicts) and mouths_in(chart) == "teeth teeth"
  })
}

test "when steps race with two shoots that they'd put in one pose, just one call is refused" {
  with_server(() => {
    put_puppet(fox)
    put_shot(Shot { sounds: [("F", 0, 200)], frames: 2 })
    lines = [
      call_line(1, "put_steps", steps_args("s1", twos)),
      call_line(1, "shoot", placing("s1", [(1, "wide")])),
      call_line(1, "shoot", placing("s1", [(2, "shut")])),
    ]
    replies = simulate(only: [], () => tasks.map_index(3, at => send("client-{at}", lines[at])))

    loser =
      replies.find_where(reply => is_refused(reply, "frame_shot")) else panic("none was refused")
    expect replies.count(reply => is_result(reply)) == 2
    expect mouths_in(chart_of("s1")) == ["wide shut", "shut shut", "wide wide"][loser]
  })
}

test "whatever fails, steps are replaced whole or not at all, and confirmed ones are kept" {
  with_server(() => {
    put_puppet(fox)
    put_shot(f_ah)
    put_steps("s1", twos)
    reply = simulate(() => call("put_steps", steps_args("s1", [(1, 3), (4, 1)])))

    poses = poses_in(chart_of("s1", from: "after"))
    expect (poses == "1 1 1 2 3 4" and not is_refused(reply, "not_saved"))
      or (poses == "1 1 2 2 3 3" and not is_result(reply))
  })
}

// ## Mouths that lead the sound

const late_f_ah = Shot { sounds: [("F", 200, 400), ("AA", 400, 700)], frames: 8 }

test "a lead is saved with its shot, and leaving it out is the same as a lead of 0" {
  with_server(() => {
    put_puppet(fox)
    put_shot(Shot { ..late_f_ah, lead: 2 })
    led = chart_of("s1")
    expect sounds_in(led) == "F F AA AA AA rest rest rest"
    expect mouths_in(led) == "teeth teeth wide wide wide shut shut shut"
    expect led.contains(`"swaps":2,`) and led.ends_with(`"lead_frames":2}}}`)
    expect call("bring", `{"shots":["s1"]}`)
      == bring_reply([`{"puppet":"fox","mouths":["teeth","wide","shut"],"unavailable":[]}`])

    expect call("put_shot", Shot { ..late_f_ah, lead: 2 }.args()) == revised(1)
    restart_after_power_cut()
    expect chart_of("s1") == led

    expect call("put_shot", late_f_ah.args()) == revised(2)
    plain = chart_of("s1")
    expect sounds_in(plain) == "rest rest F F AA AA AA rest" and not plain.contains("lead")
    put_shot(Shot { ..late_f_ah, lead: 0 })
    expect chart_of("s1") == plain
  })
}

test "a lead needn't be a whole number of milliseconds" {
  with_server(() => {
    put_puppet(fox)
    sounds: Sounds = [("F", 104, 146), ("AA", 146, 250)]
    put_shot(Shot { sounds, fps: 24, frames: 8 })
    expect sounds_in(chart_of("s1")) == "rest rest F F AA AA rest rest"
    put_shot(Shot { sounds, fps: 24, frames: 8, lead: 1 })
    led = chart_of("s1")
    expect sounds_in(led) == "rest F F AA AA rest rest rest"
    expect mouths_in(led) == "shut teeth teeth wide wide shut shut shut"
  })
}

test "what moves before the first frame is cut off" {
  with_server(() => {
    put_puppet(fox)
    put_shot(Shot { sounds: [("F", 0, 230), ("AA", 300, 500)], frames: 8, lead: 2 })
    expect sounds_in(chart_of("s1")) == "F AA AA rest rest rest rest rest"
    for change in [230, 200] {
      put_shot(Shot { sounds: [("F", 0, change), ("AA", change, 400)], frames: 8, lead: 2 })
      expect sounds_in(chart_of("s1")) == "AA AA rest rest rest rest rest rest"
    }
  })
}

test "closed lips that a lead moves out of the shot fall on frame 1" {
  with_server(() => {
    put_puppet(fox)
    put_shot(Shot { sounds: [("M", 0, 80), ("AA", 80, 500)], frames: 8, lead: 2 })
    free = chart_of("s1")
    expect sounds_in(free) == "M AA AA rest rest rest rest rest"
    expect mouths_in(free) == "shut wide wide shut shut shut shut shut" and has_conflicts(free, [])

    pin("s1", [(1, "wide")])
    expect has_conflicts(chart_of("s1"), [m_conflict(1, 0, "wide", "pinned")])
  })
}

test "closed lips that a lead moves out of the shot get all of the first pose" {
  with_server(() => {
    put_puppet(fox)
    put_shot(Shot { sounds: [("M", 0, 80), ("AA", 80, 600)], frames: 8, lead: 2 })
    put_steps("s1", twos)
    free = chart_of("s1")
    expect sounds_in(free) == "M M AA AA rest rest rest rest"
    expect mouths_in(free) == "shut shut wide wide shut shut shut shut"

    shoot("s1", [(2, "wide")])
    shot = chart_of("s1")
    expect mouths_in(shot) == "wide wide wide wide shut shut shut shut"
    expect has_conflicts(shot, [1, 2].map(frame => m_conflict(frame, 0, "wide", "shot")))
  })
}

test "closed lips that a lead moves out of the shot have no length, and each get a conflict" {
  (m_end, winner) = each((180, "B"), (230, "M"))
  with_server(() => {
    put_puppet(fox)
    put_shot(Shot {
      sounds: [("B", 0, 50), ("M", 100, m_end), ("AA", m_end, 500)],
      frames: 8,
      lead: 2,
    })

    pin("s1", [(1, "wide")])
    chart = chart_of("s1")
    expect sounds_in(chart) == "{winner} AA AA rest rest rest rest rest"
    b_conflict = `{"frame":1,"sound":"B","start_ms":0,"mouth":"wide","cause":"pinned"}`
    expect has_conflicts(chart, [b_conflict, m_conflict(1, 100, "wide", "pinned")])
  })
}

test "a lead moves the sounds over poses that stay where they are" {
  with_server(() => {
    put_puppet(fox)
    sounds: Sounds = [("AA", 100, 380), ("M", 380, 420), ("AA", 420, 700)]
    put_shot(Shot { sounds, frames: 8 })
    put_steps("s1", twos)
    expect sounds_in(chart_of("s1")) == "AA AA AA AA M M rest rest"
    put_shot(Shot { sounds, frames: 8, lead: 1 })
    led = chart_of("s1")
    expect poses_in(led) == "1 1 2 2 3 3 4 4" and sounds_in(led) == "AA AA M M AA AA rest rest"
    expect mouths_in(led) == "wide wide shut shut wide wide shut shut" and has_conflicts(led, [])
  })
}

test "a lead can change over fixed frames, and a conflict has the start that was sent" {
  with_server(() => {
    put_puppet(fox)
    sounds: Sounds = [("AA", 200, 400), ("M", 400, 500), ("AA", 500, 700)]
    put_shot(Shot { sounds, frames: 8 })
    shoot("s1", [(3, "wide")])
    pin("s1", [(5, "shut")])
    expect has_conflicts(chart_of("s1"), [])

    put_shot(Shot { sounds, frames: 8, lead: 2 })
    led = chart_of("s1")
    expect sounds_in(led) == "AA AA M AA AA rest rest rest"
    expect mouths_in(led) == "wide wide wide wide shut shut shut shut"
    expect led.contains(`{"frame":3,"sound":"M","mouth":"wide","fixed":"shot"}`)
    expect led.contains(`{"frame":5,"sound":"AA","mouth":"shut","fixed":"pinned"}`)
    expect has_conflicts(led, [m_conflict(3, 400, "wide", "shot")])
  })
}

test "a lead is a whole number up to 12, and the dialogue is checked as it was sent" {
  with_server(() => {
    put_puppet(fox)
    put_shot(Shot { ..late_f_ah, lead: 2 })
    led = chart_of("s1")
    for bad in ["-1", "13", "1.5", `"2"`, "true", "null"] {
      reply = call("put_shot", late_f_ah.args_with("lead_frames", bad))
      expect is_refused(reply, "bad_request") and reply.contains("lead_frames")
    }

    too_late = Shot { ..late_f_ah, sounds: late_f_ah.sounds + [("AA", 800, 900)], lead: 2 }
    expect is_refused(call("put_shot", too_late.args()), "bad_request")
    expect chart_of("s1") == led

    put_shot(Shot { ..late_f_ah, lead: 12 })
    silent = chart_of("s1")
    expect sounds_in(silent) == "rest rest rest rest rest rest rest rest"
    expect mouths_in(silent) == "shut shut shut shut shut shut shut shut"
  })
}

test "a sound that reaches the cut is held to it, however far it runs past" {
  with_server(() => {
    put_puppet(fox)
    for end_ms in [800, 810, 1000] {
      put_shot(Shot { sounds: [("AA", 400, end_ms)], frames: 8, lead: 2 })
      held = chart_of("s1")
      expect sounds_in(held) == "rest rest AA AA AA AA AA AA"
      expect mouths_in(held) == "shut shut wide wide wide wide wide wide"
      put_shot(Shot { sounds: [("AA", 400, end_ms)], frames: 8, lead: 12 })
      expect mouths_in(chart_of("s1")) == "wide wide wide wide wide wide wide wide"
    }
  })
}

// At 24 frames a second, the cut is at 333⅓ ms.
test "a sound that ends just short of the cut isn't held" {
  with_server(() => {
    put_puppet(fox)
    put_shot(Shot { sounds: [("AA", 400, 799)], frames: 8, lead: 2 })
    expect mouths_in(chart_of("s1")) == "shut shut wide wide wide wide shut shut"
    put_shot(Shot { sounds: [("AA", 125, 334)], fps: 24, frames: 8, lead: 2 })
    expect mouths_in(chart_of("s1")) == "shut wide wide wide wide wide wide wide"
    put_shot(Shot { sounds: [("AA", 125, 333)], fps: 24, frames: 8, lead: 2 })
    expect mouths_in(chart_of("s1")) == "shut wide wide wide wide wide shut shut"
  })
}

test "closed lips that are held to the cut get a conflict there" {
  with_server(() => {
    put_puppet(fox)
    put_shot(Shot { sounds: [("AA", 400, 700), ("M", 700, 1000)], frames: 8, lead: 2 })
    expect sounds_in(chart_of("s1")) == "rest rest AA AA AA M M M"
    pin("s1", [(8, "wide")])
    expect has_conflicts(chart_of("s1"), [m_conflict(8, 700, "wide", "pinned")])
  })
}

test "when leads race with a shoot, all are accepted and the later lead stays" {
  with_server(() => {
    put_puppet(fox)
    put_shot(Shot { ..late_f_ah, lead: 0 })
    lines = [
      call_line(1, "put_shot", Shot { ..late_f_ah, lead: 1 }.args()),
      call_line(1, "put_shot", Shot { ..late_f_ah, lead: 2 }.args()),
      call_line(1, "shoot", placing("s1", [(1, "wide")])),
    ]
    replies = simulate(only: [], () => tasks.map_index(3, at => send("client-{at}", lines[at])))

    revisions = replies.map(reply => json.parse(reply).at("result").at("revision").int())
    expect revisions.sorted() == [2, 3, 4]
    expect mouths_in(chart_of("s1"))
      == if revisions[0] > revisions[1] {
        "wide teeth teeth wide wide wide shut shut"
      } else {
        "wide teeth wide wide wide shut shut shut"
      }
  })
}

// ## Waiting for the planner

// The slow server panics when it plans a shot of this length.
const unlucky_frames = 13

// Planning takes no time in a scene, so these tests make each plan take ten seconds.
fn plan_slowly(scene: Scene) -> Chart? {
  if tasks.sleep(10s) is not :woke { return none }
  if scene.dialogue.frames == unlucky_frames { panic("this shot is unlucky") }
  scene.chart()
}

fn with_slow_server(scenario: fn()) {
  scenarios.run(
    () => {
      serve(plan_slowly) catch _ { return 1 }
      0
    },
    settings: ["--listen", "127.0.0.1:8090"],
    scenario,
  )
}

test "a call that waits for a chart doesn't hold up later calls, and gets their edits" {
  with_slow_server(() => {
    set_up(["s1"])
    replies = exchange(
      "ann",
      [
        call_line(1, "chart", only("s1")),
        call_line(2, "shoot", placing("s1", [(1, "shut")])),
        call_line(3, "chart", only("missing")),
      ],
      3,
    )
    expect ids(replies) == [2, 3, 1]
    expect mouths_in(replies[2]) == "shut shut teeth teeth"
  })
}

test "shots are planned before anyone asks for them" {
  with_slow_server(() => {
    set_up(["s1", "s2"])
    wait(25s)
    since = checkpoint()
    for shot in ["s2", "s1"] { expect is_result(chart_of(shot)) }
    expect checkpoint().at - since.at < 1000
  })
}

// The planner is busy with s1 when these calls arrive. Each chart call's id is its shot's number.
fn ask_for(numbers: [Int]) -> List<Text> {
  numbers.map(number => call_line(number, "chart", only("s{number}")))
}

test "the viewed shot is planned first, then those that are asked for, and then the rest" {
  with_slow_server(() => {
    set_up(["s1", "s2", "s3", "s4", "s5"])
    since = checkpoint()
    replies = exchange("ann", ask_for([3, 4, 5]) + [call_line(0, "view", only("s5"))], 4)
    expect ids(replies) == [0, 5, 3, 4]
    expect checkpoint().at - since.at < 41_000  // That's four plans, so s2 wasn't among them.
  })
}

test "of the shots that are asked for, the one that was edited longest ago is planned first" {
  with_slow_server(() => {
    set_up(["s1", "s3", "s4", "s2"])
    expect ids(exchange("ann", ask_for([4, 2, 3]), 3)) == [3, 4, 2]
  })
}

test "scrubbing to another shot moves that one to the front" {
  with_slow_server(() => {
    set_up(["s1", "s2", "s3", "s4", "s5"])
    expect ids(exchange("ann", ask_for([1, 2, 3, 4, 5]) + [call_line(0, "view", only("s4"))], 2))
      == [0, 1]
    expect ids(exchange("ann", [call_line(0, "view", only("s5"))], 2)) == [0, 4]
    expect ids(exchange("ann", [], 3)) == [5, 2, 3]
  })
}

test "one animator's viewed shot comes before another's background shots, while it's viewed" {
  ending = each("still viewing", "stops viewing", "disconnects")
  with_slow_server(() => {
    set_up(["s1", "s2", "s3"])
    expect is_refused(call("view", only("s9"), from: "bo"), "no_such_shot")
    expect call("view", only("s3"), from: "bo") == done
    if ending == "stops viewing" { expect call("view", "\{}", from: "bo") == done }
    if ending == "disconnects" { close("bo") }
    expect ids(exchange("ann", ask_for([2, 3]), 2))
      == if ending == "still viewing" { [3, 2] } else { [2, 3] }
  })
}

test "a canceled call gets one reply, and stops being urgent" {
  with_slow_server(() => {
    set_up(["s1", "s2", "s3"])
    since = checkpoint()
    cancel = call_line(0, "cancel", `{"id":2}`)
    replies = exchange("ann", ask_for([2, 3]) + [cancel, cancel], 4)
    expect ids(replies) == [2, 0, 0, 3] and is_refused(replies[0], "canceled")
    expect checkpoint().at - since.at < 21_000
    wait(20s)
    expect send("ann", "") == ""
  })
}

test "a call that has been answered stops being urgent" {
  with_slow_server(() => {
    set_up(["s1", "s2", "s3", "s4"])
    expect is_result(exchange("bo", [call_line(1, "bring", `{"shots":["s2","s3"]}`)], 1)[0])
    wait(1m)

    put_puppet(Puppet { ..fox, mouths: [shut, Mouth { ..teeth, name: "bite" }, wide] })
    since = checkpoint()
    expect ids(exchange("ann", ask_for([4]), 1)) == [4]
    expect checkpoint().at - since.at < 21_000  // That's s1, which had begun, and then s4.
  })
}

test "the list to bring waits for all of its shots, and leaves out what's been shot" {
  with_slow_server(() => {
    set_up(["s1", "s2"])
    put_puppet(owl)
    put_shot(Shot { name: "s3", puppet: "owl", sounds: amph })
    shoot("s1", [(1, "wide"), (2, "shut")])
    shoot("s2", [(1, "wide")])

    expect exchange("ann", [call_line(1, "bring", `{"shots":["s1","s3","s2","s1"]}`)], 1) == [
      `{"id":1,"result":{"puppets":[{"puppet":"fox","mouths":["teeth","shut"],"unavailable":[]},`
        + `{"puppet":"owl","mouths":["wide","shut","teeth"],"unavailable":[]}]}}`,
    ]
    expect call("bring", `{"shots":[]}`) == `{"id":1,"result":{"puppets":[]}}`
    expect is_refused(call("bring", `{"shots":["s1","s9"]}`), "no_such_shot")
  })
}

test "a list to bring comes as soon as its last shot is planned, whichever that turns out to be" {
  (meanwhile, plan_count) = each(
    (call_line(1, "view", only("s3")), 3),
    (call_line(1, "shoot", placing("s1", [(1, "wide")])), 4),
    (call_line(1, "shoot", placing("s3", [(1, "wide")])), 3),
  )
  with_slow_server(() => {
    set_up(["s1", "s2", "s3", "s4"])
    since = checkpoint()
    for client in ["bo", "cy"] {
      bring = call_line(1, "bring", `{"shots":["s3","s1","s2"]}`)
      expect write_bytes(client, bring, 1s).bytes() == ""
    }

    expect is_result(send("ann", meanwhile))
    for client in ["bo", "cy"] {
      expect is_result(exchange(client, [], 1)[0])
      expect (checkpoint().at - since.at - 10_000 * plan_count).abs() < 1_000
    }
  })
}

test "a connection can wait for 1,000 shots at a time" {
  with_slow_server(() => {
    set_up(["s1"])
    bring = call_line(7, "bring", "\{\"shots\":{json.encode(List<Text>.filled(999, "s1"))}}")
    replies = exchange("ann", [bring] + ask_for([1, 1]), 3)
    expect is_refused(replies[0], "full") and is_result(replies[1]) and is_result(replies[2])
  })
}

test "a call that's waiting for a shot is refused when the shot is removed" {
  with_slow_server(() => {
    set_up(["s1"])
    since = checkpoint()
    replies = exchange("ann", ask_for([1]) + [call_line(0, "remove_shot", only("s1"))], 2)
    expect ids(replies) == [0, 1] and is_refused(replies[1], "no_such_shot")
    expect checkpoint().at - since.at < 1000
  })
}

test "a call that's waiting for a shot is refused when another animator removes it" {
  with_slow_server(() => {
    set_up(["s1", "s2"])
    expect write_bytes("bo", call_line(1, "chart", only("s2")), 1s).bytes() == ""
    expect call("remove_shot", only("s2")) == done
    expect is_refused(exchange("bo", [], 1)[0], "no_such_shot")
  })
}

test "a panic in planning fails just that shot, until it's edited" {
  sim.allow_panics(1)
  with_slow_server(() => {
    set_up(["s1"])
    put_shot(Shot { name: "s2", sounds: [], frames: unlucky_frames })
    replies =
      exchange("ann", [call_line(1, "chart", only("s1")), call_line(2, "chart", only("s2"))], 2)
    expect is_result(replies[0]) and is_refused(replies[1], "internal_error")
    expect is_refused(call("bring", `{"shots":["s1","s2"]}`), "internal_error")

    put_shot(Shot { name: "s2", sounds: amph })
    expect is_result(exchange("ann", [call_line(1, "chart", only("s2"))], 1)[0])
  })
}

test "a shutdown doesn't wait for the planner" {
  with_slow_server(() => {
    set_up(["s1"])
    expect exchange(
      "ann",
      [call_line(1, "chart", only("s1")), call_line(2, "dance", "\{}")],
      1,
    ).size == 1
    since = checkpoint()
    send_sigterm()
    expect since.exit_codes() == [0]
    expect checkpoint().at - since.at < 1000
  })
}

test "a chart that's asked for after a shoot has that frame, whatever else is being shot" {
  with_server(() => {
    set_up(["s1"])
    charts = simulate(only: [], () => tasks.map_index(3, at => {
      shoot = call_line(1, "shoot", placing("s1", [(at + 1, "wide")]))
      exchange("client-{at}", [shoot, call_line(2, "chart", only("s1"))], 2)[1]
    }))

    for at, chart in charts { expect mouths_in(chart).words().get(at) == "wide" }
    expect mouths_in(chart_of("s1")) == "wide wide wide teeth"
  })
}

// ## The server against a model of the spec's rules

type Shape = shut | wide | teeth
type SmallFrame = Int where 1 <= it <= 4

type Action =
  | pin(SmallFrame, Shape)
  | shoot(SmallFrame, Shape)
  | unpin(SmallFrame)
  | own_all
  | give_away(Shape)
  | lose_shut
  | cut_to(SmallFrame)
  | step_from(SmallFrame, PoseLength)
  | clear_steps
  | lead_by(LeadFrames)
  | power_cut

type Actions = List<Action> where it.size <= 12

// One shot, which is an M on its first pose and then an AA, whatever its lead.
data Model {
  owned: List<Shape> = [:shut, :wide, :teeth],
  has_lost_shut: Bool = false,
  frames: Int = 4,
  pinned: Map<Int, Shape> = Map(),
  shot: Map<Int, Shape> = Map(),
  steps: List<(Int, Int)> = [],
  lead: Int = 0,
}

fn Model.fixed(self, frame: Int) -> Shape? { @shot.get(frame) else @pinned.get(frame) }

fn Model.pose_start(self, frame: Int) -> Int {
  (from, on) = @steps.last_where(step => step.0 <= frame) else return frame
  var first = from
  while first + on <= frame { first += on }
  first
}

fn Model.pose(self, frame: Int) -> List<Int> {
  [1, 2, 3, 4].filter(other => other <= @frames and @pose_start(other) == @pose_start(frame))
}

fn Model.fixed_in_pose(self, frame: Int) -> Set<Shape> {
  Set.of(@pose(frame).filter_map(other => @fixed(other)))
}

fn Model.steps_ending_with(self, frame: Int, on: Int) -> List<(Int, Int)> {
  @steps.filter(step => step.0 < frame) + [(frame, on)]
}

// Returns the model after an action, or none if that has to be refused.
fn Model.after(self, action: Action) -> Model? {
  var next = copy self
  match action {
    :pin(frame, shape) | :shoot(frame, shape) => {
      if @fixed(frame) is some(was) and was != shape { return none }
      if action is :pin(_, _) { next.pinned[frame] = shape } else { next.shot[frame] = shape }
    }
    :unpin(frame) => {
      if frame > @frames or @shot.has(frame) { return none }
      next.pinned.swap_remove(frame)
    }
    :own_all => next = Model { ..next, owned: [:shut, :wide, :teeth], has_lost_shut: false }
    :give_away(shape) => next.owned = Shape.all.filter(other => other != shape)
    :lose_shut => next.has_lost_shut = true
    :cut_to(frames) => next = Model {
      ..next,
      frames,
      steps: @steps.filter(step => step.0 <= frames),
    }
    :step_from(frame, on) => {
      if frame > @frames { return none }
      next.steps = @steps_ending_with(frame, on)
    }
    :clear_steps => next.steps = []
    :lead_by(lead) => next.lead = lead
    :power_cut => {}
  }

  for frame in 1..=4 {
    if next.fixed_in_pose(frame).size > 1 { return none }
    if next.fixed(frame) is some(shape) and (frame > next.frames or not next.owned.has(shape)) {
      return none
    }
  }

  next
}

fn Model.puppet(self) -> Puppet {
  mouths = @owned.map(shape => match shape {
    :shut => Mouth { name: "shut", closed: true, available: not @has_lost_shut }
    :wide => Mouth { name: "wide", sounds: ["AA", "M"] }
    :teeth => Mouth { name: "teeth" }
  })

  Puppet { ..fox, mouths }
}

fn Model.shot_to_put(self) -> Shot {
  Shot { sounds: [("M", 0, 9), ("AA", 9, 900)], fps: 24, frames: @frames, lead: @lead }
}

// Returns whether the server accepted the action.
fn Model.perform(self, action: Action) -> Bool {
  is_result(match action {
    :pin(frame, shape) => call("pin", placing("s1", [(frame, shape.name)]))
    :shoot(frame, shape) => call("shoot", placing("s1", [(frame, shape.name)]))
    :unpin(frame) => call("unpin", "\{\"shot\":\"s1\",\"frames\":[{frame}]}")
    :own_all => call("put_puppet", Model {}.puppet().args())
    :give_away(shape) => call(
      "put_puppet",
      Model { ..self, owned: Shape.all.filter(other => other != shape) }.puppet().args(),
    )
    :lose_shut => call("put_puppet", Model { ..self, has_lost_shut: true }.puppet().args())
    :cut_to(frames) => call("put_shot", Shot { ..@shot_to_put(), frames }.args())
    :step_from(frame, on) => call("put_steps", steps_args("s1", @steps_ending_with(frame, on)))
    :clear_steps => call("put_steps", steps_args("s1", []))
    :lead_by(lead) => call("put_shot", Shot { ..@shot_to_put(), lead }.args())
    :power_cut => {
      restart_after_power_cut()
      return true
    }
  })
}

fn Model.check_chart(self, reply: Str) {
  shapes = mouths_in(reply).words().map(name => Shape.from_name(name) else panic("{reply}"))
  expect shapes.size == @frames and shapes.all(shape => @owned.has(shape))

  var needed = Set<Text>()
  for at, shape in shapes {
    expect shape == shapes[@pose_start(at + 1) - 1]
    if @fixed_in_pose(at + 1).keys().first() is some(fixed) {
      expect shape == fixed
    } else {
      expect shape != :shut or not @has_lost_shut
    }

    if not @shot.has(at + 1) { needed.add(shape.name) }
  }

  document = json.parse(reply)
  chart = document.at("result").at("chart")
  expect Set.of(chart.at("bring").items().map(mouth => mouth.text())) == needed
  expect chart.at("swaps").int() == shapes.chunks_by(shape => shape).size - 1
  expect if @lead == 0 {
    not reply.contains("lead")
  } else {
    chart.at("lead_frames").int() == @lead
  }

  warned = chart.at("unavailable").items()
  expect warned.all(pin => pin.at("mouth").text() == "shut")
  expect warned.map(pin => pin.at("frame").int()) == [1, 2, 3, 4].filter(frame => {
    frame <= @frames
      and @has_lost_shut
      and @fixed_in_pose(frame).has(:shut)
      and not @shot.has(frame)
  })

  causes = chart.at("conflicts").items().map(conflict => conflict.at("cause").text())
  if shapes[0] is :shut {
    expect causes == []
  } else if @fixed_in_pose(1).is_empty() {
    expect causes == List<Text>.filled(@pose(1).size, "no_closed_mouth")
    expect @has_lost_shut or not @owned.has(:shut)
  } else {
    cause = if @pose(1).any(frame => @shot.has(frame)) { "shot" } else { "pinned" }
    expect causes == List<Text>.filled(@pose(1).size, cause)
  }
}

test "whatever is done to a shot, its chart keeps the rules" (actions: Actions) {
  with_server(() => {
    var model = Model {}
    put_puppet(model.puppet())
    put_shot(model.shot_to_put())
    for action in actions {
      next = model.after(action)
      expect model.perform(action) == (next is not none)
      if next is some(changed) { model = changed }
      model.check_chart(chart_of("s1"))
    }
  })
}

// ## The list to bring against the charts

// Both puppets have the same names for their mouths.
table Take | puppet: Str {
  s1       | "fox"
  s2       | "owl"
  s3       | "fox"
}

data Progress { shot: Take, first: SmallFrame, last: SmallFrame, shape: Shape, is_pin: Bool }
type Workday = List<Progress> where it.size <= 8
type Takes = List<Take> where it.size <= 5

// Returns the reply that `bring` should give, going by just the rows of the shots' charts and the
// mouths that fox has lost.
fn list_from_charts(shots: [Take], lost: [Text]) -> Text {
  var needed = Map<Text, List<Text>>()
  for shot in shots {
    reply = json.parse(chart_of(shot.name))
    for row in reply.at("result").at("chart").at("frames").items() {
      if row.at("fixed").has_value() and row.at("fixed").text() == "shot" { continue }
      needed.get_or_insert(shot.puppet, []).push_unique(row.at("mouth").text())
    }
  }

  bring_reply(needed.map((puppet, mouths) => {
    unavailable = mouths.filter(mouth => puppet == "fox" and lost.has(mouth))
    json.object()
      .put("puppet", puppet)
      .put("mouths", mouths)
      .put("unavailable", unavailable)
      .finish()
  }))
}

fn check_lists(asked: [Take], lost: [Text]) {
  for shots in [asked, Take.all[..]] {
    names = json.encode(shots.map(shot => Text(shot.name)))
    expect call("bring", "\{\"shots\":{names}}") == list_from_charts(shots, lost)
  }
}

test "the list to bring has just the mouths of the shots' unshot frames, and names lost ones" (
  day: Workday,
  asked: Takes,
) {
  with_server(() => {
    for shot in Take.all {
      put_puppet(Puppet { ..fox, name: shot.puppet })
      put_shot(Shot { name: shot.name, puppet: shot.puppet, sounds: amph })
    }

    for step in day {
      frames = [1, 2, 3, 4].filter(frame => step.first <= frame <= max(step.first, step.last))
      placements = placing(step.shot.name, frames.map(frame => (frame, step.shape.name)))
      _ = call(if step.is_pin { "pin" } else { "shoot" }, placements)  // It may be refused.
      check_lists(asked, [])
    }

    var lost = List<Text>(), puppet = fox
    for mouth in ["teeth", "shut"] {
      lost.push(mouth)
      puppet = puppet.with_lost(mouth)
      put_puppet(puppet)
      check_lists(asked, lost)
    }
  })
}
