// These tests run the real main on a simulated network, disk and clock.
import json
import runtime
import sim
import tasks
import server/scenarios { checkpoint, close, send_sigterm, set_disk_fault, wait, write_bytes }
import ./scenarios/helpers/arguments {
  amph, fox, Mouth, only, owl, placing, Puppet, Shot, shut, Sounds, steps_args, teeth, twos, wide,
}
import ./scenarios/helpers/client {
  call, call_line, chart_of, exchange, pin, put_puppet, put_steps, restart_after_power_cut, send,
  shoot, put_shot, set_up,
}
import ./scenarios/helpers/replies {
  bring_reply, done, has_conflicts, ids, is_refused, is_result, m_conflict, mouths_in, poses_in,
  revised, sounds_in,
}

with scenarios

pub fn with_server(scenario: fn()) {
  scenarios.run(main, settings: ["--listen", "127.0.0.1:8090"], scenario)
}

test "a call that's refused partway changes nothing" {
  with_server(() => {
    set_up(["s1"])
    expect is_refused(call("shoot", placing("s1", [(1, "teeth"), (1, "shut")])), "frame_shot")
    expect mouths_in(chart_of("s1")) == "wide shut teeth teeth"
  })
}

test "when animators shoot one frame at once with different mouths, just one succeeds" {
  with_server(() => {
    set_up(["s1"])
    mouths = ["shut", "wide", "teeth"]
    replies = simulate(only: [], () => tasks.map(mouths, mouth => {
      call("shoot", placing("s1", [(1, mouth)]), from: mouth)
    }))

    winner = replies.find_where(reply => is_result(reply)) else panic("nobody succeeded")
    expect replies.count(reply => is_refused(reply, "frame_shot")) == 2
    expect mouths_in(chart_of("s1")) == "{mouths[winner]} shut teeth teeth"
  })
}

test "whatever fails, frames are shot all together or not at all, and confirmed ones are kept" {
  with_server(() => {
    set_up(["s1"])
    reply = simulate(() => call("shoot", placing("s1", [(1, "shut"), (4, "wide")])))

    mouths = mouths_in(chart_of("s1", from: "after"))
    was_saved = mouths == "shut shut teeth wide"
    was_dropped = mouths == "wide shut teeth teeth"
    expect (was_saved and not is_refused(reply, "not_saved"))
      or (was_dropped and not is_result(reply))
  })
}

test "puppets and shots are listed until they're removed" {
  with_server(() => {
    set_up(["s2", "s1"])
    expect call("remove_shot", only("s2")) == done
    expect call("list", "\{}")
      == `{"id":1,"result":{"puppets":["fox"],"shots":[{"shot":"s1","puppet":"fox","revision":2}]}}`
    expect call("remove_shot", only("s1")) == done
    expect call("remove_puppet", `{"puppet":"fox"}`) == done
    expect call("list", "\{}") == `{"id":1,"result":{"puppets":[],"shots":[]}}`
  })
}

test "dialogue that can't be timed is refused" {
  with_server(() => {
    put_puppet(fox)
    for (shot, reason) in [
      (Shot { sounds: [], fps: 0 }, "fps"),
      (Shot { sounds: [], frames: 0 }, "frames"),
      (Shot { sounds: [], frames: 20_001 }, "frames"),
      (Shot { sounds: [("A", 0, 100), ("A", 99, 200)] }, "no overlaps"),
      (Shot { sounds: [("A", 99, 200), ("A", 0, 100)] }, "in order"),
      (Shot { sounds: [("A", 99, 200)], fps: 24, frames: 2 }, "after its last frame"),
      (Shot { sounds: [("A", 5, 5)] }, "end after it starts"),
      (Shot { sounds: [("A", -1, 5)] }, "start_ms"),
    ] {
      reply = call("put_shot", shot.args())
      expect is_refused(reply, "bad_request") and reply.contains(reason)
    }
  })
}

test "a call with bad arguments is told why, and the connection stays open" {
  with_server(() => {
    for (mouths, reason) in [
      (`[]`, "an available mouth"),
      (`[{"name":"a","available":false}]`, "an available mouth"),
      (`[{"name":"a"},{"name":"a"}]`, "the same name"),
      (`[{"name":""}]`, "1 to 64 bytes"),
      (`[{"name":"a","clsoed":true}]`, "clsoed"),
    ] {
      reply = call("put_puppet", "\{\"puppet\":\"fox\",\"mouths\":{mouths}}")
      expect reply.starts_with(`{"id":1,`) and is_refused(reply, "bad_request")
      expect reply.contains(reason)
    }

    expect is_refused(call("dance", "\{}"), "bad_request")
    put_puppet(fox)
  })
}

test "a call with no arguments can leave them out" {
  with_server(() => {
    expect send("ann", `{"id":1,"call":"view"}` + "\n") == done
    reply = send("ann", `{"id":1,"call":"chart"}` + "\n")
    expect reply.starts_with(`{"id":1,`) and is_refused(reply, "bad_request")
  })
}

test "a line that isn't a call closes the connection, and the lines after it aren't run" {
  with_server(() => {
    reply = write_bytes("stranger", "HELLO\n" + call_line(1, "put_puppet", fox.args()), 1s)
    lines = reply.bytes().utf8_lossy().lines().map(line => is_refused(line, "bad_request"))
    expect lines == [true] and reply.is_closed()
  })
}

test "a call whose line is never ended is refused, and isn't just dropped" {
  with_server(() => {
    set_up(["s1"])
    reply = write_bytes("bo", call_line(1, "shoot", placing("s1", [(1, "shut")])).trim_end(), 1m)
    expect is_refused(reply.bytes().utf8_lossy(), "bad_request") and reply.is_closed()
    expect mouths_in(chart_of("s1")) == "wide shut teeth teeth"
  })
}

test "an edit that can't be saved is refused, and works once there's room" {
  with_server(() => {
    set_disk_fault(:full)
    expect is_refused(call("put_puppet", fox.args()), "not_saved")
    set_disk_fault(:ok)
    put_puppet(fox)
  })
}

test "a chart isn't held back while the edits that were sent after it are saved" {
  with_server(() => {
    set_up(["s1"])
    set_disk_fault(:slow(500ms))
    edits = ["s2", "s3", "s4"].map(name => {
      call_line(2, "put_shot", Shot { name, sounds: amph }.args())
    })

    since = checkpoint()
    expect ids(exchange("ann", [call_line(1, "chart", only("s1"))] + edits, 1)) == [1]
    expect checkpoint().at - since.at < 500
  })
}

test "charts are still planned while the disk is full" {
  with_server(() => {
    set_up(["s1"])
    set_disk_fault(:full)
    restart_after_power_cut()
    expect mouths_in(chart_of("s1")) == "wide shut teeth teeth"
    expect is_refused(call("remove_shot", only("s1")), "not_saved")  // The disk is still full.
  })
}

test "with memory full, what doesn't fit is refused, and shots can still be removed" {
  with_server(() => {
    set_up(["s1", "s2"])
    chart = chart_of("s1")
    runtime.simulate_memory_shortage(true)
    expect is_refused(call("put_shot", Shot { name: "s3", sounds: amph }.args()), "not_saved")
    expect chart_of("s1") == chart

    restart_after_power_cut()
    expect is_refused(chart_of("s1"), "internal_error")
    expect is_refused(call("bring", `{"shots":["s1","s2"]}`), "internal_error")
    expect call("remove_shot", only("s2")) == done
    expect call("list", "\{}").contains(`"shots":[{"shot":"s1","puppet":"fox","revision":1}]`)

    runtime.simulate_memory_shortage(false)
    pin("s1", [(1, "wide")])
    expect mouths_in(chart_of("s1")) == mouths_in(chart)
  })
}

test "an idle connection stays open" {
  with_server(() => {
    put_puppet(fox)
    wait(2h)
    put_puppet(fox)
  })
}

test "a shutdown doesn't wait for an idle client" {
  with_server(() => {
    put_puppet(fox)
    since = checkpoint()
    send_sigterm()
    expect since.exit_codes() == [0]
    expect checkpoint().at - since.at < 1000
  })
}

// ## Revisions

test "a shot's revision still rises after a puppet is removed, so its old chart isn't sent" {
  with_server(() => {
    put_puppet(fox)
    put_shot(Shot { sounds: [("F", 0, 800)], frames: 8 })
    expect chart_of("s1").contains(`"revision":1,`)
    put_puppet(owl)
    expect call("remove_puppet", `{"puppet":"owl"}`) == done

    put_shot(Shot { sounds: [("AA", 0, 800)], frames: 8 })
    again = chart_of("s1")
    expect again.contains(`"revision":2,`)
    expect mouths_in(again) == "wide wide wide wide wide wide wide wide"
  })
}

// ## Waiting for the planner

// The slow server panics when it plans a shot of this length.
const unlucky_frames = 13

// Planning takes no time in a scene, so these tests make each plan take ten seconds.
fn plan_slowly(scene: Scene) -> Chart? {
  if tasks.sleep(10s) is not :woke { return none }
  if scene.dialogue.frames == unlucky_frames { panic("this shot is unlucky") }
  scene.chart()
}

fn with_slow_server(scenario: fn()) {
  scenarios.run(
    () => {
      serve(plan_slowly) catch _ { return 1 }
      0
    },
    settings: ["--listen", "127.0.0.1:8090"],
    scenario,
  )
}

test "a call that waits for a chart doesn't hold up later calls, and gets their edits" {
  with_slow_server(() => {
    set_up(["s1"])
    replies = exchange(
      "ann",
      [
        call_line(1, "chart", only("s1")),
        call_line(2, "shoot", placing("s1", [(1, "shut")])),
        call_line(3, "chart", only("missing")),
      ],
      3,
    )
    expect ids(replies) == [2, 3, 1]
    expect mouths_in(replies[2]) == "shut shut teeth teeth"
  })
}

test "shots are planned before anyone asks for them" {
  with_slow_server(() => {
    set_up(["s1", "s2"])
    wait(25s)
    since = checkpoint()
    for shot in ["s2", "s1"] { expect is_result(chart_of(shot)) }
    expect checkpoint().at - since.at < 1000
  })
}

// The planner is busy with s1 when these calls arrive. Each chart call's id is its shot's number.
fn ask_for(numbers: [Int]) -> List<Text> {
  numbers.map(number => call_line(number, "chart", only("s{number}")))
}

test "the viewed shot is planned first, then those that are asked for, and then the rest" {
  with_slow_server(() => {
    set_up(["s1", "s2", "s3", "s4", "s5"])
    since = checkpoint()
    replies = exchange("ann", ask_for([3, 4, 5]) + [call_line(0, "view", only("s5"))], 4)
    expect ids(replies) == [0, 5, 3, 4]
    expect checkpoint().at - since.at < 41_000  // That's four plans, so s2 wasn't among them.
  })
}

test "of the shots that are asked for, the one that was edited longest ago is planned first" {
  with_slow_server(() => {
    set_up(["s1", "s3", "s4", "s2"])
    expect ids(exchange("ann", ask_for([4, 2, 3]), 3)) == [3, 4, 2]
  })
}

test "scrubbing to another shot moves that one to the front" {
  with_slow_server(() => {
    set_up(["s1", "s2", "s3", "s4", "s5"])
    expect ids(exchange("ann", ask_for([1, 2, 3, 4, 5]) + [call_line(0, "view", only("s4"))], 2))
      == [0, 1]
    expect ids(exchange("ann", [call_line(0, "view", only("s5"))], 2)) == [0, 4]
    expect ids(exchange("ann", [], 3)) == [5, 2, 3]
  })
}

test "one animator's viewed shot comes before another's background shots, while it's viewed" {
  ending = each("still viewing", "stops viewing", "disconnects")
  with_slow_server(() => {
    set_up(["s1", "s2", "s3"])
    expect is_refused(call("view", only("s9"), from: "bo"), "no_such_shot")
    expect call("view", only("s3"), from: "bo") == done
    if ending == "stops viewing" { expect call("view", "\{}", from: "bo") == done }
    if ending == "disconnects" { close("bo") }
    expect ids(exchange("ann", ask_for([2, 3]), 2))
      == if ending == "still viewing" { [3, 2] } else { [2, 3] }
  })
}

test "a canceled call gets one reply, and stops being urgent" {
  with_slow_server(() => {
    set_up(["s1", "s2", "s3"])
    since = checkpoint()
    cancel = call_line(0, "cancel", `{"id":2}`)
    replies = exchange("ann", ask_for([2, 3]) + [cancel, cancel], 4)
    expect ids(replies) == [2, 0, 0, 3] and is_refused(replies[0], "canceled")
    expect checkpoint().at - since.at < 21_000
    wait(20s)
    expect send("ann", "") == ""
  })
}

test "a call that has been answered stops being urgent" {
  with_slow_server(() => {
    set_up(["s1", "s2", "s3", "s4"])
    expect is_result(exchange("bo", [call_line(1, "bring", `{"shots":["s2","s3"]}`)], 1)[0])
    wait(1m)

    put_puppet(Puppet { ..fox, mouths: [shut, Mouth { ..teeth, name: "bite" }, wide] })
    since = checkpoint()
    expect ids(exchange("ann", ask_for([4]), 1)) == [4]
    expect checkpoint().at - since.at < 21_000  // That's s1, which had begun, and then s4.
  })
}

test "the list to bring waits for all of its shots, and leaves out what's been shot" {
  with_slow_server(() => {
    set_up(["s1", "s2"])
    put_puppet(owl)
    put_shot(Shot { name: "s3", puppet: "owl", sounds: amph })
    shoot("s1", [(1, "wide"), (2, "shut")])
    shoot("s2", [(1, "wide")])

    expect exchange("ann", [call_line(1, "bring", `{"shots":["s1","s3","s2","s1"]}`)], 1) == [
      `{"id":1,"result":{"puppets":[{"puppet":"fox","mouths":["teeth","shut"],"unavailable":[]},`
        + `{"puppet":"owl","mouths":["wide","shut","teeth"],"unavailable":[]}]}}`,
    ]
    expect call("bring", `{"shots":[]}`) == `{"id":1,"result":{"puppets":[]}}`
    expect is_refused(call("bring", `{"shots":["s1","s9"]}`), "no_such_shot")
  })
}

test "a list to bring comes as soon as its last shot is planned, whichever that turns out to be" {
  (meanwhile, plan_count) = each(
    (call_line(1, "view", only("s3")), 3),
    (call_line(1, "shoot", placing("s1", [(1, "wide")])), 4),
    (call_line(1, "shoot", placing("s3", [(1, "wide")])), 3),
  )
  with_slow_server(() => {
    set_up(["s1", "s2", "s3", "s4"])
    since = checkpoint()
    for client in ["bo", "cy"] {
      bring = call_line(1, "bring", `{"shots":["s3","s1","s2"]}`)
      expect write_bytes(client, bring, 1s).bytes() == ""
    }

    expect is_result(send("ann", meanwhile))
    for client in ["bo", "cy"] {
      expect is_result(exchange(client, [], 1)[0])
      expect (checkpoint().at - since.at - 10_000 * plan_count).abs() < 1_000
    }
  })
}

test "a connection can wait for 1,000 shots at a time" {
  with_slow_server(() => {
    set_up(["s1"])
    bring = call_line(7, "bring", "\{\"shots\":{json.encode(List<Text>.filled(999, "s1"))}}")
    replies = exchange("ann", [bring] + ask_for([1, 1]), 3)
    expect is_refused(replies[0], "full") and is_result(replies[1]) and is_result(replies[2])
  })
}

test "a call that's waiting for a shot is refused when the shot is removed" {
  with_slow_server(() => {
    set_up(["s1"])
    since = checkpoint()
    replies = exchange("ann", ask_for([1]) + [call_line(0, "remove_shot", only("s1"))], 2)
    expect ids(replies) == [0, 1] and is_refused(replies[1], "no_such_shot")
    expect checkpoint().at - since.at < 1000
  })
}

test "a call that's waiting for a shot is refused when another animator removes it" {
  with_slow_server(() => {
    set_up(["s1", "s2"])
    expect write_bytes("bo", call_line(1, "chart", only("s2")), 1s).bytes() == ""
    expect call("remove_shot", only("s2")) == done
    expect is_refused(exchange("bo", [], 1)[0], "no_such_shot")
  })
}

test "a panic in planning fails just that shot, until it's edited" {
  sim.allow_panics(1)
  with_slow_server(() => {
    set_up(["s1"])
    put_shot(Shot { name: "s2", sounds: [], frames: unlucky_frames })
    replies =
      exchange("ann", [call_line(1, "chart", only("s1")), call_line(2, "chart", only("s2"))], 2)
    expect is_result(replies[0]) and is_refused(replies[1], "internal_error")
    expect is_refused(call("bring", `{"shots":["s1","s2"]}`), "internal_error")

    put_shot(Shot { name: "s2", sounds: amph })
    expect is_result(exchange("ann", [call_line(1, "chart", only("s2"))], 1)[0])
  })
}

test "a shutdown doesn't wait for the planner" {
  with_slow_server(() => {
    set_up(["s1"])
    expect exchange(
      "ann",
      [call_line(1, "chart", only("s1")), call_line(2, "dance", "\{}")],
      1,
    ).size == 1
    since = checkpoint()
    send_sigterm()
    expect since.exit_codes() == [0]
    expect checkpoint().at - since.at < 1000
  })
}

test "a chart that's asked for after a shoot has that frame, whatever else is being shot" {
  with_server(() => {
    set_up(["s1"])
    charts = simulate(only: [], () => tasks.map_index(3, at => {
      shoot = call_line(1, "shoot", placing("s1", [(at + 1, "wide")]))
      exchange("client-{at}", [shoot, call_line(2, "chart", only("s1"))], 2)[1]
    }))

    for at, chart in charts { expect mouths_in(chart).words().get(at) == "wide" }
    expect mouths_in(chart_of("s1")) == "wide wide wide teeth"
  })
}
