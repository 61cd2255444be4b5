// The order in which shots are planned, and the calls that wait for them.
import sim
import server/scenarios { checkpoint, close, send_sigterm, wait, write_bytes }
import ../main { unlucky_frames, with_slow_server }
import ./helpers/arguments {
  amph, bring_args, fox, Mouth, only, owl, placing, Puppet, Shot, shut, teeth, wide,
}
import ./helpers/client {
  call, call_line, chart_of, exchange, put_puppet, put_shot, send, set_up, shoot,
}
import ./helpers/replies { done, ids, is_refused, is_result, mouths_in }

with scenarios

test "a call that waits for a chart doesn't hold up later calls, and gets their edits" {
  with_slow_server(() => {
    set_up(["s1"])
    replies = exchange(
      "ann",
      [
        call_line(1, "chart", only("s1")),
        call_line(2, "shoot", placing("s1", [(1, "shut")])),
        call_line(3, "chart", only("missing")),
      ],
      3,
    )
    expect ids(replies) == [2, 3, 1]
    expect mouths_in(replies[2]) == "shut shut teeth teeth"
  })
}

test "shots are planned before anyone asks for them" {
  with_slow_server(() => {
    set_up(["s1", "s2"])
    wait(25s)
    since = checkpoint()
    for shot in ["s2", "s1"] { expect is_result(chart_of(shot)) }
    expect checkpoint().at - since.at < 1000
  })
}

// The planner is busy with s1 when these calls arrive. Each chart call's id is its shot's number.
fn ask_for(numbers: [Int]) -> List<Text> {
  numbers.map(number => call_line(number, "chart", only("s{number}")))
}

test "the viewed shot is planned first, then those that are asked for, and then the rest" {
  with_slow_server(() => {
    set_up(["s1", "s2", "s3", "s4", "s5"])
    since = checkpoint()
    replies = exchange("ann", ask_for([3, 4, 5]) + [call_line(0, "view", only("s5"))], 4)
    expect ids(replies) == [0, 5, 3, 4]
    expect checkpoint().at - since.at < 41_000  // That's four plans, so s2 wasn't among them.
  })
}

test "of the shots that are asked for, the one that was edited longest ago is planned first" {
  with_slow_server(() => {
    set_up(["s1", "s3", "s4", "s2"])
    expect ids(exchange("ann", ask_for([4, 2, 3]), 3)) == [3, 4, 2]
  })
}

test "scrubbing to another shot moves that one to the front" {
  with_slow_server(() => {
    set_up(["s1", "s2", "s3", "s4", "s5"])
    expect ids(exchange("ann", ask_for([1, 2, 3, 4, 5]) + [call_line(0, "view", only("s4"))], 2))
      == [0, 1]
    expect ids(exchange("ann", [call_line(0, "view", only("s5"))], 2)) == [0, 4]
    expect ids(exchange("ann", [], 3)) == [5, 2, 3]
  })
}

test "one animator's viewed shot comes before another's background shots, while it's viewed" {
  ending = each("still viewing", "stops viewing", "disconnects")
  with_slow_server(() => {
    set_up(["s1", "s2", "s3"])
    expect is_refused(call("view", only("s9"), from: "bo"), "no_such_shot")
    expect call("view", only("s3"), from: "bo") == done
    if ending == "stops viewing" { expect call("view", "\{}", from: "bo") == done }
    if ending == "disconnects" { close("bo") }
    expect ids(exchange("ann", ask_for([2, 3]), 2))
      == if ending == "still viewing" { [3, 2] } else { [2, 3] }
  })
}

test "a canceled call gets one reply, and stops being urgent" {
  with_slow_server(() => {
    set_up(["s1", "s2", "s3"])
    since = checkpoint()
    cancel = call_line(0, "cancel", `{"id":2}`)
    replies = exchange("ann", ask_for([2, 3]) + [cancel, cancel], 4)
    expect ids(replies) == [2, 0, 0, 3] and is_refused(replies[0], "canceled")
    expect checkpoint().at - since.at < 21_000
    wait(20s)
    expect send("ann", "") == ""
  })
}

test "a cancel ends just the oldest call with that id, and never another connection's" {
  with_slow_server(() => {
    set_up(["s1", "s2", "s3"])
    expect write_bytes("bo", call_line(7, "chart", only("s1")), 1s).bytes() == ""
    asks = ask_for([1]) + ["s2", "s3"].map(shot => call_line(7, "chart", only(shot)))
    cancels = [`{"id":1}`, `{"id":7}`].map(args => call_line(0, "cancel", args))
    replies = exchange("ann", asks + cancels, 5)
    expect ids(replies) == [1, 0, 7, 0, 7] and replies[4].contains(`"shot":"s3"`)
    expect is_result(exchange("bo", [], 1)[0])
  })
}

test "a call stops being urgent when a bad line closes its connection" {
  with_slow_server(() => {
    set_up(["s1", "s2", "s3"])
    since = checkpoint()
    expect write_bytes("bo", call_line(1, "chart", only("s2")) + "HELLO\n", 1s).is_closed()
    expect ids(exchange("ann", ask_for([3]), 1)) == [3]
    expect checkpoint().at - since.at < 21_000  // That's s1, which had begun, and then s3.
  })
}

test "a call that has been answered stops being urgent" {
  with_slow_server(() => {
    set_up(["s1", "s2", "s3", "s4"])
    expect is_result(exchange("bo", [call_line(1, "bring", bring_args(["s2", "s3"]))], 1)[0])
    wait(1m)

    put_puppet(Puppet { ..fox, mouths: [shut, Mouth { ..teeth, name: "bite" }, wide] })
    since = checkpoint()
    expect ids(exchange("ann", ask_for([4]), 1)) == [4]
    expect checkpoint().at - since.at < 21_000  // That's s1, which had begun, and then s4.
  })
}

test "the list to bring waits for all of its shots, and leaves out what's been shot" {
  with_slow_server(() => {
    set_up(["s1", "s2"])
    put_puppet(owl)
    put_shot(Shot { name: "s3", puppet: "owl", sounds: amph })
    shoot("s1", [(1, "wide"), (2, "shut")])
    shoot("s2", [(1, "wide")])

    expect exchange("ann", [call_line(1, "bring", bring_args(["s1", "s3", "s2", "s1"]))], 1) == [
      `{"id":1,"result":{"puppets":[{"puppet":"fox","mouths":["teeth","shut"],"unavailable":[]},`
        + `{"puppet":"owl","mouths":["wide","shut","teeth"],"unavailable":[]}]}}`,
    ]
    expect call("bring", bring_args([])) == `{"id":1,"result":{"puppets":[]}}`
    expect is_refused(call("bring", bring_args(["s1", "s9"])), "no_such_shot")
  })
}

test "a list to bring comes as soon as its last shot is planned, whichever that turns out to be" {
  (meanwhile, plan_count) = each(
    (call_line(1, "view", only("s3")), 3),
    (call_line(1, "shoot", placing("s1", [(1, "wide")])), 4),
    (call_line(1, "shoot", placing("s3", [(1, "wide")])), 3),
  )
  with_slow_server(() => {
    set_up(["s1", "s2", "s3", "s4"])
    since = checkpoint()
    for client in ["bo", "cy"] {
      bring = call_line(1, "bring", bring_args(["s3", "s1", "s2"]))
      expect write_bytes(client, bring, 1s).bytes() == ""
    }

    expect is_result(send("ann", meanwhile))
    for client in ["bo", "cy"] {
      expect is_result(exchange(client, [], 1)[0])
      expect (checkpoint().at - since.at - 10_000 * plan_count).abs() < 1_000
    }
  })
}

test "a connection can wait for 1,000 shots at a time" {
  with_slow_server(() => {
    set_up(["s1"])
    bring = call_line(7, "bring", bring_args(List.filled(999, "s1")))
    replies = exchange("ann", [bring] + ask_for([1, 1]), 3)
    expect is_refused(replies[0], "full") and is_result(replies[1]) and is_result(replies[2])
  })
}

test "calls that are answered or canceled leave room for others" {
  with_slow_server(() => {
    set_up(["s1", "s2"])
    bring = call_line(7, "bring", bring_args(List.filled(999, "s1")))
    cancel = call_line(0, "cancel", `{"id":7}`)
    replies = exchange("ann", ask_for([2]) + [bring, cancel, bring], 3)
    expect ids(replies) == [7, 0, 7] and is_result(replies[2])
    expect exchange("ann", [bring], 2).all(reply => is_result(reply))
  })
}

test "a call that's waiting for a shot is refused when the shot is removed" {
  with_slow_server(() => {
    set_up(["s1"])
    since = checkpoint()
    replies = exchange("ann", ask_for([1]) + [call_line(0, "remove_shot", only("s1"))], 2)
    expect ids(replies) == [0, 1] and is_refused(replies[1], "no_such_shot")
    expect checkpoint().at - since.at < 1000
  })
}

test "a call that's waiting for a shot is refused when another animator removes it" {
  with_slow_server(() => {
    set_up(["s1", "s2"])
    expect write_bytes("bo", call_line(1, "chart", only("s2")), 1s).bytes() == ""
    expect call("remove_shot", only("s2")) == done
    expect is_refused(exchange("bo", [], 1)[0], "no_such_shot")
  })
}

test "a panic in planning fails just that shot, until it's edited" {
  sim.allow_panics(1)
  with_slow_server(() => {
    set_up(["s1"])
    put_shot(Shot { name: "s2", sounds: [], frames: unlucky_frames })
    replies =
      exchange("ann", [call_line(1, "chart", only("s1")), call_line(2, "chart", only("s2"))], 2)
    expect is_result(replies[0]) and is_refused(replies[1], "internal_error")
    expect is_refused(call("bring", bring_args(["s1", "s2"])), "internal_error")

    put_shot(Shot { name: "s2", sounds: amph })
    expect is_result(exchange("ann", [call_line(1, "chart", only("s2"))], 1)[0])
  })
}

test "a shutdown doesn't wait for the planner" {
  with_slow_server(() => {
    set_up(["s1"])
    expect exchange(
      "ann",
      [call_line(1, "chart", only("s1")), call_line(2, "dance", "\{}")],
      1,
    ).size == 1
    since = checkpoint()
    send_sigterm()
    expect since.exit_codes() == [0]
    expect checkpoint().at - since.at < 1000
  })
}
