// Lines and arguments that have to be accepted or refused, and how a connection ends.
import server/scenarios { checkpoint, send_sigterm, wait, write_bytes }
import ../main { with_server }
import ./helpers/arguments { fox, placing, Shot }
import ./helpers/client { call, call_line, chart_of, put_puppet, put_shot, send, set_up }
import ./helpers/replies { done, is_refused, mouths_in }

with scenarios

// ## Arguments

test "dialogue that can't be timed is refused" {
  with_server(() => {
    put_puppet(fox)
    for (shot, reason) in [
      (Shot { sounds: [], fps: 0 }, "fps"),
      (Shot { sounds: [], frames: 0 }, "frames"),
      (Shot { sounds: [], frames: 20_001 }, "frames"),
      (Shot { sounds: [("A", 0, 100), ("A", 99, 200)] }, "no overlaps"),
      (Shot { sounds: [("A", 99, 200), ("A", 0, 100)] }, "in order"),
      (Shot { sounds: [("A", 99, 200)], fps: 24, frames: 2 }, "after its last frame"),
      (Shot { sounds: [("A", 5, 5)] }, "end after it starts"),
      (Shot { sounds: [("A", -1, 5)] }, "start_ms"),
    ] {
      reply = call("put_shot", shot.args())
      expect is_refused(reply, "bad_request") and reply.contains(reason)
    }
  })
}

test "a call with bad arguments is told why, and the connection stays open" {
  with_server(() => {
    for (mouths, reason) in [
      (`[]`, "an available mouth"),
      (`[{"name":"a","available":false}]`, "an available mouth"),
      (`[{"name":"a"},{"name":"a"}]`, "the same name"),
      (`[{"name":""}]`, "1 to 64 bytes"),
      (`[{"name":"a","clsoed":true}]`, "clsoed"),
    ] {
      reply = call("put_puppet", "\{\"puppet\":\"fox\",\"mouths\":{mouths}}")
      expect reply.starts_with(`{"id":1,`) and is_refused(reply, "bad_request")
      expect reply.contains(reason)
    }

    expect is_refused(call("dance", "\{}"), "bad_request")
    put_puppet(fox)
  })
}

test "a call with no arguments can leave them out" {
  with_server(() => {
    expect send("ann", `{"id":1,"call":"view"}` + "\n") == done
    reply = send("ann", `{"id":1,"call":"chart"}` + "\n")
    expect reply.starts_with(`{"id":1,`) and is_refused(reply, "bad_request")
  })
}

test "a name can have 64 bytes, however few characters that is" {
  with_server(() => {
    put_puppet(fox)
    longest = "é".repeat(32)
    put_shot(Shot { name: longest, sounds: [] })
    too_long = Shot { name: longest + "a", sounds: [] }
    expect is_refused(call("put_shot", too_long.args()), "bad_request")
  })
}

test "names that differ only in case are different names" {
  with_server(() => {
    set_up(["s1"])
    expect is_refused(call("put_shot", Shot { puppet: "Fox", sounds: [] }.args()), "no_such_puppet")
    expect is_refused(chart_of("S1"), "no_such_shot")
  })
}

// ## Lines and connections

test "a line that isn't a call closes the connection, and the lines after it aren't run" {
  with_server(() => {
    reply = write_bytes("stranger", "HELLO\n" + call_line(1, "put_puppet", fox.args()), 1s)
    lines = reply.bytes().utf8_lossy().lines().map(line => is_refused(line, "bad_request"))
    expect lines == [true] and reply.is_closed()
  })
}

test "the lowest and highest ids are repeated exactly, and a blank line closes the connection" {
  with_server(() => {
    put_puppet(fox)
    expect send("ann", call_line(Int.min_value(), "list", "\{}"))
      .starts_with(`{"id":-9223372036854775808,"result":`)
    expect send("ann", call_line(Int.max_value(), "list", "\{}"))
      .starts_with(`{"id":9223372036854775807,"result":`)

    reply = write_bytes("ann", "\n", 1s)
    refusal = reply.bytes().utf8_lossy()
    expect is_refused(refusal, "bad_request") and not refusal.contains(`"id"`) and reply.is_closed()
  })
}

test "a call whose line is never ended is refused, and isn't just dropped" {
  with_server(() => {
    set_up(["s1"])
    reply = write_bytes("bo", call_line(1, "shoot", placing("s1", [(1, "shut")])).trim_end(), 1m)
    expect is_refused(reply.bytes().utf8_lossy(), "bad_request") and reply.is_closed()
    expect mouths_in(chart_of("s1")) == "wide shut teeth teeth"
  })
}

test "an idle connection stays open" {
  with_server(() => {
    put_puppet(fox)
    wait(2h)
    put_puppet(fox)
  })
}

test "a shutdown doesn't wait for an idle client" {
  with_server(() => {
    put_puppet(fox)
    since = checkpoint()
    send_sigterm()
    expect since.exit_codes() == [0]
    expect checkpoint().at - since.at < 1000
  })
}
