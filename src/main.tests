// These tests run the real main on a simulated network, disk and clock.
import server/scenarios { checkpoint, send_sigterm, set_disk_fault, write_bytes }

with scenarios

const done = `{"id":1,"result":{}}`

const fox = `{"puppet":"fox","mouths":[{"name":"shut","closed":true,"sounds":["rest","M"]},`
  + `{"name":"wide","sounds":["AA"],"near":["EH"]},{"name":"round","sounds":["OO"]}]}`

fn with_server(scenario: fn()) {
  scenarios.run(main, settings: ["--listen", "127.0.0.1:8090"], scenario)
}

fn call_line(id: Int, name: Str, args: Str) -> Text {
  "\{\"id\":{id},\"call\":\"{name}\",\"args\":{args}}\n"
}

// Sends text on the named connection, which stays open, and returns what comes back.
fn send(connection: Str, text: Str) -> Text {
  write_bytes(connection, text, 10s).bytes().utf8_lossy().trim_end()
}

fn call(name: Str, args: Str) -> Text { send("ann", call_line(1, name, args)) }

fn is_refused(reply: Str, code: Str) -> Bool { reply.contains("\"error\":\{\"code\":\"{code}\"") }

test "a call with bad arguments is told why, and the connection stays open" {
  with_server(() => {
    for (mouths, reason) in [
      (`[]`, "an available mouth"),
      (`[{"name":"a","available":false}]`, "an available mouth"),
      (`[{"name":"a"},{"name":"a"}]`, "the same name"),
      (`[{"name":""}]`, "1 to 64 bytes"),
      (`[{"name":"a","clsoed":true}]`, "clsoed"),
    ] {
      reply = call("put_puppet", "\{\"puppet\":\"fox\",\"mouths\":{mouths}}")
      expect reply.starts_with(`{"id":1,`) and is_refused(reply, "bad_request")
      expect reply.contains(reason)
    }

    expect is_refused(call("dance", "\{}"), "bad_request")
    expect call("put_puppet", fox) == done
  })
}

test "a line that isn't a call closes the connection, and the lines after it aren't run" {
  with_server(() => {
    reply = write_bytes("stranger", "HELLO\n" + call_line(1, "put_puppet", fox), 1s)
    lines = reply.bytes().utf8_lossy().lines().map(line => is_refused(line, "bad_request"))
    expect lines == [true] and reply.is_closed()
  })
}

test "an edit that can't be saved is refused, and works once there's room" {
  with_server(() => {
    set_disk_fault(:full)
    expect is_refused(call("put_puppet", fox), "not_saved")
    set_disk_fault(:ok)
    expect call("put_puppet", fox) == done
  })
}

test "a shutdown doesn't wait for an idle client" {
  with_server(() => {
    expect call("put_puppet", fox) == done
    since = checkpoint()
    send_sigterm()
    expect since.exit_codes() == [0]
    expect checkpoint().at - since.at < 1000
  })
}
