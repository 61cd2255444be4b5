// Talks to the server. A connection opens when its name is first used, and then stays open.
import server/scenarios { close, power_loss, start, write_bytes, write_bytes_until }
import ./arguments { amph, fox, only, placing, Puppet, Shot, steps_args }
import ./replies { done, is_result }

// ## One call at a time

// Makes a call with the id 1, and returns its reply.
pub fn call(name: Str, args: Str, from: Str = "ann") -> Text {
  send(from, call_line(1, name, args))
}

pub fn chart_of(shot: Str, from: Str = "ann") -> Text { call("chart", only(shot), from) }

// ## Edits that have to be accepted

pub fn put_puppet(puppet: Puppet) { expect call("put_puppet", puppet.args()) == done }

pub fn put_shot(shot: Shot) { expect is_result(call("put_shot", shot.args())) }

pub fn put_steps(shot: Str, steps: [(Int, Int)]) {
  expect is_result(call("put_steps", steps_args(shot, steps)))
}

pub fn pin(shot: Str, placements: [(Int, Str)]) {
  expect is_result(call("pin", placing(shot, placements)))
}

pub fn shoot(shot: Str, placements: [(Int, Str)]) {
  expect is_result(call("shoot", placing(shot, placements)))
}

// For a test in which the sounds don't matter. It puts the fox, and these shots, which say `amph`.
pub fn set_up(shots: [Str]) {
  put_puppet(fox)
  for name in shots { put_shot(Shot { name, sounds: amph }) }
}

// ## Several lines at once

pub fn call_line(id: Int, name: Str, args: Str) -> Text {
  "\{\"id\":{id},\"call\":\"{name}\",\"args\":{args}}\n"
}

// Sends the lines together, and returns the next `count` replies.
pub fn exchange(connection: Str, lines: [Text], count: Int) -> List<Text> {
  reply = write_bytes_until(connection, lines.join(""), 5m, reply => {
    reply.bytes().count(byte => byte == '\n') >= count
  })

  reply.bytes().utf8_lossy().lines().map(line => Text(line))
}

// Sends any text, and returns what comes back.
pub fn send(connection: Str, text: Str) -> Text {
  write_bytes(connection, text, 10s).bytes().utf8_lossy().trim_end()
}

// ## Restarting

// Ann's next call opens a new connection.
pub fn restart_after_power_cut() {
  power_loss()
  close("ann")
  start([])
}
