// Reads the server's replies.
import json

pub const done = `{"id":1,"result":{}}`

pub fn revised(revision: Int) -> Text { "\{\"id\":1,\"result\":\{\"revision\":{revision}}}" }

pub fn is_result(reply: Str) -> Bool { reply.contains(`,"result":`) }

pub fn is_refused(reply: Str, code: Str) -> Bool {
  reply.contains("\"error\":\{\"code\":\"{code}\"")
}

pub fn ids(replies: [Text]) -> List<Int> { replies.map(reply => json.parse(reply).at("id").int()) }

// ## Replies to `chart`

// Returns one field of each row in a reply to `chart`, or the reply itself if it has no rows.
fn column_in(reply: Str, field: Str) -> Text {
  {
    rows = json.parse(reply).at("result").at("chart").at("frames").items()
    rows.map(row => row.at(field).text()).join(" ")
  } catch _ {
    reply
  }
}

pub fn mouths_in(reply: Str) -> Text { column_in(reply, "mouth") }
pub fn sounds_in(reply: Str) -> Text { column_in(reply, "sound") }

pub fn poses_in(reply: Str) -> Text {
  document = json.parse(reply)
  rows = document.at("result").at("chart").at("frames").items()
  rows.map(row => "{row.at("pose").int()}").join(" ")
}

pub fn has_conflicts(chart: Str, conflicts: [Text]) -> Bool {
  chart.contains("\"conflicts\":[{conflicts.join(",")}]")
}

pub fn m_conflict(frame: Int, start_ms: Int, mouth: Str, cause: Str) -> Text {
  "\{\"frame\":{frame},\"sound\":\"M\",\"start_ms\":{start_ms},"
    + "\"mouth\":\"{mouth}\",\"cause\":\"{cause}\"}"
}

// ## Replies to `bring`

pub fn bring_reply(kits: [Text]) -> Text {
  "\{\"id\":1,\"result\":\{\"puppets\":[{kits.join(",")}]}}"
}
