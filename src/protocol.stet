// The wire format: one JSON object on each line. README.md lists the calls.
import json { Json }
import ./puppets { Mouths, Name }
import ./refusals { Refusal, refuse }

pub const max_line_size = 4 << 20

// The client chooses each call's id, and the reply repeats it.
pub type CallId = Int

// A call whose arguments haven't been read yet, so that a fault in them can be sent to its id.
pub data Envelope is Json { id: CallId, call: Text, args: json.RawJson }

pub data PutPuppet is Json { puppet: Name, mouths: Mouths }

pub type Call = put_puppet(PutPuppet)

pub fn parse_envelope(line: [u8]) -> Envelope {
  json.decode_strict<Envelope>(line) catch e { refuse(:bad_request, e.public_message()) }
}

pub fn parse_call(envelope: Envelope) -> Call {
  args = envelope.args
  match envelope.call {
    "put_puppet" => :put_puppet(parse_args<PutPuppet>(args))
    else => refuse(:bad_request, "there's no such call")
  }
}

// Unknown fields are refused, since a misspelled "closed" would otherwise be dropped unnoticed.
fn parse_args<T: Json + Owned>(args: json.RawJson) -> T {
  json.decode_strict<T>(args.text()) catch e { refuse(:bad_request, e.public_message()) }
}

// The result of a call that has nothing more to say.
pub data Done is Json {}

data Failure is Json { id: CallId?, error: Refusal }

pub fn result_line<T: Json>(id: CallId, value: T) -> Text {
  json.object().put("id", id).put("result", value).finish() + "\n"
}

// There's no id if the refusal is of the whole connection.
pub fn error_line(id: CallId?, refusal: Refusal) -> Text {
  json.encode(Failure { id, error: refusal }) + "\n"
}
