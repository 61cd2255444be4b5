// The wire format: one JSON object on each line. README.md lists the calls.
//
// A line is read as an Envelope first, and then its arguments are read by `parse_query` or else by
// `parse_edit`. Those are apart because they run in different tasks. A query is carried out in its
// connection's task. An edit's arguments can take many times the memory of their line, so they're
// read in the edit's own task, where running out refuses the edit and keeps the connection.
import json { Json }
import ./charts { Chart, default_swap_ms, Fixing, SwapMs }
import ./dialogue { Dialogue, Frame, LeadFrames }
import ./poses { Steps }
import ./puppets { Mouths, Name }
import ./refusals { Refusal, refuse }
import ./studio { Placement, Revision }

pub const max_line_size = 4 << 20

// ## Calls

// The client chooses each call's id, and the reply repeats it.
pub type CallId = Int

// A call whose arguments haven't been read yet, so that a fault in them can be sent to its id.
pub data Envelope is Json { id: CallId, call: Text, args: json.RawJson? }

pub data PutPuppet is Json { puppet: Name, mouths: Mouths }

pub data PutShot is Json {
  shot: Name,
  puppet: Name,
  dialogue: Dialogue,
  swap_ms: SwapMs = default_swap_ms,
  lead_frames: LeadFrames = 0,
}

pub data PutSteps is Json { shot: Name, steps: Steps }
pub data FixFrames is Json { shot: Name, frames: List<Placement> }
pub data Unpin is Json { shot: Name, frames: List<Frame> }
pub data View is Json { shot: Name? }
pub data OneShot is Json { shot: Name }
pub data OnePuppet is Json { puppet: Name }
pub data NoArgs is Json {}
pub data Bring is Json { shots: List<Name> }
pub data Cancel is Json { id: CallId }

// A call whose answer needs the plans of some shots. A chart's one shot is in an array so that
// `shots` can lend either kind's without copying them.
pub type Question = chart([Name; 1]) | bring(List<Name>)

pub fn Question.shots(self) -> [Name] {
  match self {
    :chart(shots) => shots
    :bring(shots) => shots
  }
}

// A call that saves nothing.
pub type Query = list(NoArgs) | view(View) | ask(Question) | cancel(Cancel)

// A call that changes what's saved.
pub type Edit =
  | put_puppet(PutPuppet)
  | put_shot(PutShot)
  | put_steps(PutSteps)
  | fix_frames(Fixing, FixFrames)
  | unpin(Unpin)
  | remove_puppet(OnePuppet)
  | remove_shot(OneShot)

pub fn parse_envelope(line: [u8]) -> Envelope {
  json.decode_strict<Envelope>(line) catch e { refuse(:bad_request, e.public_message()) }
}

fn Envelope.args_text(self) -> Str { @args?.text() else "\{}" }

// Returns none if it's some other call.
pub fn parse_query(envelope: Envelope) -> Query? {
  args = envelope.args_text()
  match envelope.call {
    "list" => :list(parse_args<NoArgs>(args))
    "view" => :view(parse_args<View>(args))
    "chart" => :ask(:chart([parse_args<OneShot>(args).shot]))
    "bring" => :ask(:bring(parse_args<Bring>(args).shots))
    "cancel" => :cancel(parse_args<Cancel>(args))
    else => none
  }
}

pub fn parse_edit(envelope: Envelope) -> Edit {
  args = envelope.args_text()
  match envelope.call {
    "put_puppet" => :put_puppet(parse_args<PutPuppet>(args))
    // allow(mass-assignment): a dialogue is all the client's to set
    "put_shot" => :put_shot(parse_args<PutShot>(args))
    // allow(mass-assignment): so is a step
    "put_steps" => :put_steps(parse_args<PutSteps>(args))
    "pin" => :fix_frames(:pinned, parse_args<FixFrames>(args))
    "shoot" => :fix_frames(:shot, parse_args<FixFrames>(args))
    "unpin" => :unpin(parse_args<Unpin>(args))
    "remove_puppet" => :remove_puppet(parse_args<OnePuppet>(args))
    "remove_shot" => :remove_shot(parse_args<OneShot>(args))
    else => refuse(:bad_request, "there's no such call")
  }
}

// Unknown fields are refused, since a misspelled "closed" would otherwise be dropped unnoticed.
fn parse_args<T: Json + Owned>(args: Str) -> T {
  json.decode_strict<T>(args) catch e { refuse(:bad_request, e.public_message()) }
}

// ## Replies

// The result of a call that has nothing more to say.
pub data Done is Json {}

pub data Revised is Json { revision: Revision }
pub data Charted is Json { shot: Name, puppet: Name, revision: Revision, chart: Frozen<Chart> }
pub data ListedShot { shot: Name, puppet: Name, revision: Revision }
pub data Listing is Json { puppets: List<Name>, shots: List<ListedShot> }
pub data Kit { puppet: Name, mouths: List<Name>, unavailable: List<Name> }
pub data PackingList is Json { puppets: List<Kit> }

data Failure is Json { id: CallId?, error: Refusal }

pub fn result_line<T: Json>(id: CallId, value: T) -> Text {
  json.object().put("id", id).put("result", value).finish() + "\n"
}

// There's no id if the refusal is of the whole connection.
pub fn error_line(id: CallId?, refusal: Refusal) -> Text {
  json.encode(Failure { id, error: refusal }) + "\n"
}
