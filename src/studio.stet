// The stored data, and the edits that clients can make to it. An edit runs on a draft, which is
// discarded if the edit is refused.
import server/saved_state
import server/store
import ./charts { Scene, SwapMs }
import ./dialogue { Dialogue }
import ./puppets { Name, Puppet }
import ./refusals { refuse }

const max_puppets = 1_000
const max_shots = 10_000
const max_total_frames = 1_000_000  // Over 11 hours, at 24 frames a second.

// Goes up with each edit that could change a shot's chart. No two shots ever share one.
pub type Revision = Int

pub data Shot { puppet: Name, swap_ms: SwapMs, revision: Revision }

// A shot's dialogue has a table of its own, so that it isn't written again for each revision.
pub type Studio {
  pub readonly puppets: store.Table<Name, Puppet> = store.Table(),
  pub readonly shots: store.Table<Name, Shot> = store.Table(),
  dialogues: store.Table<Name, Dialogue> = store.Table(),
  total_frames: Int = 0,
  last_revision: Revision = 0,
}

pub Studio is store.Tables

pub Studio is saved_state.Stored {
  fn rules(_before: Studio, _after: Studio, edit _tx: saved_state.Tx) {}
}

pub const database = saved_state.Database<Studio>.new()

// ## Reading

fn Studio.puppet(self, name: Name) -> Puppet {
  @puppets.get(name) else refuse(:no_such_puppet, "there's no puppet named {name}")
}

pub fn Studio.shot(self, name: Name) -> Shot {
  @shots.get(name) else refuse(:no_such_shot, "there's no shot named {name}")
}

fn Studio.shots_of(self, puppet: Name) -> List<Name> {
  var names = List<Name>()
  for row in @shots.all() {
    if row.value().puppet == puppet { names.push(row.key()) }
  }

  names
}

fn Studio.dialogue(self, shot: Name) -> Dialogue {
  @dialogues.get(shot) else panic("every shot has a dialogue")
}

pub fn Studio.scene(self, name: Name) -> Scene {
  shot = @shot(name)
  Scene {
    puppet: @puppet(shot.puppet),
    dialogue: @dialogue(name),
    swap_ms: shot.swap_ms,
    fixed: Map(),
  }
}

// ## Puppets and shots

// Adds a puppet, or replaces its mouths.
pub fn Studio.put_puppet(edit self, name: Name, puppet: Puppet) {
  if @puppets.get(name) == some(puppet) { return }
  if not @puppets.has(name) and @puppets.size() >= max_puppets {
    refuse(:full, "the server has room for {max_puppets} puppets")
  }

  @puppets.put(name, puppet)
  for shot in @shots_of(name) { _ = @revise(shot) }
}

// Adds a shot, or replaces its dialogue and settings.
pub fn Studio.put_shot(
  edit self,
  name: Name,
  puppet: Name,
  swap_ms: SwapMs,
  lines: Dialogue,
) -> Revision {
  _ = @puppet(puppet)
  if @shots.get(name) is some(shot) {
    old_lines = @dialogue(name)
    if shot.puppet == puppet and shot.swap_ms == swap_ms and old_lines == lines {
      return shot.revision
    }

    @total_frames -= old_lines.frames
  } else if @shots.size() >= max_shots {
    refuse(:full, "the server has room for {max_shots} shots")
  }

  @total_frames += lines.frames
  if @total_frames > max_total_frames {
    refuse(:full, "the server has room for {max_total_frames} frames in all")
  }

  @shots.put(name, Shot { puppet, swap_ms, revision: 0 })
  @dialogues.put(name, lines)
  @revise(name)
}

// Every edit that could change a shot's chart ends with this.
fn Studio.revise(edit self, name: Name) -> Revision {
  @last_revision += 1
  @shots.put(name, Shot { ..@shot(name), revision: @last_revision })
  @last_revision
}
