// The stored data, and the edits that clients can make to it. An edit runs on a draft, which is
// discarded if the edit is refused.
import server/saved_state
import server/store
import ./puppets { Name, Puppet }
import ./refusals { refuse }

const max_puppets = 1_000

pub type Studio { pub readonly puppets: store.Table<Name, Puppet> = store.Table() }

pub Studio is store.Tables

pub Studio is saved_state.Stored {
  fn rules(_before: Studio, _after: Studio, edit _tx: saved_state.Tx) {}
}

pub const database = saved_state.Database<Studio>.new()

// Adds a puppet, or replaces its mouths.
pub fn Studio.put_puppet(edit self, name: Name, puppet: Puppet) {
  if not @puppets.has(name) and @puppets.size() >= max_puppets {
    refuse(:full, "the server has room for {max_puppets} puppets")
  }

  @puppets.put(name, puppet)
}
