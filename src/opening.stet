// Opens the store in a way that takes no more memory than its rows did when they were put.
import tasks
import server/saved_state { OpenStore }
import ./studio { database, Studio }

// Opened in main's own task, the store keeps each large row with the spare room that its lists grew
// as it was read, so a full folder may no longer fit. In an isolated task it keeps exact copies.
pub fn open_store(folder: Path) -> OpenStore<Studio> {
  with Handover = Slot {} {
    tasks.isolated(() => Handover.put(database.open_in(folder))) catch tasks.StopReport(report) {
      // Main's own task is allowed further over the memory limit.
      Log.line("opening the store was stopped, so it's being opened again: {report}")
      return database.open_in(folder)
    }

    Handover.collect()
  }
}

// An open store can't be copied, so this is how it gets out of that task.
shared port Handover = Slot { put, collect }

type Slot { store: OpenStore<Studio>? = none }

fn Slot.put(edit self, take store: OpenStore<Studio>) { @store = store }

fn Slot.collect(edit self) -> OpenStore<Studio> { @store.take() else panic("the store is open") }
