// Saves edits. Each of these returns only once its edit is on disk, and otherwise refuses the call.
import error
import server/rules
import server/saved_state
import ./protocol { Unpin }
import ./refusals { Refusal, refuse_edit }
import ./studio { database, Revision, Studio }

pub type Change<T> = pure fn(edit Studio) -> T fails Refusal uses nothing

// Saves an edit that has to leave every pin in place.
pub fn save<T: Copy + Owned>(apply: Change<T>) -> T {
  commit((studio, tx) => {
    before = copy studio
    outcome = apply(edit studio)
    studio.guard_pins(before, edit tx)
    outcome
  })
}

pub fn save_unpin(args: Unpin) -> Revision {
  commit((studio, _) => studio.unpin(args.shot, args.frames))
}

type Transaction<T> = pure fn(edit Studio, edit saved_state.Tx) -> T fails Refusal uses nothing

// Runs `apply` on a draft of the studio, and waits until its edits are on disk.
fn commit<T: Copy + Owned>(apply: Transaction<T>) -> T {
  database.change(rules.no_caller(), (studio, tx) => {
    apply(edit studio, edit tx)
  }) catch error.Error(failure) {
    Log.line("can't save an edit: {failure}")
    refuse_edit(is_unsaved: failure.had_no_effect())
  }
}
