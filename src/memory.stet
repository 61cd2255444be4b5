// Keeps a call that runs out of memory from ending its connection.
import tasks
import ./refusals { Refusal, refuse, refuse_edit }

pub type Work = replying | editing

// Does the work in a task of its own, and returns its reply. If the task is stopped, for lack of
// memory or by a panic, the call is refused.
pub fn if_it_fits(work: Work, carry_out: concurrent fn() -> Text fails Refusal) -> Text {
  tasks.isolated(() => carry_out()) catch tasks.StopReport(report) {
    match work {
      :replying => {
        Log.line("a reply was stopped: {report}")
        refuse(:internal_error, "the reply couldn't be made, and the server's log says why")
      }
      :editing => {
        Log.line("an edit was stopped: {report}")
        refuse_edit(is_unsaved: not report.had_side_effect)
      }
    }
  }
}
