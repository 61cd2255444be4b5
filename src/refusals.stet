// Why a call wasn't carried out.

pub type Code =
  | bad_request  // The line isn't a call, or its arguments are malformed or out of range.
  | no_such_puppet
  | no_such_shot
  | no_such_mouth
  | no_such_frame
  | frame_pinned    // The edit would change a pinned frame.
  | frame_shot      // The edit would change a frame that has been shot.
  | puppet_in_use   // The puppet is in a shot.
  | canceled        // The client canceled the call.
  | full            // One of the server's quotas is used up.
  | not_saved       // The disk or memory is full, and nothing has changed.
  | maybe_saved     // Saving was cut short, and the edit may or may not have been saved.
  | internal_error  // Planning or replying was stopped by a bug or for lack of memory.

// The code is for the client's software, and the message for its user.
pub data Refusal { code: Code, message: Text }

pub fn refuse(code: Code, take message: Text) -> never { fail Refusal { code, message } }

// Refuses an edit whose saving failed or was stopped.
pub fn refuse_edit(is_unsaved: Bool) -> never {
  if is_unsaved { refuse(:not_saved, "the server can't save edits just now") }
  refuse(:maybe_saved, "the edit may not have been saved, so send it again")
}
