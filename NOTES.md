# Notes

## Rules that must always hold
1. Every frame of my chart has exactly one mouth, and my puppet owns it. The mouth never changes
   within a pose, whatever I pin, shoot or edit.
2. A frame that I've shot never changes, even after a power cut or if I shot it by mistake, so a
   retake is a new shot. One that I've pinned doesn't change until I unpin it.
3. A sound that needs closed lips gets them on each of its frames, however short it is, or the chart
   tells me what's in the way. It never reports a conflict that isn't there.
4. If I bring the listed mouths to the set, I have every one that I need, and no spare ones. The same
   reply names each of them that's unavailable, and no others.
5. No chart that keeps to my poses and fixed frames, and elsewhere uses available mouths and closes
   the lips where needed and possible, is cheaper than mine.
6. Shooting to the chart, even half a pose, is accepted and changes none of its mouths.
7. A sound that reaches the cut is held to it, and how far it runs past never changes my chart.
8. A lead moves only sounds. My frame numbers, poses, and pinned and shot frames stay where they are.
9. I'm never sent a chart from before an edit that the server has confirmed to me, so no revision is
   ever used twice.
10. The shot that I'm viewing is planned before background shots, and waiting for one chart doesn't
    hold up my other calls.
11. A full memory never ends the server, keeps it from starting again, or loses a confirmed edit.

## Other rules
These are the ones that neither SPEC.md nor README.md gives.

### Edits
- A puppet needs at least one available mouth.
- A mouth may be described anew after it's been shot, since that's how a mistake is put right. A new
  sculpt should get a new name.
- A sound may run past the shot's last frame, but can't start after it, whatever the lead.
- A mouth that isn't available can still be pinned or shot, and that's no conflict.
- A pinned frame can only be shot with its own mouth. Pinning a shot frame to its own mouth, or
  unpinning a free frame, does nothing.
- If a pinned frame and a shot one are both in an edit's way, its refusal may name either.
- `put_steps` is refused first for malformed steps, then for an unknown shot, then for a step past
  the last frame, and then for two mouths fixed in one pose.
- Steps are kept as they're sent, even one that changes no pose. So a shot with the step 1 on 1 has
  `steps` and `pose` in its chart.
- Steps can change over shot frames. Those keep their mouths, but their rows' `pose` and `sound`, and
  their conflicts, follow the new steps. Their `sound` and conflicts follow a new lead too.

### Planning
- Where costs tie, the swap comes earlier, and then the mouth that's listed first wins. The last
  mouth of the shot is settled first, and then each one before it.
- Every connection's viewed shot comes first, then the shots that calls are waiting for, and then
  the rest by name. Within the first two groups, the one that was edited longest ago goes first.
- A plan that has begun is finished, even if a more urgent shot turns up.
- A waiting call gets the chart as of its reply, with any edits that were made meanwhile.
- For as long as a shot is edited faster than it can be planned, calls for it go on waiting. If it's
  being viewed, it still goes first, even when that keeps others waiting.
- If planning a shot panics, calls for it get `internal_error` until it's edited or the server
  restarts.
- Whenever there's no room for any chart, all the shots that need planning fail at once.
- A current chart is never dropped to make room, not even for an edit or a viewed shot.
- Charts are still planned and sent while the disk is full.

### Connections
- Unknown fields are refused. A line that isn't a call, is too long or is never ended gets an error
  with no `id`, and closes the connection. A blank line isn't a call.
- A line has to arrive within two minutes, with no pause of 30 seconds.
- A client that closes its sending side still gets its waiting replies. A shutdown drops them, and
  so does a line that closes the connection.
- An idle connection is never timed out.
