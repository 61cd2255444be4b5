# Notes

## Open questions
- **Can a frame be shot again?** The spec says that shot frames never change, so nothing undoes a
  `shoot`, not even a mistaken one, and a shot with such frames can't be removed. A retake is a new
  shot with a name of its own.
- **Can a pin be taken out?** The spec says that pinned frames never change, but a pin can also be
  the cause of a conflict. So `unpin` releases one, and nothing else does.
- **Who may call?** The spec has no accounts, so whoever can reach the port can edit every shot.
- **May a mouth be described anew once it's been shot?** Today it may, so that a mistake can be put
  right. But marking it `closed` then clears the conflicts of frames that were shot open, and a new
  sculpt under an old name counts as the old one. The alternative is to refuse such a `put_puppet`.
- **Should a chart warn of a pin to a lost or broken mouth?** Today that mouth is just listed to
  bring. The alternative is a new kind of conflict.
- **How is a finished film cleared away?** Its shots can't be removed, so they count against the
  server's quotas for good. Today the only way is a new data folder.
- **May one animator's edits keep others waiting?** A viewed shot that's edited faster than it can be
  planned holds up every shot that nobody is viewing, for as long as that lasts. The alternative is
  to give those a turn now and then, ahead of the viewed shot.
- **Should a plan that ran out of memory be tried again?** Today it takes an edit or a restart. The
  quotas count puppets, shots and frames, and not bytes, so valid calls can fill the memory.

## Rules that must always hold
1. Every frame of my chart has exactly one mouth, and my puppet owns it.
2. A frame that I've shot never changes, even after a power cut. One that I've pinned doesn't change
   until I unpin it.
3. A sound that needs closed lips gets them on each of its frames, however short it is, or the chart
   tells me what's in the way. It never reports a conflict that isn't there.
4. If I bring the listed mouths to the set, I have every one that I need, and no spare ones.
5. The chart follows the sounds with few swaps, and shooting to the chart doesn't change it.
6. I'm never sent a chart from before an edit that the server has confirmed to me.
7. The shot that I'm viewing is planned before background shots, and waiting for one chart doesn't
   hold up my other calls.
8. How far a sound runs past the cut never changes my chart.

## Other rules
- A sound falls on the frames whose middles it covers. If there are none, it gets the frame that has
  most of it, or the later of two that have as much. A shared frame goes to a sound that needs
  closed lips, then to the longest, and then to the first.
- A sound may run past the shot's last frame, but can't start after it. Its length counts only up to
  the end of that frame, exactly and without rounding.
- Where costs tie, the swap comes earlier, and then the mouth that's listed first wins. The last
  mouth of the shot is settled first, and then each one before it.
- A mouth that isn't available can still be pinned or shot. If it's pinned, it's listed to bring.
- A pinned frame can only be shot with its own mouth. Pinning a shot frame to its own mouth, or
  unpinning a free frame, does nothing.
- While a shot has fixed frames, it can't change its puppet or frame rate, or be cut short of them,
  and its puppet can't give up their mouths.
- A puppet needs at least one available mouth.
- Every connection's viewed shot comes first, then the shots that calls are waiting for, and then
  the rest by name. Within the first two groups, the one that was edited longest ago goes first.
- A plan that has begun is finished, even if a more urgent shot turns up.
- A waiting call gets the chart as of its reply, with any edits that were made meanwhile. So it goes
  on waiting for as long as its shot is edited faster than it can be planned.
- If planning a shot panics or runs out of memory, calls for it get `internal_error` until it's
  edited or the server restarts.
- Charts are still planned and sent while the disk is full.
- Unknown fields are refused. A line that isn't a call, is too long or is never ended gets an error
  with no `id`, and closes the connection. A blank line isn't a call.
- A line has to arrive within two minutes, with no pause of 30 seconds.
- A client that closes its sending side still gets its waiting replies. A shutdown drops them, and
  so does a line that closes the connection.
- An idle connection is never timed out.
