# Notes

## Rules that must always hold
1. Every frame of my chart has exactly one mouth, and my puppet owns it.
2. A frame that I've shot never changes, even after a power cut. One that I've pinned doesn't change
   until I unpin it.
3. A sound that needs closed lips gets them on each of its frames, however short it is, or the chart
   tells me what's in the way. It never reports a conflict that isn't there.
4. If I bring the listed mouths to the set, I have every one that I need, and no spare ones.
5. The chart follows the sounds with few swaps. Shooting to the chart, even half a pose, is accepted
   and changes none of its mouths.
6. I'm never sent a chart from before an edit that the server has confirmed to me, so no revision is
   ever used twice.
7. The shot that I'm viewing is planned before background shots, and waiting for one chart doesn't
   hold up my other calls.
8. A sound that reaches the cut is held to it, and how far it runs past never changes my chart.
9. Every mouth that I'm told to bring is either available or named as unavailable in that same
   reply, and no available mouth is named so.
10. The mouth never changes within a pose, whatever I pin, shoot or edit.
11. No chart that keeps to my poses and fixed frames, and elsewhere uses available mouths and closes
    the lips where needed and possible, is cheaper than mine.
12. A lead moves only sounds. My frame numbers, poses, and pinned and shot frames stay where they are.
13. With a lead of 0, every reply is as it was before there were leads.
14. A full memory never ends the server, keeps it from starting again, or loses a confirmed edit.

## Other rules
- The rules for where a sound falls go by what the lead leaves of it. One that needs closed lips
  and has nothing left falls on the first pose, with a length of 0.
- A sound falls on the poses whose middles it covers, exactly and without rounding. If there are
  none, it gets the pose that has most of it, or the later of two that have as much. Its frames are
  all the frames of its poses, for closed lips and conflicts too.
- A shared pose goes to a sound that needs closed lips, then to the longest, and then to the first.
  All of its rows name the winner.
- A sound may run past the shot's last frame, but can't start after it, whatever the lead. Its length
  counts only up to the end of that frame, exactly and without rounding.
- Where costs tie, the swap comes earlier, and then the mouth that's listed first wins. The last
  mouth of the shot is settled first, and then each one before it.
- A mouth that isn't available can still be pinned or shot, and its whole pose then has it. While
  any of those frames isn't shot, it's listed to bring, and the chart and the `bring` call both name
  it in `unavailable`. That's no conflict, and a shot frame gets no such warning.
- `put_steps` is refused first for malformed steps, then for an unknown shot, then for a step past
  the last frame, and then for two mouths fixed in one pose.
- If a pinned frame and a shot one are both in an edit's way, its refusal may name either.
- Steps can change over shot frames. Those keep their mouths, but their rows' `pose` and `sound`, and
  their conflicts, follow the new steps. Their `sound` and conflicts follow a new lead too.
- Steps are kept as they're sent, even one that changes no pose. So a shot with the step 1 on 1 has
  `steps` and `pose` in its chart.
- A `shoot` is never undone, not even a mistaken one. A retake is a new shot.
- Only `unpin` releases a pin.
- There's no sign-in, so whoever can reach the port can edit every shot.
- A mouth may be described anew after it's been shot, since that's how a mistake is put right. A new
  sculpt should get a new name.
- A pinned frame can only be shot with its own mouth. Pinning a shot frame to its own mouth, or
  unpinning a free frame, does nothing.
- While a shot has fixed frames, it can't change its puppet or frame rate, or be cut short of them,
  and its puppet can't give up their mouths.
- A puppet needs at least one available mouth.
- Every connection's viewed shot comes first, then the shots that calls are waiting for, and then
  the rest by name. Within the first two groups, the one that was edited longest ago goes first.
- A viewed shot goes first even when that keeps others waiting, as it does for as long as it's
  edited faster than it can be planned.
- Planning takes about as long however many calls are waiting.
- A plan that has begun is finished, even if a more urgent shot turns up.
- A waiting call gets the chart as of its reply, with any edits that were made meanwhile. So it goes
  on waiting for as long as its shot is edited faster than it can be planned.
- If planning a shot panics, or its chart doesn't fit in memory, calls for it get `internal_error`
  until it's edited or the server restarts, even if there's room before then.
- Whenever there's no room for any chart, all the shots that need planning fail at once.
- A current chart is never dropped to make room, not even for an edit or a viewed shot.
- The quotas count puppets, shots and frames, and not bytes.
- Each film gets a data folder of its own, so finished shots needn't be cleared away.
- Charts are still planned and sent while the disk is full.
- Unknown fields are refused. A line that isn't a call, is too long or is never ended gets an error
  with no `id`, and closes the connection. A blank line isn't a call.
- A line has to arrive within two minutes, with no pause of 30 seconds.
- A client that closes its sending side still gets its waiting replies. A shutdown drops them, and
  so does a line that closes the connection.
- An idle connection is never timed out.
