# Puppet Mouth Charts

Stop-motion animators make a puppet speak by swapping sculpted mouths between photographs. This
server chooses the mouth for every frame of dialogue. Your software sends it a puppet's mouths, a
shot's timed sounds, and the frames that are already shot or that you've pinned to a mouth. It plans
the other frames to follow the sounds with few swaps, and returns a chart of them and a list of the
mouths to bring to the set. It replans after every edit, starting with the shot that you're viewing.

## How sure its promises are
What's proved holds for every input, and what's tested has been tried on many. The
[end of this page](#whats-proved) has both in full.

- **Every frame gets exactly one mouth that the puppet owns.** This is proved.
- **Shot and pinned frames never change,** unless you take out the pin. This is proved of every
  chart and every edit. That they survive a crash is only tested.
- **A sound that needs closed lips gets them, or the chart names the conflict.** This is proved.
- **The mouths follow the sounds with few swaps.** It's proved that no allowed chart is cheaper, when
  each swap and each ill-fitting frame has a cost.
- **The list to bring has just the mouths that you still need.** This is proved.
- **The viewed shot is planned before background shots.** It's proved that the planner picks a viewed
  shot first. That it knows which shots are being viewed is only tested.

Reading your calls, keeping each chart under the right shot, writing the replies and coping with a
full disk or memory are only tested.

## Running it
In the project's folder, build the server and start it:

    stet build
    tmp/main --listen 127.0.0.1:7400 --data data

It says that it's listening, and then holds that terminal until you press Ctrl-C. It saves your work
in the folder `data`. The first time, it also warns that it's starting with no data and no backup.

There's no sign-in and no TLS, so whoever can reach the port can edit every shot. Listen only where
you trust everyone.

Give each film a data folder of its own. Finished shots then needn't be cleared away: they stay in
that folder, and count only against its quotas. Don't edit its files, or swap it for a copy while
the server is running, since that can lose shot frames.

## A first chart
Leave the server running, open a second terminal, and run these examples there in bash. They share
one connection, and the replies shown are those of a new data folder. This one adds a puppet and a
shot, records that frame 1 has been shot, and asks for the chart:

```bash
exec 3<> /dev/tcp/127.0.0.1/7400
cat >&3 <<'END'
{"id":1,"call":"put_puppet","args":{"puppet":"fox","mouths":[{"name":"shut","closed":true,"sounds":["rest","M"]},{"name":"wide","sounds":["AA"],"near":["EH"]}]}}
{"id":2,"call":"put_shot","args":{"shot":"s1","puppet":"fox","dialogue":{"fps":12,"frames":4,"sounds":[{"name":"M","start_ms":0,"end_ms":30,"closed":true},{"name":"AA","start_ms":30,"end_ms":250}]}}}
{"id":3,"call":"shoot","args":{"shot":"s1","frames":[{"frame":1,"mouth":"wide"}]}}
{"id":4,"call":"chart","args":{"shot":"s1"}}
END
head -n 4 <&3
```

The last reply, with line breaks added, says that frame 1 was shot open on the M:

```json
{"id":4,"result":{"shot":"s1","puppet":"fox","revision":2,"chart":{
  "frames":[{"frame":1,"sound":"M","mouth":"wide","fixed":"shot"},
            {"frame":2,"sound":"AA","mouth":"wide"},
            {"frame":3,"sound":"AA","mouth":"wide"},
            {"frame":4,"sound":"rest","mouth":"shut"}],
  "swaps":1,
  "conflicts":[{"frame":1,"sound":"M","start_ms":0,"mouth":"wide","cause":"shot"}],
  "bring":["wide","shut"],"unmatched":[],"unavailable":[]}}}
```

## A shot on twos
A shot starts on ones. To pose the puppet once for two frames, give it steps. This one is on twos,
and drops to ones at frame 5:

```bash
cat >&3 <<'END'
{"id":5,"call":"put_shot","args":{"shot":"s2","puppet":"fox","dialogue":{"fps":10,"frames":6,"sounds":[{"name":"AA","start_ms":0,"end_ms":180},{"name":"M","start_ms":180,"end_ms":220,"closed":true},{"name":"AA","start_ms":220,"end_ms":500}]}}}
{"id":6,"call":"put_steps","args":{"shot":"s2","steps":[{"frame":1,"on":2},{"frame":5,"on":1}]}}
{"id":7,"call":"chart","args":{"shot":"s2"}}
END
head -n 3 <&3
```

There's still a row for each frame, and the short M closes the lips for the whole of pose 2:

```json
{"id":7,"result":{"shot":"s2","puppet":"fox","revision":4,"chart":{
  "frames":[{"frame":1,"pose":1,"sound":"AA","mouth":"wide"},
            {"frame":2,"pose":1,"sound":"AA","mouth":"wide"},
            {"frame":3,"pose":2,"sound":"M","mouth":"shut"},
            {"frame":4,"pose":2,"sound":"M","mouth":"shut"},
            {"frame":5,"pose":3,"sound":"AA","mouth":"wide"},
            {"frame":6,"pose":4,"sound":"rest","mouth":"shut"}],
  "swaps":3,"conflicts":[],"bring":["wide","shut"],"unmatched":[],"unavailable":[],
  "steps":[{"frame":1,"on":2},{"frame":5,"on":1}]}}}
```

## Mouths that lead the sound
Speech reads better when each mouth comes a frame or two before its sound. Send the times that are in
your track, and give `put_shot` a `lead_frames`:

```bash
cat >&3 <<'END'
{"id":8,"call":"put_shot","args":{"shot":"s3","puppet":"fox","lead_frames":1,"dialogue":{"fps":10,"frames":5,"sounds":[{"name":"M","start_ms":100,"end_ms":200,"closed":true},{"name":"AA","start_ms":200,"end_ms":400}]}}}
{"id":9,"call":"chart","args":{"shot":"s3"}}
END
head -n 2 <&3
```

The AA is heard on frames 3 and 4, so the lips open on frames 2 and 3:

```json
{"id":9,"result":{"shot":"s3","puppet":"fox","revision":5,"chart":{
  "frames":[{"frame":1,"sound":"M","mouth":"shut"},
            {"frame":2,"sound":"AA","mouth":"wide"},
            {"frame":3,"sound":"AA","mouth":"wide"},
            {"frame":4,"sound":"rest","mouth":"shut"},
            {"frame":5,"sound":"rest","mouth":"shut"}],
  "swaps":2,"conflicts":[],"bring":["shut","wide"],"unmatched":[],"unavailable":[],
  "lead_frames":1}}}
```

Send the lead with every `put_shot` of that shot, since leaving it out sets it back to 0.

## The protocol
Each line is a JSON object with an `id` (a signed 64-bit integer), a `call` and its `args`. Each
call gets one reply with that `id`, and either a `result` or an `error` with a `code` and a `message`.
src/refusals.stet lists the codes. Send as many calls as you like, but keep reading. They're carried
out in order, except that `chart` and `bring` wait for the planner without holding up later calls.
A connection may be reset if its replies go unread, or if its line doesn't fit in memory.

| Call | Arguments | What it does |
|-|-|-|
| `put_puppet` | `puppet`, `mouths` | Adds a puppet, or replaces all of its mouths. The last one wins, even if it's from an older copy |
| `put_shot` | `shot`, `puppet`, `dialogue`, optional `swap_ms` and `lead_frames` | Adds a shot, or replaces its dialogue and keeps its fixed frames |
| `put_steps` | `shot`, `steps`: a list of `{frame, on}` | Replaces a shot's steps |
| `pin`, `shoot` | `shot`, `frames`: a list of `{frame, mouth}` | Pins frames, or records for good that they've been shot |
| `unpin` | `shot`, `frames`: a list of numbers | Gives pinned frames back to the planner |
| `view` | optional `shot` | Says which shot this connection is viewing, if any |
| `chart` | `shot` | Returns the chart, as above |
| `bring` | `shots` | Returns `puppets`, a list of `{puppet, mouths, unavailable}`, for those shots' unshot frames. One call covers 1,000 shots at most |
| `cancel` | `id` | Ends a waiting call, whose reply is then the error `canceled` |
| `list` | | Returns `puppets`, and `shots` as a list of `{shot, puppet, revision}` |
| `remove_shot` | `shot` | Removes a shot that has no pinned or shot frames |
| `remove_puppet` | `puppet` | Removes a puppet that's in no shot |

An edit is on disk before it's confirmed, happens whole or not at all, and is safe to send again.
A removal that has already happened then gets `no_such_shot` or `no_such_puppet`.
`put_shot`, `put_steps`, `pin`, `shoot` and `unpin` return the shot's `revision`, which its chart
repeats.

- **A mouth** has a `name`, and optionally the `sounds` that it was sculpted for, the `near` ones
  that it can pass for, `"closed":true` for closed lips, and `"available":false` if it's lost or
  broken. Sounds can have any names, such as ARPAbet or IPA. Silence is the sound `rest`.
- **A dialogue** has `fps` (1 to 240, with up to three decimals, as in 23.976), a number of
  `frames`, and `sounds` in order and without overlaps. Each has a `name`, `start_ms`, `end_ms`, and
  `"closed":true` if it needs closed lips. Frames count from 1. For two puppets that speak in one
  shot, make two shots.
- **A lead** plans each sound exactly `lead_frames` frames earlier. That's a whole number from 0,
  the default, to 12, and it can change at any time. Poses and pinned and shot frames stay where they
  are. Whatever moves before frame 1 is cut off, and a sound with nothing left is left out. But if
  it needs closed lips, it falls on the first pose, with a length of 0. A sound that ends at or
  after the end of the last frame is held to the cut: only its start moves. **That's compared
  exactly, so a sound that's trimmed just short of the cut isn't held.** Eight frames at 24 fps end
  at 333⅓ ms, so send an `end_ms` of 334 or more, and not 333. The dialogue is checked as you sent
  it, and a conflict has the `start_ms` that you sent. The chart repeats `lead_frames` unless it's 0.
- **Steps** group frames into poses. From each step's `frame`, a pose is `on` frames long, unless
  the next step or the cut ends it early. Before the first step, each frame is its own pose. `on` is
  1 to 4, and the frames have to rise and be within the shot. `put_shot` keeps a shot's steps, but
  drops for good any that are past its new last frame. Send `[]` to clear them.
- **A pose** has one sound and one mouth. A pinned or shot frame gives its mouth to its whole pose,
  even if that's open or unavailable. A `pin`, `shoot` or `put_steps` that would leave two different
  mouths fixed in one pose gets `frame_pinned` or `frame_shot`.
- **A chart** has a row for each frame, which says if that frame is `fixed` as `pinned` or `shot`.
  If the shot has steps, the chart repeats them as `steps`, and each row has its `pose`, counted
  from 1. A conflict's `cause` is `shot` if any frame of its pose is shot, or else `pinned` if any
  is pinned, or else `no_closed_mouth`. `bring` has the mouths of the frames that aren't shot yet,
  and `unmatched` the rows' sounds that no available mouth shows or passes for. `unavailable` has a
  `{frame, mouth}` for each frame that isn't shot and whose mouth isn't available, in frame order,
  and is `[]` if there are none.
- **A list to bring** has each puppet's `mouths`, including any that are lost or broken. Its
  `unavailable` repeats those that aren't available, in the same order, and is `[]` if they all are.
- **Swaps.** The planner takes the cheapest sequence. A frame with the wrong mouth costs its length
  in milliseconds, one with a near mouth a third of that, and a swap `swap_ms`. That's 35 by
  default, and from 1 to 10,000. Raise it for fewer swaps, and send it with every `put_shot` of that
  shot, since leaving it out resets it.

A name can have 64 bytes, a line 4 MiB, a puppet 1,000 mouths, and a shot 20,000 frames and 20,000
sounds. The largest takes about 0.15 s to plan. The server holds 1,000 puppets, 10,000 shots and a
million frames in all, which took 300 MB of memory with 30 mouths. A connection's waiting calls can
name 1,000 shots in all.

## When memory is full
The quotas don't count bytes, so valid calls can still fill the memory. Its limit is `STET_MEMORY`,
as in `STET_MEMORY=512M`, or else the container's or the machine's. Give it at least 64M. The server
stays up when it's full, and starts again with the same folder and limit.

- An edit that doesn't fit gets `not_saved`, and changes nothing. If memory runs out just as it's
  being written, it gets `maybe_saved`, so send it again.
- If a shot's chart doesn't fit, `chart` and `bring` calls for it get `internal_error` until the shot
  or its puppet is changed, or the server is restarted. Charts stop fitting a little before edits
  do, so an edit can be accepted and leave its shot with no chart.
- A call whose reply can't be made just then also gets `internal_error`.
- To make room, remove shots or puppets. Then restart, to get the charts that were missing.

## What's proved
These are proved of every chart that the planner makes:
- Every frame has exactly one mouth, which the puppet owns, and the mouth never changes within a
  pose. A pose with a pinned or shot frame has that frame's mouth, and the others have available
  ones. Only the rows of the pinned and shot frames say `fixed`.
- If the shot has steps, they're repeated, and each row has the number of its pose by those steps.
  Otherwise there are neither.
- Each sound is moved earlier by the lead, except that one that reaches the cut ends there, and
  always falls on the last frame. The chart repeats the lead unless it's 0.
- A sound with nothing left in the shot gets the first pose if it needs closed lips, and is
  otherwise left out.
- Any other sound gets the poses whose middles it covers, with all of their frames. If it covers
  no middle, it gets the pose that has most of it, or the later of two that have as much. Times are
  compared exactly, without rounding.
- Where sounds share a frame, its row names one that needs closed lips, then the one with the most
  time left in the shot, and then the first. A frame with no sound has `rest`.
- How far a sound runs past the cut changes nothing in the chart, whatever the lead.
- Every sound that you send as needing closed lips has a frame, whatever the lead. Each of its frames
  has closed lips, or else has one conflict for that sound, with the right `start_ms`, `mouth` and
  `cause`. There are no other conflicts. Whether a mouth is closed goes by the latest `put_puppet`,
  even on a frame that's already shot.
- It's the cheapest by the costs above, at the shot's own `fps` and `swap_ms`. That's among all the
  charts that keep to the poses and fixed frames, and elsewhere use available mouths and close the
  lips wherever that's needed and possible.
- Its `bring` has each mouth of a frame that's still to be shot, once, and no others. Its `swaps` and
  `unmatched` are right for its rows.
- Its `unavailable` has each unshot frame whose mouth isn't available, once and in frame order, and
  no other frames. So each mouth in its `bring` is available or is named there, and never both.

These are proved of the `bring` call's list:
- It has each mouth in the `bring` of the shots' charts, once, under its own puppet, and nothing
  else. Each chart is the one that's kept for its shot's current revision, and no shot is skipped.
- Each puppet's `unavailable` has just those of its listed mouths that aren't available as the
  puppet is now stored, in the same order.

These are proved of what any call can save:
- A shot frame is never changed or removed, and a pinned frame never gets another mouth.
- Only `unpin` takes out a pin, and it frees just the frames that it names.
- A pinned or shot frame keeps its shot, and that shot keeps its puppet and its frame rate. The shot
  isn't cut short of the frame, and the puppet keeps a mouth of that name.
- Starting from an empty server, every shot has a puppet and a dialogue, and every pinned or shot
  frame is within its shot and has a mouth that its puppet owns.
- From that same start, no pose ever has two different mouths fixed in it, and every step is within
  a shot that exists.
- An edit that changes a shot, its steps, its fixed frames or its puppet raises the server's revision
  counter, and gives the shot a revision from it. No call lowers the counter, so a shot never gets a
  revision that an earlier edit gave out.

These are proved too:
- If `put_puppet`, `put_shot`, `put_steps`, `pin` or `shoot` is accepted, it stores what it was
  given, except that pinning a shot frame leaves it shot. `put_shot` keeps just the steps that are
  within the shot, and changes no pinned or shot frame. Reading a shot for planning gives just
  what's stored for it.
- If the planner knows of a viewed shot that needs planning, the next shot that it picks is a viewed
  one.
- Once the reply to a `chart` or `bring` call is made, it's sent without waiting for later calls.

The proofs cover calls that return, and take the store's library on trust.

## What's checked or tested
As it runs, the server checks that a chart is only sent for its shot's current revision. Before it
plans a shot, it checks that the fixed frames are within it, that its puppet owns their mouths, and
that no pose has two of those mouths. The rules about what a call can save are also checked at each
edit, apart from the two that start from an empty server.

These are only tested:
- Reading a call, passing its arguments to the right edit, and writing the reply as JSON.
- That fair edits are accepted, which code a refusal has, and the quotas.
- That a shot keeps its sounds, `swap_ms`, lead and steps through edits that aren't about them.
- That planning finishes, and that the planner keeps each chart under the right shot and revision.
- How ties between mouths are broken, the order of the lists to bring, and that shooting to a chart,
  even half a pose, is accepted and doesn't change its mouths.
- That the planner knows which shots are viewed, which are waited for and which need planning, and
  the order of the shots that aren't being viewed.
- That a waiting call is answered once its shots are planned, and doesn't slow the planning.
- What happens when memory is full.
- That confirmed edits survive crashes, and that animators can work at the same time.
