# Puppet Mouth Charts

A server that chooses a stop-motion puppet's replacement mouth for every frame of dialogue. Your
software sends it mouths, timed sounds, and the frames that are pinned or already shot. It plans the
other frames to follow the sounds with few swaps, and replans after every edit, starting with the
shot that you're viewing.

    stet build
    tmp/main --listen 127.0.0.1:7400 --data data

There's no sign-in and no TLS, so listen only where you trust everyone. To try it, in bash:

```bash
exec 3<> /dev/tcp/127.0.0.1/7400
cat >&3 <<'END'
{"id":1,"call":"put_puppet","args":{"puppet":"fox","mouths":[{"name":"shut","closed":true,"sounds":["rest","M"]},{"name":"wide","sounds":["AA"],"near":["EH"]}]}}
{"id":2,"call":"put_shot","args":{"shot":"s1","puppet":"fox","dialogue":{"fps":12,"frames":4,"sounds":[{"name":"M","start_ms":0,"end_ms":30,"closed":true},{"name":"AA","start_ms":30,"end_ms":250}]}}}
{"id":3,"call":"shoot","args":{"shot":"s1","frames":[{"frame":1,"mouth":"wide"}]}}
{"id":4,"call":"chart","args":{"shot":"s1"}}
END
head -n 4 <&3
```

The last reply, with line breaks added, says that frame 1 was shot open on the M:

```json
{"id":4,"result":{"shot":"s1","puppet":"fox","revision":2,"chart":{
  "frames":[{"frame":1,"sound":"M","mouth":"wide","fixed":"shot"},
            {"frame":2,"sound":"AA","mouth":"wide"},
            {"frame":3,"sound":"AA","mouth":"wide"},
            {"frame":4,"sound":"rest","mouth":"shut"}],
  "swaps":1,
  "conflicts":[{"frame":1,"sound":"M","start_ms":0,"mouth":"wide","cause":"shot"}],
  "bring":["wide","shut"],"unmatched":[]}}}
```

## The protocol
Each line is a JSON object with an `id` (any whole number), a `call` and its `args`. Each call gets
one reply with that `id`, and either a `result` or an `error` with a `code` and a `message`.
src/refusals.stet lists the codes. Send as many calls as you like, but keep reading. They're carried
out in order, except that `chart` and `bring` wait for the planner without holding up later calls.

| Call | Arguments | What it does |
|-|-|-|
| `put_puppet` | `puppet`, `mouths` | Adds a puppet, or replaces its mouths |
| `put_shot` | `shot`, `puppet`, `dialogue`, optional `swap_ms` | Adds a shot, or replaces its dialogue and keeps its fixed frames |
| `pin`, `shoot` | `shot`, `frames`: a list of `{frame, mouth}` | Pins frames, or records for good that they've been shot |
| `unpin` | `shot`, `frames`: a list of numbers | Gives pinned frames back to the planner |
| `view` | optional `shot` | Says which shot this connection is viewing, if any |
| `chart` | `shot` | Returns the chart, as above |
| `bring` | `shots` | Returns `puppets`, a list of `{puppet, mouths}`, for those shots' unshot frames |
| `cancel` | `id` | Ends a waiting call, whose reply is then the error `canceled` |
| `list` | | Returns `puppets`, and `shots` as a list of `{shot, puppet, revision}` |
| `remove_shot` | `shot` | Removes a shot that has no pinned or shot frames |
| `remove_puppet` | `puppet` | Removes a puppet that's in no shot |

An edit is on disk before it's confirmed, happens whole or not at all, and is safe to send again.
`put_shot`, `pin`, `shoot` and `unpin` return the shot's `revision`, which its chart repeats.

- **A mouth** has a `name`, and optionally the `sounds` that it was sculpted for, the `near` ones
  that it can pass for, `"closed":true` for closed lips, and `"available":false` if it's lost or
  broken. Sounds can have any names, such as ARPAbet or IPA. Silence is the sound `rest`.
- **A dialogue** has `fps` (1 to 240, such as 24 or 23.976), a number of `frames`, and `sounds` in
  order and without overlaps. Each has a `name`, `start_ms`, `end_ms`, and `"closed":true` if it
  needs closed lips. Frames count from 1. For two puppets that speak in one shot, make two shots.
- **A chart** has a row for each frame, which says if it's `fixed` as `pinned` or `shot`. A
  conflict's `cause` is `pinned`, `shot` or `no_closed_mouth`. `bring` has the mouths of the frames
  that aren't shot yet, and `unmatched` the sounds that no available mouth shows or passes for.
- **Swaps.** The planner takes the cheapest sequence. A frame with the wrong mouth costs its length
  in milliseconds, one with a near mouth a third of that, and a swap `swap_ms`. That's 35 by
  default, and from 1 to 10,000. Raise it for fewer swaps.

A name can have 64 bytes, a line 4 MiB, a puppet 1,000 mouths, and a shot 20,000 frames and 20,000
sounds. The largest takes about 0.15 s to plan. The server holds 1,000 puppets, 10,000 shots and a
million frames in all, which took 300 MB of memory with 30 mouths. A connection's waiting calls can
name 1,000 shots in all.

## What's proved
Of every chart that the planner makes:
- Every frame has exactly one mouth, which the puppet owns. Pinned and shot frames have their own
  mouths, and the others have available ones.
- Each frame of a sound that needs closed lips has them, or a conflict that names the sound. A
  conflict is only reported where the lips are open and shouldn't be, and its cause is true.
- A sound has at least one frame, however short it is. It has every frame whose middle it covers,
  and none that it doesn't touch.
- Its `bring` has every mouth of a frame that's still to be shot, and no others.

Of the rest:
- No allowed sequence is cheaper than the one that the search finds. That it's given the right
  sounds, and that its costs are the ones above, is only tested.
- No call changes or removes a stored shot frame, or gives a pinned frame another mouth. That only
  `unpin` removes a pin, and that a shot keeps its puppet and frame rate, is only tested.
- While a viewed shot needs planning, the planner picks a viewed shot. Keeping track of what's being
  viewed is only tested.

## What's checked or tested
Checked as it runs: every edit gives its shots new revisions, a chart is only sent for its shot's
current revision, and a shot is only planned if its puppet owns all of its fixed mouths.

Only tested: reading a shot from the store and writing its chart as JSON, the `bring` call's merged
list, `swaps` and `unmatched`, that shooting to a chart doesn't change its mouths, that confirmed
edits survive crashes, and that animators can work at the same time.
