# Reviews

## 2027-01-08, at 8532b2d
**No bug found.** All of this was tried on the built server, over TCP:
- 150,000 random edits against a separate model that uses exact fractions and tries every sequence
  of mouths. They mixed leads, steps, pins, shoots, lost mouths, ties, odd names, repeats and 1,350
  restarts. The same edits were refused, and all 90,000 charts and the lists to bring matched.
- Odd JSON, the edges of ids, names and `fps`, slow and split lines, and connections idle for 135 s.
- Six animators racing to shoot the same frames, through 25 kills and shutdowns. No confirmed frame
  was lost or changed.
- A failed write, a second server on one folder, a linked folder, and data files that were cut short,
  damaged, removed or replaced.
- 10,000 shots with 950,000 shot frames, and a 59 MB chart with 80,000 conflicts.

### For the owner to decide
Each of these was seen, and could hurt a user. Most are as README.md or NOTES.md says. The puppet is
TICKET.md's fox, times are in milliseconds, and shots have 8 frames.

1. **A lead shuts the mouth before a cut that comes in mid-speech.** At 10 fps with a lead of 2,
   AA 400–1000 is `wide` on frames 3 to 6 and `shut` on 7 and 8. By the ticket it stays `wide`.
   Likewise M 700–1000 gets only frame 6, so pinning frame 8 to `wide` gives no conflict. This is
   NOTES.md's open question. Settle it before the ends of such shots are photographed.
2. **A lead can drop closed lips with no warning.** At 24 fps with a lead of 2, M 0–80 and AA 80–300
   opens on `wide`, with no conflict, so "ma" reads as "ah". The ticket asks for that, but SPEC.md
   promises closed lips or a conflict. Should the chart name the sounds that were left out?
3. **A mistaken `shoot` is for good, and anyone can send one.** A second connection shot a frame with
   `teeth`. The shot could then never be removed, nor that mouth taken from the puppet.
4. **Describing a mouth anew clears a real conflict.** Shoot `wide` on an M, and then mark `wide` as
   `closed`. The conflict goes, though the photograph is the same.
5. **Leaving out `swap_ms` sets it back to 35.** A shot with 500 that was sent again just to add a
   lead went from no swaps to two. README.md warns of this only for the lead.
6. **Many waiting calls slow the planner.** After a `put_puppet`, 1,000 shots of 100 frames took 0.2 s
   with one client's `bring` waiting for them, and 11 s with 50 clients'. 10,000 shots took 5 s when
   asked for a thousand at a time, and 68 s when 30 clients each asked for a thousand. A viewed chart
   still came in 0.02 s.
7. **One busy shot can hold up the unviewed ones.** While the largest shot was viewed and edited
   every 20 ms, a tiny shot's chart waited until that stopped, 7.6 s later. A shot of 240 frames
   held up nothing.
8. **Meddling with the data folder can lose shot frames.** A journal that was cut in half after a
   kill opened with 12 of its 50 shot frames, and the log spoke only of 44 torn bytes. After a clean
   shutdown, the server refused to open it. When the folder was swapped for a copy while in use, one
   more `shoot` was confirmed, into the old folder, before edits were refused.
9. **A connection can be reset with no error reply.** That happened to a client that left a large
   chart unread for over a minute, and to a valid 4 MB `put_puppet` when the server had only 196 MB.
   It stayed up, and kept its data. Thirty such puppets took 1.4 GB.

### What's called proved
Three slips were planted in a scratch copy, and every claim was still proved. The committed code has
none of them, but README.md's list of what's proved ruled them out:
- Doubling `ticks_per_frame`, which puts sounds on the wrong frames. The claims share that constant.
- Setting `last_revision` to 0 in `remove_puppet`. A shot could then get a revision for the second
  time, and so be sent an old chart. All 120 of `stet test`'s tests passed with this one too.
- Having `Session.interest` never report a viewed shot. Its claim uses that same function.

## 2027-01-08, a second review, at 5087d25
**One bug found.**

### Bug: filling the memory with shots ends the server, and then it can't stay up
**Input.** Start the server on an empty folder, with the memory of a small container:

    STET_MEMORY=128M tmp/main --listen 127.0.0.1:7400 --data data

Put TICKET.md's fox, and then the shots `s0`, `s1` and so on, waiting for each reply. Each is ten
seconds of ordinary speech, and 4,166 of them are within the quotas. In Python, its dialogue is:

    {"fps": 24, "frames": 240, "sounds": [
        {"name": ["M", "F", "AA"][n % 3], "start_ms": 100 * n, "end_ms": 100 * n + 100,
         "closed": n % 3 == 0} for n in range(100)]}

**The right answer** is that the server stays up. README.md says that valid calls can fill the
memory, and it and NOTES.md say that a shot that then can't be planned gets `internal_error`.
src/refusals.stet has `not_saved` for an edit when memory is full. The other shots should still be
served, and a shot could be removed to make room.

**What it did.** No call was refused. After about 3,354 shots, the server dropped its connections and
exited with 101, in all seven runs:

    stopped: Panic at std/shared_state.stet:220 "the shared state can't grow, because the process is near its memory limit"

It came up again, accepted one or two more shots, and panicked again. **After that it panicked at
every start, in 0.4 s and with no client connected,** in all four runs that went that far. So nobody
can get a chart or record a frame until it's given more memory. With 256M, every confirmed shot was
there.

It also panicked at 64M and 96M, at 128M after 40 shots of 20,000 frames, and at 1G after 538 shots
of 480 frames with 20,000 sounds each. The 4,166 ordinary shots fitted in 160M, so it takes little
memory or very dense dialogue.

### What else was tried
These ran on the built server, over TCP, and showed no bug:
- Data folders from the builds at 0d359db, 65a9ba6 and c90f270, after a kill and after a shutdown.
  Revisions and fixed frames were kept. The last two builds' charts came back byte for byte, and the
  first's differed only as the tickets ask. Each old build refused the newer data, and left it whole.
- 148,000 pipelined calls from eight clients at once, with cancels, half-closes, and shots removed
  and made again. Each got one reply, edits kept their order, and no chart was older than a confirmed
  edit. All 8,388 distinct charts matched those of a quiet server that was given the same shots.
- Scrubbing among 30 of the largest shots, floods of calls from another client, repeated ids, a
  stranger's `cancel`, a chart that's ready in mid-line, and an HTTP request with a call as its body.
- 20 kills while the journal was being rewritten, and shutdowns amid 20,000 pipelined shoots. No
  confirmed frame was lost.
- A restart with no room to write, by a limit on file size. Charts were sent, and edits worked again
  within 8 s of there being room.
- Taking a mouth from a puppet with a million shot frames, which took 0.5 s at most.
- 40,000 connections that each made and viewed a shot and were then reset, which leaked no memory or
  files. With every connection in use, newcomers got `full`, and the idle animators kept their places.

### For the owner to decide
These were seen too, and carry on the first review's list.

10. **One animator can undo another's report of a lost mouth.** One marked `teeth` as unavailable.
    Another added a mouth to an older copy of the list, and sent that. `bring` then listed `teeth`
    with no warning. No call reads a puppet's mouths back, and `put_puppet` takes no revision, so the
    second animator's software can't tell that its copy is old.
11. **`bring` can't cover more than 1,000 shots,** though a film may have 10,000. With 1,001 it gets
    `full`, even when nothing else is waiting, so the client has to merge several lists.
