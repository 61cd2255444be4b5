# Reviews

## 2027-01-08, at 8532b2d
**No bug found.** All of this was tried on the built server, over TCP:
- 150,000 random edits against a separate model that uses exact fractions and tries every sequence
  of mouths. They mixed leads, steps, pins, shoots, lost mouths, ties, odd names, repeats and 1,350
  restarts. The same edits were refused, and all 90,000 charts and the lists to bring matched.
- Odd JSON, the edges of ids, names and `fps`, slow and split lines, and connections idle for 135 s.
- Six animators racing to shoot the same frames, through 25 kills and shutdowns. No confirmed frame
  was lost or changed.
- A failed write, a second server on one folder, a linked folder, and data files that were cut short,
  damaged, removed or replaced.
- 10,000 shots with 950,000 shot frames, and a 59 MB chart with 80,000 conflicts.

### For the owner to decide
Each of these was seen, and could hurt a user. Most are as README.md or NOTES.md says. The puppet is
TICKET.md's fox, times are in milliseconds, and shots have 8 frames.

1. **A lead shuts the mouth before a cut that comes in mid-speech.** At 10 fps with a lead of 2,
   AA 400–1000 is `wide` on frames 3 to 6 and `shut` on 7 and 8. By the ticket it stays `wide`.
   Likewise M 700–1000 gets only frame 6, so pinning frame 8 to `wide` gives no conflict. This is
   NOTES.md's open question. Settle it before the ends of such shots are photographed.
2. **A lead can drop closed lips with no warning.** At 24 fps with a lead of 2, M 0–80 and AA 80–300
   opens on `wide`, with no conflict, so "ma" reads as "ah". The ticket asks for that, but SPEC.md
   promises closed lips or a conflict. Should the chart name the sounds that were left out?
3. **A mistaken `shoot` is for good, and anyone can send one.** A second connection shot a frame with
   `teeth`. The shot could then never be removed, nor that mouth taken from the puppet.
4. **Describing a mouth anew clears a real conflict.** Shoot `wide` on an M, and then mark `wide` as
   `closed`. The conflict goes, though the photograph is the same.
5. **Leaving out `swap_ms` sets it back to 35.** A shot with 500 that was sent again just to add a
   lead went from no swaps to two. README.md warns of this only for the lead.
6. **Many waiting calls slow the planner.** After a `put_puppet`, 1,000 shots of 100 frames took 0.2 s
   with one client's `bring` waiting for them, and 11 s with 50 clients'. 10,000 shots took 5 s when
   asked for a thousand at a time, and 68 s when 30 clients each asked for a thousand. A viewed chart
   still came in 0.02 s.
7. **One busy shot can hold up the unviewed ones.** While the largest shot was viewed and edited
   every 20 ms, a tiny shot's chart waited until that stopped, 7.6 s later. A shot of 240 frames
   held up nothing.
8. **Meddling with the data folder can lose shot frames.** A journal that was cut in half after a
   kill opened with 12 of its 50 shot frames, and the log spoke only of 44 torn bytes. After a clean
   shutdown, the server refused to open it. When the folder was swapped for a copy while in use, one
   more `shoot` was confirmed, into the old folder, before edits were refused.
9. **A connection can be reset with no error reply.** That happened to a client that left a large
   chart unread for over a minute, and to a valid 4 MB `put_puppet` when the server had only 196 MB.
   It stayed up, and kept its data. Thirty such puppets took 1.4 GB.

### What's called proved
Three slips were planted in a scratch copy, and every claim was still proved. The committed code has
none of them, but README.md's list of what's proved ruled them out:
- Doubling `ticks_per_frame`, which puts sounds on the wrong frames. The claims share that constant.
- Setting `last_revision` to 0 in `remove_puppet`. A shot could then get a revision for the second
  time, and so be sent an old chart. All 120 of `stet test`'s tests passed with this one too.
- Having `Session.interest` never report a viewed shot. Its claim uses that same function.
