# Notes

## Open questions
- **Can a frame be shot again?** The spec says that shot frames never change, so nothing undoes a
  `shoot`, not even a mistaken one, and a shot with such frames can't be removed. A retake is a new
  shot with a name of its own.
- **Can a pin be taken out?** The spec says that pinned frames never change, but a pin can also be
  the cause of a conflict. So `unpin` releases one, and nothing else does.
- **Who may call?** The spec has no accounts, so whoever can reach the port can edit every shot.

## Rules that must always hold
1. Every frame of my chart has exactly one mouth, and my puppet owns it.
2. A frame that I've shot never changes, even after a power cut. One that I've pinned doesn't change
   until I unpin it.
3. A sound that needs closed lips gets them on each of its frames, however short it is, or the chart
   tells me what's in the way. It never reports a conflict that isn't there.
4. If I bring the listed mouths to the set, I have every one that I need, and no spare ones.
5. The chart follows the sounds with few swaps, and shooting to the chart doesn't change it.
6. I'm never sent a chart from before an edit that the server has confirmed to me.
7. The shot that I'm viewing is planned before background shots, and waiting for one chart doesn't
   hold up my other calls.
