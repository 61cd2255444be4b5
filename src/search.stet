// Finds the cheapest sequence of mouths, where each swap and each ill-fitting frame has a cost.
// Mouths are positions in the puppet's list, and frames are counted from 0.
import ./dialogue { max_frames }
import ./puppets { Fit, Mouth, Name }

// The cost of one frame with the wrong mouth. It's large so that a swap can cost a fraction of it.
pub const wrong_frame_cost = 3_000_000

pub type SwapCost = Int where 0 <= it <= 10_000 * wrong_frame_cost

table frame_cost(fit: Fit) -> Int {
  :exact => 0
  :near  => wrong_frame_cost / 3
  :wrong => wrong_frame_cost
}

// The mouths that a frame may have.
pub type Choice = only(Size) | any_closed | any_available

pub data Slot { sound: Name, choice: Choice }

pub data Search { mouths: [Mouth], slots: List<Slot>, swap_cost: SwapCost }
  where slots.size <= max_frames

pub fn Search.allows(self, frame: Size, mouth: Size) -> Bool {
  if frame >= @slots.size or mouth >= @mouths.size { return false }
  match @slots[frame].choice {
    :only(fixed) => mouth == fixed
    :any_closed => @mouths[mouth].available and @mouths[mouth].closed
    :any_available => @mouths[mouth].available
  }
}

pub spec fn Search.is_solvable(self) -> Bool {
  every frame in 0..@slots.size {
    any mouth in 0..@mouths.size { @allows(frame, mouth) }
  }
}

pub spec fn Search.is_solution(self, sequence: [Size]) -> Bool {
  sequence.size == @slots.size and every frame in 0..@slots.size { @allows(frame, sequence[frame]) }
}

// The end of a sequence, which holds `mouth` from the frame `start` on. Before that it goes the
// cheapest way. `total` is the cost of the whole sequence.
data Hold { mouth: Size, start: Size, total: Int }

spec fn Search.can_hold(self, hold: Hold, end: Int) -> Bool {
  hold.start < end <= @slots.size and every frame in hold.start..end { @allows(frame, hold.mouth) }
}

// This is Viterbi's algorithm. Every swap costs the same, so a mouth is either held over from the
// last frame or swapped in after that frame's best sequence, and the work is frames × mouths.
//
// A tie goes to the earlier swap, since a mouth that's early reads better than one that's late, and
// then to the mouth that's listed first. That order mustn't depend on which frames are fixed, or
// shooting to a chart could change the rest of it.
pub fn Search.cheapest(self) -> List<Size> {
  proved require @is_solvable()
  claim @is_solution(result)

  fits = fit_table(@mouths, @slots)
  var holds = List<Hold?>.filled(@mouths.size, none)  // the best that ends with each mouth
  var bests = List<Hold>()                            // the best that ends at each frame
  for frame, slot in @slots {
    invariant bests.size == frame and holds.size == @mouths.size
    invariant every last in 0..frame { @can_hold(bests[last], last + 1) }
    invariant every mouth in 0..@mouths.size {
      if holds[mouth] is some(hold) { hold.mouth == mouth and @can_hold(hold, frame) }
    }

    row = fits.get(slot.sound) else panic("the table has every slot's sound")
    swapped_total = (bests.last()?.total else 0) + @swap_cost
    for mouth, edit hold in holds {
      hold = if @allows(frame, mouth) {
        extended(hold, Hold { mouth, start: frame, total: swapped_total }, row[mouth])
      } else {
        none
      }
    }

    bests.push(best_of(holds) else panic("every slot allows a mouth"))
  }

  @trace_back(bests)
}

// Adds a frame to whichever is cheaper: holding the mouth over, or swapping it in.
fn extended(held: Hold?, swapped: Hold, fit: Fit) -> Hold {
  hold = if held is some(kept) and kept.total <= swapped.total { kept } else { swapped }
  Hold { ..hold, total: hold.total + frame_cost(fit) }
}

fn best_of(holds: [Hold?]) -> Hold? {
  var best: Hold? = none
  for candidate in holds {
    hold = candidate else continue
    if best is some(leader) and leader.total <= hold.total { continue }
    best = hold
  }

  best
}

fn Search.trace_back(self, bests: [Hold]) -> List<Size> {
  proved require bests.size == @slots.size
  proved require every last in 0..bests.size { @can_hold(bests[last], last + 1) }
  claim @is_solution(result)

  var sequence = List<Size>.filled(bests.size, 0), end = bests.size
  while end > 0 {
    invariant end <= bests.size and sequence.size == bests.size
    invariant every frame in end..bests.size { @allows(frame, sequence[frame]) }

    hold = bests[end - 1]
    for frame in hold.start..end { sequence[frame] = hold.mouth }
    end = hold.start
  }

  sequence
}

// Returns every mouth's fit for each of the slots' sounds. Asking each mouth about each sound would
// take minutes for the largest puppet and shot.
fn fit_table(mouths: [Mouth], slots: [Slot]) -> Map<Name, List<Fit>> {
  var fits = Map<Name, List<Fit>>()
  for slot in slots {
    if not fits.has(slot.sound) { fits[slot.sound] = List.filled(mouths.size, Fit.wrong) }
  }

  for at, mouth in mouths {
    for sound in mouth.near {
      if edit fits.get(sound) is some(row) { row[at] = :near }
    }

    for sound in mouth.sounds {
      if edit fits.get(sound) is some(row) { row[at] = :exact }
    }
  }

  fits
}
