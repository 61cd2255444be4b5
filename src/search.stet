// Finds the cheapest sequence of mouths, where each swap and each ill-fitting frame has a cost.
// Mouths are positions in the puppet's list, and frames are counted from 0.
part proofs/search

import ./dialogue { max_frames }
import ./puppets { Fit, Mouth, Name }

// The cost of one frame with the wrong mouth. It's large so that a swap can cost a fraction of it.
pub const wrong_frame_cost = 3_000_000

pub type SwapCost = Int where 0 <= it <= 10_000 * wrong_frame_cost

table frame_cost(fit: Fit) -> Int {
  :exact => 0
  :near  => wrong_frame_cost / 3
  :wrong => wrong_frame_cost
}

// The mouths that a frame may have.
pub type Choice = only(Size) | any_closed | any_available

// A frame that `continues_pose` has to keep the mouth of the one before it.
pub data Slot { sound: Name, choice: Choice, continues_pose: Bool = false }

pub data Search { mouths: [Mouth], slots: List<Slot>, swap_cost: SwapCost }
  where slots.size <= max_frames

pub fn Search.allows(self, frame: Size, mouth: Size) -> Bool {
  if frame >= @slots.size or mouth >= @mouths.size { return false }
  match @slots[frame].choice {
    :only(fixed) => mouth == fixed
    :any_closed => @mouths[mouth].available and @mouths[mouth].closed
    :any_available => @mouths[mouth].available
  }
}

pub spec fn Search.is_solvable(self) -> Bool {
  every frame in 0..@slots.size {
    any mouth in 0..@mouths.size { @allows(frame, mouth) }
  }
}

pub spec fn Search.has_one_choice_per_pose(self) -> Bool {
  every frame, slot in @slots {
    if slot.continues_pose { frame > 0 and slot.choice == @slots[frame - 1].choice }
  }
}

pub spec fn Search.is_solution(self, sequence: [Size]) -> Bool {
  sequence.size == @slots.size
    and (every frame in 0..@slots.size { @allows(frame, sequence[frame]) })
    and every frame in 1..@slots.size {
      if @slots[frame].continues_pose { sequence[frame] == sequence[frame - 1] }
    }
}

pub spec fn Search.misfit(self, frame: Int, mouth: Size) -> Int {
  slot = @slots.get(frame) else return 0
  chosen = @mouths.get(mouth) else return 0
  frame_cost(chosen.fit(slot.sound))
}

// The cost of a sequence's first `end` frames. Putting in the first mouth counts as a swap.
pub spec fn Search.cost_to(self, sequence: [Size], end: Int) -> Int {
  mouth = sequence.get(end - 1) else return 0
  swap = if sequence.get(end - 2) == some(mouth) { 0 } else { @swap_cost }
  @cost_to(sequence, end - 1) + swap + @misfit(end - 1, mouth)
}

// The end of a sequence, which holds `mouth` from the frame `start` on. Before that it goes the
// cheapest way. `total` is the cost of the whole sequence.
data Hold { mouth: Size, start: Size, total: Int }

// This is Viterbi's algorithm. Every swap costs the same, so a mouth is either held over from the
// last frame or swapped in after that frame's best sequence, and the work is frames × mouths.
//
// A tie goes to the earlier swap, since a mouth that's early reads better than one that's late, and
// then to the mouth that's listed first. That order mustn't depend on which frames are fixed, or
// shooting to a chart could change the rest of it.
pub fn Search.cheapest(self) -> List<Size> {
  proved require @is_solvable(), @has_one_choice_per_pose()
  claim @is_solution(result)
  claim every other: List<Size> {
    if @is_solution(other) {
      @cost_to(result, @slots.size) <= @cost_to(other, @slots.size)
    }
  }

  fits = fit_table(@mouths, @slots)
  var holds = List<Hold?>.filled(@mouths.size, none)  // the best that ends with each mouth
  var bests = List<Hold>()                            // the best that ends at each frame
  for frame, slot in @slots {
    invariant bests.size == frame and holds.size == @mouths.size and @are_sound(bests)
    invariant @hold_up_to(bests, holds, frame)
    invariant every other: List<Size> {
      if @is_solution(other) and frame > 0 {
        holds[other[frame - 1]] is some(hold)
          and bests[frame - 1].total <= hold.total <= @cost_to(other, frame)
      }
    }

    row = fits.get(slot.sound) else panic("the table has every slot's sound")
    if slot.continues_pose {
      // A mouth that's held over is still allowed.
      prove every mouth in 0..@mouths.size {
        if holds[mouth] is not none { @allows(frame - 1, mouth) and @allows(frame, mouth) }
      }

      hold_over(edit holds, row)
      prove @hold_up_to(bests, holds, frame + 1)
    } else {
      @add_frame(edit holds, frame, row, (bests.last()?.total else 0) + @swap_cost)
      prove @hold_up_to(bests, holds, frame + 1)
    }

    bests.push(best_of(holds) else panic("every slot allows a mouth"))
  }

  sequence = @trace_back(bests)
  proof tracing_costs(self, bests, sequence, bests.size)
  sequence
}

fn Search.add_frame(self, edit holds: [Hold?], frame: Size, fits: [Fit], swapped_total: Int) {
  require fits.size == holds.size
  claim every mouth in 0..holds.size {
    if @allows(frame, mouth) {
      holds[mouth] == some(
        extended(
          (old holds)[mouth],
          Hold { mouth, start: frame, total: swapped_total },
          fits[mouth],
        )
      )
    } else {
      holds[mouth] is none
    }
  }

  for mouth, edit hold in holds {
    hold = if @allows(frame, mouth) {
      extended(hold, Hold { mouth, start: frame, total: swapped_total }, fits[mouth])
    } else {
      none
    }
  }
}

// Adds a frame to whichever is cheaper: holding the mouth over, or swapping it in.
fn extended(held: Hold?, swapped: Hold, fit: Fit) -> Hold {
  hold = if held is some(kept) and kept.total <= swapped.total { kept } else { swapped }
  hold.with_frame(fit)
}

// Adds a frame on which no mouth can be swapped in.
fn hold_over(edit holds: [Hold?], fits: [Fit]) {
  require fits.size == holds.size
  claim every mouth in 0..holds.size {
    match (old holds)[mouth] {
      some(held) => holds[mouth] == some(held.with_frame(fits[mouth]))
      none => holds[mouth] is none
    }
  }

  for mouth, edit hold in holds {
    if hold is some(held) { hold = held.with_frame(fits[mouth]) }
  }
}

fn Hold.with_frame(self, fit: Fit) -> Hold { Hold { ..self, total: @total + frame_cost(fit) } }

fn best_of(holds: [Hold?]) -> Hold? {
  claim if result is some(best) {
    holds.has(best) and every candidate in holds {
      if candidate is some(hold) { best.total <= hold.total }
    }
  }

  var best: Hold? = none
  for at, candidate in holds {
    invariant every seen in holds[..at] {
      if seen is some(hold) { best is some(leader) and leader.total <= hold.total }
    }

    hold = candidate else continue
    if best is some(leader) and not hold.beats(leader) { continue }
    best = hold
  }

  best
}

fn Hold.beats(self, other: Hold) -> Bool {
  @total < other.total or (@total == other.total and @start < other.start)
}

fn Search.trace_back(self, bests: [Hold]) -> List<Size> {
  proved require bests.size == @slots.size
  proved require @are_sound(bests)
  claim @is_solution(result)
  claim every frame in 0..bests.size { result[frame] == traced(bests, bests.size, frame) }

  var sequence = List<Size>.filled(bests.size, 0), end = bests.size
  while end > 0 {
    invariant every frame in end..bests.size {
      if @slots[frame].continues_pose { frame > end and sequence[frame] == sequence[frame - 1] }
    }

    invariant every frame in end..bests.size { @allows(frame, sequence[frame]) }
    invariant every frame in end..bests.size { sequence[frame] == traced(bests, bests.size, frame) }
    invariant every frame in 0..end {
      traced(bests, bests.size, frame) == traced(bests, end, frame)
    }

    hold = bests[end - 1]
    for frame in hold.start..end { sequence[frame] = hold.mouth }
    end = hold.start
  }

  sequence
}

// Returns every mouth's fit for each of the slots' sounds. Asking each mouth about each sound would
// take minutes for the largest puppet and shot.
fn fit_table(mouths: [Mouth], slots: [Slot]) -> Map<Name, List<Fit>> {
  claim every sound, row in result {
    row.size == mouths.size and every at in 0..mouths.size { row[at] == mouths[at].fit(sound) }
  }

  var fits = Map<Name, List<Fit>>()
  for slot in slots {
    if not fits.has(slot.sound) { fits[slot.sound] = List.filled(mouths.size, Fit.wrong) }
  }

  for at, mouth in mouths {
    invariant every sound, row in fits {
      row.size == mouths.size and every other in 0..mouths.size {
        row[other] == if other < at { mouths[other].fit(sound) } else { Fit.wrong }
      }
    }

    mark(edit fits, at, mouth.near, :near)
    mark(edit fits, at, mouth.sounds, :exact)
  }

  fits
}

fn mark(edit fits: Map<Name, List<Fit>>, mouth: Size, sounds: [Name], fit: Fit) {
  claim every sound, row in fits {
    (old fits).get(sound) is some(was)
      and row == if sounds.has(sound) { was.with_item_at(mouth, fit) } else { was }
  }

  for done, name in sounds {
    invariant every sound, row in fits {
      (old fits).get(sound) is some(was)
        and row == if sounds[..done].has(sound) { was.with_item_at(mouth, fit) } else { was }
    }

    if edit fits.get(name) is some(row) { row[mouth] = fit }
  }
}
