type Tenths = Int where 0 <= it <= 50

// Returns the mouths' names, given a sound for each frame and a swap's cost in wrong frames.
fn spoken(sounds: Str, swap: Tenths) -> Text {
  mouths = [
    Mouth { name: "a", sounds: ["A"], near: ["E"] },
    Mouth { name: "e", sounds: ["E"] },
    Mouth { name: "o", sounds: ["O"] },
  ]
  slots = sounds.words().map(sound => Slot { sound, choice: :any_available })
  search = Search { mouths, slots, swap_cost: swap * wrong_frame_cost / 10 }
  search.cheapest().map(at => mouths[at].name).join(" ")
}

test spoken {
  "A A O O", 12         => "a a o o"
  "A A O A A", 12       => "a a a a a"
  "A A O A A", 4        => "a a o a a"
  "A A E E O O", 12     => "a a a a o o"
  "A A E E E E O O", 12 => "a a e e e e o o"
  "A A ? ? O O", 12     => "a a o o o o"
  "O O A", 10           => "o o o"
  "? ?", 12             => "a a"
}

test "a tie goes to the earlier swap before it goes to the mouth that's listed first" {
  mouths = [
    Mouth { name: "a", sounds: ["A", "E"] },
    Mouth { name: "o", sounds: ["O"] },
    Mouth { name: "u", sounds: ["E", "O"] },
  ]
  slots = "A E O".words().map(sound => Slot { sound, choice: :any_available })
  expect Search { mouths, slots, swap_cost: 1 }.cheapest() == [0, 2, 2]
}

test "a mouth is held through a pose, and pays for each frame that it doesn't fit" {
  mouths = [Mouth { name: "a", sounds: ["A"] }, Mouth { name: "o", sounds: ["O"] }]
  sounds = "A A O O A A".words().list()
  slots = List.filled_by(6, at => {
    Slot { sound: sounds[at], choice: :any_available, continues_pose: at % 2 == 1 }
  })

  expect Search { mouths, slots, swap_cost: wrong_frame_cost - 1 }.cheapest() == [0, 0, 1, 1, 0, 0]
  expect Search { mouths, slots, swap_cost: wrong_frame_cost + 1 }.cheapest() == [0, 0, 0, 0, 0, 0]
}

// The rest of this file compares the search with trying every sequence.

type Phone = a | b | c
type Trio = Size where it < 3
data SmallMouth { sounds: List<Phone>, near: List<Phone>, closed: Bool, available: Bool }
data SmallSlot { sound: Phone, fixed: Trio?, closed: Bool, continues_pose: Bool }
type SmallSlots = List<SmallSlot> where it.size <= 6

fn SmallMouth.in_full(self) -> Mouth {
  Mouth {
    name: "m",
    sounds: @sounds.first_items(1).map(phone => Name(phone.name)),
    near: @near.first_items(2).map(phone => Name(phone.name)),
    closed: @closed,
    available: @available,
  }
}

// Returns a choice that allows at least one of the mouths.
fn SmallSlot.choice(self, mouths: [Mouth]) -> Choice {
  if @fixed is some(mouth) { return :only(mouth) }
  if @closed and mouths.any(mouth => mouth.available and mouth.closed) { return :any_closed }
  if mouths.any(mouth => mouth.available) { :any_available } else { :only(0) }
}

// All the frames of a pose get the choice of its first.
fn slots_of(small_slots: SmallSlots, mouths: [Mouth], has_poses: Bool) -> List<Slot> {
  var slots = List<Slot>()
  for slot in small_slots {
    if has_poses and slot.continues_pose and slots.last()?.choice is some(choice) {
      slots.push(Slot { sound: slot.sound.name, choice, continues_pose: true })
    } else {
      slots.push(Slot { sound: slot.sound.name, choice: slot.choice(mouths) })
    }
  }

  slots
}

fn all_sequences(frames: Size) -> List<List<Size>> {
  List.filled_by(
    3.pow(frames),
    number => List<Size>.filled_by(frames, at => number / 3.pow(at) % 3),
  )
}

fn plain_cost(mouths: [Mouth], slots: [Slot], swap_cost: Int, sequence: [Size]) -> Int? {
  var total = 0
  for at, slot in slots {
    mouth = mouths[sequence[at]]
    if slot.choice is :only(fixed) {
      if sequence[at] != fixed { return none }
    } else if not mouth.available or (slot.choice is :any_closed and not mouth.closed) {
      return none
    }

    if not mouth.sounds.has(slot.sound) {
      total += if mouth.near.has(slot.sound) { 1_000_000 } else { 3_000_000 }
    }

    if at > 0 and sequence[at] != sequence[at - 1] {
      if slot.continues_pose { return none }
      total += swap_cost
    }
  }

  total
}

test "no sequence is cheaper" (
  small_mouths: [SmallMouth; 3],
  small_slots: SmallSlots,
  swap: Tenths,
) {
  mouths = small_mouths.map(mouth => mouth.in_full())
  slots = slots_of(small_slots, mouths, has_poses: each(false, true))
  swap_cost = swap * 100_000
  costs = all_sequences(slots.size).map(sequence => plain_cost(mouths, slots, swap_cost, sequence))

  found = plain_cost(mouths, slots, swap_cost, Search { mouths, slots, swap_cost }.cheapest())
  expect found is not none and found == costs.filter_map(cost => cost).min()
}

// Each mouth that's put in, after the frame where that happens, from the last to the first.
fn swaps_from_end(sequence: [Size]) -> List<(Size, Size)> {
  var swaps = List<(Size, Size)>()
  for at, mouth in reverse sequence {
    if at == 0 or mouth != sequence[at - 1] { swaps.push((at, mouth)) }
  }

  swaps
}

// A swap that costs whole thirds of a frame makes for many ties.
type Thirds = Int where 1 <= it <= 4

test "of the cheapest sequences, it takes the earliest swaps and then the first mouths" (
  small_mouths: [SmallMouth; 3],
  small_slots: SmallSlots,
  swap: Thirds,
) {
  mouths = small_mouths.map(mouth => mouth.in_full())
  slots = slots_of(small_slots, mouths, has_poses: each(false, true))
  swap_cost = swap * 1_000_000
  ranks = all_sequences(slots.size).filter_map(sequence => {
    plain_cost(mouths, slots, swap_cost, sequence).map(cost => (cost, swaps_from_end(sequence)))
  })

  (_, best) = ranks.min() else panic("every slot allows a mouth")
  expect swaps_from_end(Search { mouths, slots, swap_cost }.cheapest()) == best
}
