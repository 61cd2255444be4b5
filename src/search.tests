type Tenths = Int where 0 <= it <= 50

// Returns the mouths' names, given a sound for each frame and a swap's cost in wrong frames.
fn spoken(sounds: Str, swap: Tenths) -> Text {
  mouths = [
    Mouth { name: "a", sounds: ["A"], near: ["E"] },
    Mouth { name: "e", sounds: ["E"] },
    Mouth { name: "o", sounds: ["O"] },
  ]
  slots = sounds.words().map(sound => Slot { sound, choice: :any_available })
  search = Search { mouths, slots, swap_cost: swap * wrong_frame_cost / 10 }
  search.cheapest().map(at => mouths[at].name).join(" ")
}

test spoken {
  "A A O O", 12         => "a a o o"
  "A A O A A", 12       => "a a a a a"
  "A A O A A", 4        => "a a o a a"
  "A A E E O O", 12     => "a a a a o o"
  "A A E E E E O O", 12 => "a a e e e e o o"
  "A A ? ? O O", 12     => "a a o o o o"
  "O O A", 10           => "o o o"
  "? ?", 12             => "a a"
}

test "a tie goes to the earlier swap before it goes to the mouth that's listed first" {
  mouths = [
    Mouth { name: "a", sounds: ["A", "E"] },
    Mouth { name: "o", sounds: ["O"] },
    Mouth { name: "u", sounds: ["E", "O"] },
  ]
  slots = "A E O".words().map(sound => Slot { sound, choice: :any_available })
  expect Search { mouths, slots, swap_cost: 1 }.cheapest() == [0, 2, 2]
}

// The rest of this file compares the search with trying every sequence.

type Phone = a | b | c
type Trio = Size where it < 3
data SmallMouth { sounds: List<Phone>, near: List<Phone>, closed: Bool, available: Bool }
data SmallSlot { sound: Phone, fixed: Trio?, closed: Bool }
type SmallSlots = List<SmallSlot> where it.size <= 6

// Returns a choice that allows at least one of the mouths.
fn SmallSlot.choice(self, mouths: [Mouth]) -> Choice {
  if @fixed is some(mouth) { return :only(mouth) }
  if @closed and mouths.any(mouth => mouth.available and mouth.closed) { return :any_closed }
  if mouths.any(mouth => mouth.available) { :any_available } else { :only(0) }
}

fn plain_cost(mouths: [Mouth], slots: [Slot], swap_cost: Int, sequence: [Size]) -> Int? {
  var total = 0
  for at, slot in slots {
    mouth = mouths[sequence[at]]
    if slot.choice is :only(fixed) {
      if sequence[at] != fixed { return none }
    } else if not mouth.available or (slot.choice is :any_closed and not mouth.closed) {
      return none
    }

    if not mouth.sounds.has(slot.sound) {
      total += if mouth.near.has(slot.sound) { 1_000_000 } else { 3_000_000 }
    }

    if at > 0 and sequence[at] != sequence[at - 1] { total += swap_cost }
  }

  total
}

test "no sequence is cheaper" (
  small_mouths: [SmallMouth; 3],
  small_slots: SmallSlots,
  swap: Tenths,
) {
  mouths = small_mouths.map(mouth => Mouth {
    name: "m",
    sounds: mouth.sounds.first_items(1).map(phone => Name(phone.name)),
    near: mouth.near.first_items(2).map(phone => Name(phone.name)),
    closed: mouth.closed,
    available: mouth.available,
  })

  slots = small_slots.map(slot => Slot { sound: slot.sound.name, choice: slot.choice(mouths) })
  swap_cost = swap * 100_000
  costs = List.filled_by(3.pow(slots.size), number => {
    sequence = List<Size>.filled_by(slots.size, at => number / 3.pow(at) % 3)
    plain_cost(mouths, slots, swap_cost, sequence)
  })

  found = plain_cost(mouths, slots, swap_cost, Search { mouths, slots, swap_cost }.cheapest())
  expect found is not none and found == costs.filter_map(cost => cost).min()
}
