// Why the search's answer is the cheapest. No sequence costs less than the best Hold's total, and
// the sequence that's traced back from that Hold costs no more than it.
part of search

// The cost of the ill-fitting frames, if one mouth is held from `start` up to `end`.
spec fn Search.held_cost(self, mouth: Size, start: Int, end: Int) -> Int {
  decreases max(end - start, 0)

  if end <= start { return 0 }
  @held_cost(mouth, start, end - 1) + @misfit(end - 1, mouth)
}

spec fn total_before(bests: [Hold], frame: Int) -> Int { bests.get(frame - 1)?.total else 0 }

// Whether the hold starts with a pose, is allowed up to `end`, and has the right total.
spec fn Search.is_sound(self, bests: [Hold], hold: Hold, end: Int) -> Bool {
  hold.start < end <= @slots.size
    and not @slots[hold.start].continues_pose
    and (every frame in hold.start..end { @allows(frame, hold.mouth) })
    and hold.total
      == total_before(bests, hold.start) + @swap_cost + @held_cost(hold.mouth, hold.start, end)
}

spec fn Search.are_sound(self, bests: [Hold]) -> Bool {
  every last in 0..bests.size { @is_sound(bests, bests[last], last + 1) }
}

// Whether each mouth's hold is of that mouth, and is sound up to `end`.
spec fn Search.hold_up_to(self, bests: [Hold], holds: [Hold?], end: Int) -> Bool {
  every mouth in 0..holds.size {
    if holds[mouth] is some(hold) { hold.mouth == mouth and @is_sound(bests, hold, end) }
  }
}

// The mouth on `frame`, in the best sequence that stops at `end`.
spec fn traced(bests: [Hold], end: Int, frame: Int) -> Size {
  decreases max(end, 0)

  hold = bests.get(end - 1) else return 0
  if frame >= hold.start or hold.start >= end {
    hold.mouth
  } else {
    traced(bests, hold.start, frame)
  }
}

proof fn holding_costs(search: Search, sequence: [Size], mouth: Size, start: Int, end: Int) {
  require 0 <= start < end <= sequence.size
  require every frame in start..end { sequence[frame] == mouth }
  claim search.cost_to(sequence, end)
    <= search.cost_to(sequence, start) + search.swap_cost + search.held_cost(mouth, start, end)

  if end > start + 1 { holding_costs(search, sequence, mouth, start, end - 1) }
}

proof fn tracing_costs(search: Search, bests: [Hold], sequence: [Size], end: Int) {
  require search.are_sound(bests), 0 <= end <= bests.size, sequence.size == bests.size
  require every frame in 0..end { sequence[frame] == traced(bests, end, frame) }
  claim search.cost_to(sequence, end) <= total_before(bests, end)
  decreases end

  if end > 0 {
    hold = bests[end - 1]
    tracing_costs(search, bests, sequence, hold.start)
    holding_costs(search, sequence, hold.mouth, hold.start, end)
  }
}
