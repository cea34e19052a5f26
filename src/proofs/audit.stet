part of audit

// Slots that are sorted by their starts are apart just if each ends by the time that the next
// starts.
proof fn apart_if_neighbors_are(sorted: [Slot]) {
  require every j in 0..sorted.size {
    every i in 0..j { sorted[i].span.start <= sorted[j].span.start }
  }

  claim are_apart(sorted) == take_turns(sorted)
  claim if take_turns(sorted) {
    every slot in sorted { slot.span.end <= sorted[sorted.size - 1].span.end }
  }

  if sorted.last() is some(last) {
    earlier = sorted[..sorted.size - 1]
    apart_if_neighbors_are(earlier)

    prove if earlier.last() is some(previous) and previous.span.end > last.span.start {
      running_at(sorted, last.span.start) >= 2
    }
  }
}

spec fn take_turns(slots: [Slot]) -> Bool {
  every i in 1..slots.size { slots[i - 1].span.end <= slots[i].span.start }
}
