part of slot

pub proof fn cutting_adds_no_bytes(slots: [Slot], time: Second) {
  claim slots.filter_map(slot => slot.until(time)).sum(slot => slot.bytes)
    <= slots.sum(slot => slot.bytes)

  if slots.size > 0 { cutting_adds_no_bytes(slots[..slots.size - 1], time) }
}
