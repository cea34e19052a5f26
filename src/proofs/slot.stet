part of slot

pub proof fn cutting_adds_nothing(slots: [Slot], time: Second) {
  claim slots.filter_map(slot => slot.until(time)).sum(slot => slot.bytes)
    <= slots.sum(slot => slot.bytes)
  claim every second: Int {
    running_at(slots.filter_map(slot => slot.until(time)), second) <= running_at(slots, second)
  }

  if slots.size > 0 { cutting_adds_nothing(slots[..slots.size - 1], time) }
}
