import ./span { Span, Spans }
import ./units { Second, Speed, TransferSize }

part proofs/slot

// Permission to send `bytes` during `span`, no faster than `speed`. It lasts just as long as that
// takes.
pub data Slot { span: Span, bytes: TransferSize, speed: Speed }
  where span.seconds() == bytes.ceil_div(speed)

pub fn Slot.new(start: Second, bytes: TransferSize, speed: Speed) -> Slot {
  Slot { span: Span { start, end: start + bytes.ceil_div(speed) }, bytes, speed }
}

// The slot starts in the next minute on the clock, or before that.
pub spec fn Slot.is_fixed(self, now: Int) -> Bool {
  @span.start.floor_div(60) <= now.floor_div(60) + 1
}

// Returns the part of this slot that comes before `time`.
pub fn Slot.until(self, time: Second) -> Slot? {
  claim (result is none) == (time <= @span.start)
  claim if result is some(part) {
    part.span.start == @span.start
      and part.span.end == min(time, @span.end)
      and part.speed == @speed
      and part.bytes == min(@bytes, @speed * (time - @span.start))
  }

  if time <= @span.start { return none }
  if time >= @span.end { return self }
  Slot {
    span: Span { start: @span.start, end: time },
    bytes: @speed * (time - @span.start),
    speed: @speed,
  }
}

// This slot is the whole of the other, or its first part.
pub spec fn Slot.begins(self, whole: Slot) -> Bool {
  @span.start == whole.span.start and @span.end <= whole.span.end and @speed == whole.speed
}

// The parts need no time and no speed that the slots didn't have.
pub spec fn takes_no_more(parts: [Slot], slots: [Slot]) -> Bool {
  parts.all(part => slots.any(slot => part.begins(slot)))
    and every time: Int { running_at(parts, time) <= running_at(slots, time) }
}

// Returns the slots, or the parts of them, that carry their first `bytes`.
pub fn shortened_to(slots: [Slot], bytes: Size) -> List<Slot> {
  claim result.sum(slot => slot.bytes) == min(bytes, slots.sum(slot => slot.bytes))
  claim takes_no_more(result, slots)

  var kept = List<Slot>(), needed = bytes
  for done, slot in slots {
    invariant needed == max(bytes - slots[..done].sum(each => each.bytes), 0)
    invariant kept.sum(each => each.bytes) + needed == bytes
    invariant every piece in kept { slots.any(each => piece.begins(each)) }
    invariant every time: Int { running_at(kept, time) <= running_at(slots[..done], time) }

    part = min(needed, slot.bytes)
    if part > 0 { kept.push(Slot(slot.span.start, part, slot.speed)) }
    needed -= part
  }

  kept
}

// Returns the most that this slot can send during `span`.
pub fn Slot.most_bytes_in(self, span: Span) -> Size { min(@bytes, @speed * @span.overlap(span)) }

// Every second outside free hours is counted at full speed, up to the slot's size.
pub spec fn Slot.cost(self, metered: Spans) -> Int {
  claim result >= 0

  min(@bytes, @speed * metered.seconds_in(@span))
}

// Returns the most that this slot can send during the metered seconds.
pub fn Slot.metered_bytes(self, metered: Spans) -> Size {
  claim result == @cost(metered)

  min(@bytes, @speed * metered.overlap(@span))
}

pub fn total_metered_bytes(slots: [Slot], metered: Spans) -> Size {
  claim result == slots.sum(slot => slot.cost(metered))

  slots.sum(slot => slot.metered_bytes(metered))
}

pub spec fn running_at(slots: [Slot], time: Int) -> Int { slots.count(slot => slot.span.has(time)) }
