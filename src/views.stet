// How replies show transfers and their slots.
import json { Json }
import time { Timestamp }
import ./calendar { Calendar }
import ./slot { Slot }
import ./transfer { Standing, Status, Transfer }
import ./units { Second, timestamp }

pub data SlotView {
  from: Timestamp,
  to: Timestamp,
  bytes: Int,
  bytes_per_second: Int,
  metered_bytes: Int,
}

pub fn slot_view(slot: Slot, calendar: Calendar) -> SlotView {
  SlotView {
    from: timestamp(slot.span.start),
    to: timestamp(slot.span.end),
    bytes: slot.bytes,
    bytes_per_second: slot.speed,
    metered_bytes: slot.metered_bytes(calendar.metered(calendar.dates_of(slot.span))),
  }
}

pub type Reason = not_enough_time | not_enough_data | free_hours_later | too_many_retries

table reason_for(standing: Standing) -> Reason? {
  :waiting(:not_enough_time)                 => :not_enough_time
  :waiting(:not_enough_data)                 => :not_enough_data
  :waiting(:free_hours_later)                => :free_hours_later
  :given_up(_)                               => :too_many_retries
  :accepted or :canceled(_) or :confirmed(_) => none
}

pub data TransferView is Json {
  id: Text,
  name: Text,
  bytes: Int,
  deadline: Timestamp,
  priority: Int,
  can_pause: Bool,
  bytes_per_second: Int?,
  status: Status,
  reason: Reason?,
  sent_bytes: Int?,
  retries: Int?,
  slots: List<SlotView>,
}

pub fn transfer_view(id: Str, transfer: Transfer, calendar: Calendar, now: Second) -> TransferView {
  order = transfer.order
  progress = if order.reports_progress { some(transfer.progress) } else { none }
  TransferView {
    id,
    name: order.name,
    bytes: order.bytes,
    deadline: timestamp(order.deadline),
    priority: order.priority,
    can_pause: order.can_pause,
    bytes_per_second: order.bytes_per_second,
    status: transfer.status(now),
    reason: reason_for(transfer.standing),
    sent_bytes: progress?.sent_bytes,
    retries: progress?.retries,
    slots: transfer.slots.map(slot => slot_view(slot, calendar)),
  }
}
