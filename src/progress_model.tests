// What a script should make of its transfer, from its own counts and the slots that it's shown. It
// shares no code with transfer.stet.
import ./slot { Slot }
import ./transfer { Order, Transfer }

type Ending = done | canceled | too_late | too_many_retries

pub type Script {
  order: Order,
  sent_bytes: Int = 0,
  retries: Int = 0,
  replanned_at: Int = 0,  // when a count last replanned the transfer
  left_bytes: Int,        // and what was left then
  ending: Ending? = none,
}

pub fn Script.new(order: Order) -> Script { Script { order, left_bytes: order.bytes } }

fn bytes_of(slots: [Slot]) -> Int { slots.sum(slot => slot.bytes) }

fn Script.current(self, slots: [Slot]) -> List<Slot> {
  slots.filter(slot => slot.span.start >= @replanned_at)
}

pub fn Script.may_count(self) -> Bool {
  @order.reports_progress and @ending != :done and @ending != :canceled
}

pub fn Script.count(edit self, sent_bytes: Int, slots: [Slot], now: Int) {
  @sent_bytes = sent_bytes
  if sent_bytes == @order.bytes { @ending = :done }
  is_sending = slots.any(slot => slot.span.start / 60 <= now / 60 + 1 and now < slot.span.end)
  if @ending is not none or is_sending { return }

  past = slots.filter(slot => slot.span.end <= now)
  was_left = @left_bytes - bytes_of(@current(past))
  left = if @order.can_pause { @order.bytes - sent_bytes } else { @order.bytes }
  retries = @retries + Int(left > was_left)
  if now >= @order.deadline {
    @ending = :too_late
  } else if retries == 101 or bytes_of(past) + left > 3 * @order.bytes {
    @ending = :too_many_retries
  } else {
    self = Script { ..self, retries, replanned_at: now, left_bytes: left }
  }
}

pub fn Script.cancel(edit self, slots: [Slot], now: Int) {
  has_run = bytes_of(slots.filter(slot => slot.span.end <= now)) == @order.bytes
  if @ending is none and now < @order.deadline and (@order.reports_progress or not has_run) {
    @ending = :canceled
  }
}

pub fn Script.check(self, transfer: Transfer, now: Int) {
  expect transfer.progress.sent_bytes == @sent_bytes and transfer.progress.retries == @retries
  expect bytes_of(transfer.slots) <= 3 * @order.bytes
  if @order.bytes_per_second is some(named) {
    expect transfer.slots.all(slot => slot.bytes <= named * (slot.span.end - slot.span.start))
  }

  current = @current(transfer.slots)
  expect @order.can_pause or current.size <= 1

  status = transfer.status(now)
  are_past = transfer.slots.all(slot => slot.span.end <= now)
  if @ending is some(ending) {
    expect are_past and (ending is :too_many_retries) == (transfer.standing is :given_up(_))
    expect status == match ending {
      :done => :done
      :canceled => :canceled
      :too_late | :too_many_retries => :missed
    }
  } else if bytes_of(current) != @left_bytes {
    expect status == if now < @order.deadline { :waiting } else { :missed }
    expect current.all(slot => slot.span.start < now + 120)
  } else if are_past {
    expect status == if @order.reports_progress { :unconfirmed } else { :done }
  } else {
    expect status == :accepted
  }
}
