import ./board { Allowance, Board, Terms }
import ./samples { bleak_outlook }
import ./span { Span, Spans }

const order = Order { name: "backup", bytes: 900, deadline: 1000, priority: 3, can_pause: true }

// Returns a transfer with slots from 120 to 150, and from 300 to 360.
fn in_two_slots() -> Transfer {
  var transfer = Transfer(order)
  unmetered = Allowance { metered: Spans.of(Span { start: 0, end: 0 }), bytes: 0 }
  var board =
    Board(Terms(Span { start: 120, end: 1000 }, 1000, 10, [unmetered, unmetered], bleak_outlook()))
  request = transfer.request(0, 0) else panic("a new transfer needs slots")
  expect board.grant(request.job, [Slot(120, 300, 10), Slot(300, 600, 10)])
  transfer.accept(board.grants[0], 0)
  transfer
}

test "a slot is fixed from a minute before it starts, and only the rest is planned again" {
  transfer = in_two_slots()
  expect transfer.request(0, 59) is some(request)
    and request.job.bytes == 900
    and request.job.rank == 6
  expect transfer.request(0, 60) is some(rest)
    and rest.job.bytes == 600
    and rest.held == [Slot(300, 600, 10)]
    and rest.job.rank == 7
  expect transfer.request(0, 240) is none
}

test "a transfer is done when its last slot ends" {
  expect in_two_slots().status(359) == :accepted and in_two_slots().status(360) == :done
}

test "a transfer that's put off keeps what has begun, and is missed at its deadline" {
  var transfer = in_two_slots()
  transfer.put_off(:not_enough_data, 130)
  expect transfer.slots == [Slot(120, 300, 10)]
  expect transfer.status(999) == :waiting and transfer.request(0, 999)?.job.bytes == 600
  expect transfer.status(1000) == :missed and transfer.request(0, 1000) is none
}
