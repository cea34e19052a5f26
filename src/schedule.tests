import ./report { Report }
import ./samples { hourly, march, sample_connection }
import ./transfer { Order }
import ./units { hour }

// A night carries 216,000 bytes, and March has 44,200 to spare.
fn order(bytes: Int, deadline: Second, can_pause: Bool = true) -> Transfer {
  Transfer(Order { name: "backup", bytes, deadline, priority: 5, can_pause })
}

fn planned(take transfers: List<Transfer>, reports: [Report], now: Second) -> List<Transfer> {
  connection = sample_connection()
  budget = Budget(connection, reports, fixed_slots_of(transfers, now), now)
  reschedule(edit transfers, connection, budget, now)
  transfers
}

test "a transfer can have the night and all that's spare, but not a byte more" {
  can_pause = each(true, false)
  fits = planned([order(260_200, march(2, 12), can_pause)], [], march(1, 9))
  expect fits[0].standing == :accepted
  too_large = planned([order(260_201, march(2, 12), can_pause)], [], march(1, 9))
  expect too_large[0].standing == :waiting(:not_enough_data) and too_large[0].slots.is_empty()
}

test "a daytime slot is counted until the router reports it, and then only once" {
  ran = planned([order(30_000, march(1, 12))], [], march(1, 9))
  expect ran[0].slots == [Slot(march(1, 9) + 120, 30_000, 10)]

  reports = if each(true, false) { hourly(1, 9, 10, 30_000, server_bytes: 30_000) } else { [] }
  fits = planned(ran + [order(14_200, march(1, 20))], reports, march(1, 11))
  expect fits[1].standing == :accepted
  too_large = planned(ran + [order(14_201, march(1, 20))], reports, march(1, 11))
  expect too_large[1].standing == :waiting(:not_enough_data)
}

test "a new slot waits for one that's running" {
  running = planned([order(36_000, march(2, 6), can_pause: false)], [], march(1, 9))
  both = planned(running + [order(10, march(2, 6))], [], march(2) + 600)
  expect both[0] == running[0] and both[1].slots == [Slot(march(2) + hour, 10, 10)]
}

test "when the household overruns, a running slot stays and the later ones go" {
  before = planned([order(44_000, march(1, 12))], [], march(1, 9))
  expect before[0].slots.size == 2
  after = planned(before, hourly(1, 8, 9, 5000), march(1, 9) + 300)
  expect after[0].standing == :waiting(:not_enough_data) and after[0].slots == [before[0].slots[0]]
}

test "a transfer comes forward from next month's nights when one of this month's is freed" {
  var both = planned([order(216_000, march(40)), order(1000, march(40))], [], march(30, 9))
  expect both[1].slots == [Slot(march(32), 1000, 10)]
  both[0].cancel(march(30, 10))
  expect planned(both, [], march(30, 10))[1].slots == [Slot(march(31), 1000, 10)]
}
