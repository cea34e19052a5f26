import ./samples { small_outlook, small_terms }

const job = Job { id: 0, bytes: 50, deadline: 30, can_pause: true }

// Returns a board on which seconds 2 and 3 are taken.
fn busy_board() -> Board {
  var board = Board(small_terms(60, 20))
  expect board.grant(Job { ..job, bytes: 20 }, [Slot(2, 20, 10)])
  board
}

test "slots that fit are granted, and their metered part is counted in its own month" {
  var board = busy_board()
  expect board.grant(Job { ..job, can_pause: false }, [Slot(7, 50, 10)])
  expect board.left == [30, 20]
  expect board.grant(job, [Slot(0, 20, 10), Slot(19, 30, 10)])
  expect board.left == [20, 0] and board.spent() == 60
}

test "slots that break a rule are refused" {
  var board = busy_board()
  expect not board.grant(job, [Slot(4, 49, 10)])  // too few bytes
  expect not board.grant(job, [Slot(4, 51, 10)])  // too many
  expect not board.grant(job, [Slot(4, 50, 11)])  // too fast
  expect not board.grant(Job { ..job, bytes_per_second: 9 }, [Slot(4, 50, 10)])  // for its script
  expect not board.grant(job, [Slot(3, 50, 10)])  // in another's time
  expect not board.grant(job, [Slot(4, 30, 10), Slot(6, 20, 10)])  // in its own
  expect not board.grant(job, [Slot(-5, 50, 10)])  // before the plan opens
  expect not board.grant(job, [Slot(20, 50, 10)])  // over next month's allowance
  expect not board.grant(Job { ..job, bytes: 61 }, [Slot(10, 61, 10)])  // over this month's
  expect not board.grant(Job { ..job, deadline: 8 }, [Slot(4, 50, 10)])
  expect not board.grant(Job { ..job, can_pause: false }, [Slot(4, 30, 10), Slot(7, 20, 10)])
  expect board.grant(Job { ..job, deadline: 9 }, [Slot(4, 30, 10), Slot(7, 20, 10)])
}

test "a job that can wait is refused even one metered second, in either month" {
  var board = Board(small_terms(60, 20, outlook: small_outlook()))
  due_late = Job { ..job, deadline: 41 }
  expect not board.grant(due_late, [Slot(5, 50, 10)])
  expect not board.grant(due_late, [Slot(23, 50, 10)])
  expect board.grant(due_late, [Slot(4, 50, 10)])
  expect board.grant(Job { ..job, deadline: 40 }, [Slot(23, 50, 10)])
}
