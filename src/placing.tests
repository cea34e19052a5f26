import ./board { Terms }
import ./samples { bleak_outlook, is_free, small_terms }

type Tick = Int where 0 <= it < 40
type Bytes = Int where 1 <= it <= 300
type Allowed = Int where 0 <= it <= 160

fn board_with(taken: [Tick], this_month: Allowed, next_month: Allowed) -> Board {
  var board = Board(small_terms(this_month, next_month))
  for second in taken {
    _ = board.grant(Job { id: 0, bytes: 1, deadline: 40, can_pause: true }, [Slot(second, 1, 10)])
  }

  board
}

// Tries every start, and counts the cost a second at a time.
fn best_start(board: Board, job: Job) -> Int? {
  var costs = List<(Int, Int)>()
  for start in 0..40 {
    seconds = List.filled_by((job.bytes + 9) / 10, index => start + index)
    if not seconds.all(at => at < job.deadline and is_idle(board, at)) { continue }
    early = min(job.bytes, 10 * seconds.count(at => at < 20 and not is_free(at)))
    late = min(job.bytes, 10 * seconds.count(at => at >= 20 and not is_free(at)))
    if early <= board.left[0] and late <= board.left[1] { costs.push((early + late, start)) }
  }

  costs.min().map(best => best.1)
}

fn is_idle(board: Board, second: Int) -> Bool {
  not board.grants.any(grant => grant.slots.any(slot => slot.span.start == second))
}

fn expect_best_unbroken(take board: Board, bytes: Int, deadline: Int) {
  job = Job { id: 1, bytes, deadline, can_pause: false }
  expected = best_start(board, job)
  expect place(edit board, job) == (expected is not none)
  if expected is some(start) {
    expect board.grants.last()?.slots == [Slot(start, bytes, 10)]
  }
}

test "an unbroken job gets the earliest of the cheapest starts" (
  taken: List<Tick>,
  allowed: (Allowed, Allowed),
  bytes: Bytes,
  last_second: Tick,
) {
  expect_best_unbroken(board_with(taken, allowed.0, allowed.1), bytes, last_second + 1)
}

test "an unbroken job can share its cost between the two months" {
  for this_month in 0..=120 by 15 {
    for next_month in 0..=150 by 15 {
      for bytes in 5..=300 by 15 {
        expect_best_unbroken(board_with([3], this_month + 1, next_month), bytes, 40)
      }
    }
  }
}

test "a job that can pause fits if there's room, and uses all the free time before any other" (
  taken: List<Tick>,
  allowed: (Allowed, Allowed),
  bytes: Bytes,
  last_second: Tick,
) {
  var board = board_with(taken, allowed.0, allowed.1)
  idle = List.filled_by(last_second + 1, at => at).filter(at => is_idle(board, at))
  free = 10 * idle.count(at => is_free(at))
  early = min(board.left[0], 10 * idle.count(at => at < 20 and not is_free(at)))
  late = min(board.left[1], 10 * idle.count(at => at >= 20 and not is_free(at)))
  spent = board.spent()
  fits = place(edit board, Job { id: 1, bytes, deadline: last_second + 1, can_pause: true })
  expect fits == (bytes <= free + early + late)
  if fits { expect board.spent() - spent == max(bytes - free, 0) }
}

test "only a job that can pause is cut into hours" {
  can_pause = each(true, false)
  allowance = small_terms(0, 0).allowances[0]
  var board =
    Board(Terms(Span { start: 100, end: 9000 }, 9000, 1, [allowance, allowance], bleak_outlook()))
  expect place(edit board, Job { id: 0, bytes: 7300, deadline: 9000, can_pause })
  lengths = board.grants[0].slots.map(slot => slot.span.seconds())
  if can_pause { expect lengths == [3600, 3600, 100] } else { expect lengths == [7300] }
}

test "a job that takes the soonest time is cut into hours too, if it can pause" {
  can_pause = each(true, false)
  allowance = small_terms(0, 0).allowances[0]
  var board =
    Board(Terms(Span { start: 100, end: 9000 }, 9000, 1, [allowance, allowance], bleak_outlook()))
  expect place_soonest(edit board, Job { id: 0, bytes: 7300, deadline: 9000, can_pause })
  starts = board.grants[0].slots.map(slot => Int(slot.span.start))
  if can_pause { expect starts == [100, 3700, 7300] } else { expect starts == [100] }
}
