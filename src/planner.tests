import random
import ./explaining { Obstacle, obstacle }
import ./fitting { is_overbooked }
import ./layouts { Layout, laid_out }
import ./placing { place }
import ./samples { is_free, small_outlook, small_terms }

fn job(id: Int, bytes: Int, deadline: Int, rank: Int = 0, can_pause: Bool = true) -> Job {
  Job { id, rank, bytes, deadline, can_pause }
}

// Plans each job in turn, as if they were declared one after another.
fn declare_all(terms: Terms, jobs: [Job]) -> Board {
  var board = Board(terms)
  for count in 1..=jobs.size { board = plan_again(terms, board, jobs[..count]) }
  board
}

fn plan_again(terms: Terms, last: Board, jobs: [Job]) -> Board {
  plan(terms, jobs.map(job => Request { job, held: slots_of(last, job) }))
}

fn slots_of(board: Board, job: Job) -> List<Slot> {
  board.grants.filter(grant => grant.job == job).flat_map(grant => grant.slots)
}

fn accepted(board: Board) -> List<Int> { board.jobs().map(job => Int(job.id)).sorted() }

test "a job with time to spare makes way for an urgent one" {
  jobs = [job(0, 60, 40), job(1, 90, 9)]
  board = declare_all(small_terms(0, 0), jobs)
  expect slots_of(board, jobs[0]) == [Slot(24, 60, 10)]
  expect slots_of(board, jobs[1]) == [Slot(0, 90, 10)]
}

test "a higher rank displaces no more than it needs, from the bottom up" {
  jobs = [job(0, 30, 9, rank: 0), job(1, 30, 9, rank: 1), job(2, 30, 9, rank: 0), job(3, 30, 9, 2)]
  expect accepted(declare_all(small_terms(0, 0), jobs)) == [0, 1, 3]
}

test "the jobs that are displaced come back from the highest rank down" {
  var board = declare_all(small_terms(0, 0), [job(0, 30, 9, rank: 0), job(1, 30, 9, rank: 1)])
  admit(edit board, job(2, 60, 9, rank: 2))
  expect accepted(board) == [1, 2]
}

test "a job that needn't be displaced keeps its very slots" {
  var board = Board(small_terms(0, 0))
  expect board.grant(job(0, 90, 9), [Slot(0, 90, 10)])
  expect board.grant(job(1, 10, 40), [Slot(28, 10, 10)])
  admit(edit board, job(2, 90, 9, rank: 1))
  expect accepted(board) == [1, 2] and slots_of(board, job(1, 10, 40)) == [Slot(28, 10, 10)]
}

test "a job that can't fit anyway displaces nobody" {
  expect accepted(declare_all(small_terms(0, 0), [job(0, 30, 9), job(1, 91, 9, rank: 1)])) == [0]
}

test "when the allowance shrinks, the lowest rank loses its place" {
  jobs = [job(0, 70, 20, rank: 0), job(1, 70, 20, rank: 1)]
  before = declare_all(small_terms(50, 0), jobs)
  expect accepted(before) == [0, 1]
  expect accepted(plan_again(small_terms(49, 0), before, jobs)) == [1]
}

test "a job that's accepted already comes before an older one that waits, even if it has to move" {
  // Only one of them fits, and the slot that the newer one holds can no longer be paid for.
  older = Request { job: job(0, 60, 20) }
  newer = Request { job: job(1, 60, 20), held: [Slot(9, 60, 10)] }
  expect accepted(plan(small_terms(0, 0), [older, newer])) == [1]
}

test "of two jobs that both wait, or are both accepted, the older comes first" {
  were_accepted = each(true, false)
  older = Request { job: job(0, 60, 20), held: if were_accepted { [Slot(14, 60, 10)] } else { [] } }
  newer = Request { job: job(1, 60, 20), held: if were_accepted { [Slot(8, 60, 10)] } else { [] } }
  expect accepted(plan(small_terms(0, 0), [newer, older])) == [0]
}

test "a job whose slots still fit keeps them against an older one whose slots don't" {
  older = Request { job: job(0, 60, 20), held: [Slot(9, 60, 10)] }
  newer = Request { job: job(1, 60, 20), held: [Slot(0, 60, 10)] }
  expect accepted(plan(small_terms(0, 0), [older, newer])) == [1]
}

test "jobs swap places to save metered bytes" {
  jobs = [job(0, 60, 40), job(1, 90, 20)]
  expect declare_all(small_terms(100, 100), jobs).spent() == 0
}

test "a job comes forward from next month once there's room, but otherwise stays put" {
  terms = small_terms(0, 0)
  jobs = [job(0, 60, 9), job(1, 30, 9), job(2, 20, 40)]
  before = declare_all(terms, jobs)
  expect slots_of(before, jobs[2]) == [Slot(24, 20, 10)]
  after = plan_again(terms, before, jobs[1..])
  expect slots_of(after, jobs[1]) == [Slot(6, 30, 10)]
  expect slots_of(after, jobs[2]) == [Slot(0, 20, 10)]
}

test "a job keeps its place if another's move to cheaper time leaves it room" {
  jobs = [job(0, 130, 42, can_pause: false), job(1, 100, 44, can_pause: false)]
  before = declare_all(small_terms(70, 100), jobs)
  expect accepted(plan_again(small_terms(20, 90), before, jobs)) == [0, 1]
}

test "the room that a job loses doesn't go to a lower rank while it could still fit" {
  jobs = [job(0, 130, 36, 1, false), job(1, 110, 12, 0, false), job(2, 70, 29, 1, false)]
  before = declare_all(small_terms(60, 80), jobs)
  expect accepted(before) == [0, 2]
  expect accepted(plan_again(small_terms(50, 20), before, jobs)) == [0, 2]
}

test "a waiting job lacks time only if the others can't make way for it" {
  board = declare_all(small_terms(0, 0), [job(0, 10, 9), job(1, 10, 40)])
  expect obstacle(board, job(2, each(180, 181, 190), 20)) == :not_enough_data
  expect obstacle(board, job(2, 191, 20)) == :not_enough_time
  expect obstacle(board, job(2, 200, 20, rank: 1)) == :not_enough_data
  expect obstacle(board, job(2, 201, 20, rank: 1)) == :not_enough_time
}

test "a job that can't pause doesn't lack time because of a slot that could move" {
  var board = Board(small_terms(0, 0))
  expect board.grant(job(0, 10, 40), [Slot(24, 10, 10)])
  expect obstacle(board, job(1, each(240, 241, 390), 40, can_pause: false)) == :not_enough_data
  expect obstacle(board, job(1, 391, 40, can_pause: false)) == :not_enough_time
  expect obstacle(board, job(1, 241, 40)) == :not_enough_data
}

type Seconds = Int where 1 <= it <= 12
type Deadline = Int where 0 <= it <= 44
type Rank = Int where 0 <= it <= 2
type Allowed = Int where 0 <= it <= 12
data Drawn { seconds: Seconds, deadline: Deadline, rank: Rank, can_pause: Bool }

fn jobs_of(drawn: [Drawn]) -> List<Job> {
  List.filled_by(min(drawn.size, 10), id => {
    job(id, 10 * drawn[id].seconds, drawn[id].deadline, drawn[id].rank, drawn[id].can_pause)
  })
}

// Jobs that can pause all fit just if, at each deadline, those that are due need no more seconds
// than there have been to use. This returns the most that they're short by.
fn seconds_short(jobs: [Job], allowed: (Int, Int), taken: [Int] = []) -> Int {
  var most = 0
  for last in jobs {
    seconds = List.filled_by(min(last.deadline, 40), at => at).filter(at => not taken.has(at))
    usable = seconds.count(at => is_free(at))
      + min(allowed.0, seconds.count(at => at < 20 and not is_free(at)))
      + min(allowed.1, seconds.count(at => at >= 20 and not is_free(at)))
    needed = jobs.filter(job => job.deadline <= last.deadline).sum(job => job.bytes / 10)
    most = max(most, needed - usable)
  }

  most
}

test "a job that can pause waits only if no plan has room for it and those that come first" (
  drawn: List<Drawn>,
  allowed: (Allowed, Allowed),
) {
  jobs = jobs_of(drawn).map(job => Job { ..job, can_pause: true })
  board = declare_all(small_terms(10 * allowed.0, 10 * allowed.1), jobs)
  for waiting in jobs.filter(job => not board.has(job)) {
    ahead = board.jobs().filter(job => job.rank >= waiting.rank)
    expect seconds_short(ahead + [waiting], allowed) > 0
  }
}

test "jobs are overbooked just if they wouldn't fit even in pieces" (
  drawn: List<Drawn>,
  allowed: (Allowed, Allowed),
) {
  jobs = jobs_of(drawn)
  terms = small_terms(10 * allowed.0, 10 * allowed.1)
  expect is_overbooked(terms, jobs) == (seconds_short(jobs, allowed) > 0)
}

test "a newcomer that outranks nobody unseats nobody" (
  drawn: List<Drawn>,
  allowed: (Allowed, Allowed),
  last: Drawn,
) {
  terms = small_terms(10 * allowed.0, 10 * allowed.1)
  before = declare_all(terms, jobs_of(drawn))
  newcomer = job(10, 10 * last.seconds, last.deadline, rank: 0, can_pause: last.can_pause)
  after = plan_again(terms, before, before.jobs() + [newcomer])
  expect before.jobs().all(job => after.has(job))
}

test "no job keeps metered bytes when idle free time would do" (
  drawn: List<Drawn>,
  allowed: (Allowed, Allowed),
  canceled: Rank,
) {
  terms = small_terms(10 * allowed.0, 10 * allowed.1)
  jobs = jobs_of(drawn)
  board = plan_again(terms, declare_all(terms, jobs), jobs.filter(job => job.id != canceled))
  expect_free_time_first(board)
}

fn expect_free_time_first(board: Board) {
  for grant in board.grants {
    own = seconds_in(grant.slots)
    if own.all(at => is_free(at)) { continue }
    taken = board.grants
      .filter(other => other.job != grant.job)
      .flat_map(other => seconds_in(other.slots))
    usable = List.filled_by(min(grant.job.deadline, 40), at => is_free(at) and not taken.has(at))
    for at, is_usable in usable {
      if grant.job.can_pause {
        expect own.has(at) or not is_usable
      } else {
        expect not (usable.slice(at, at + own.size) is some(run) and run.all(each_one => each_one))
      }
    }
  }
}

fn seconds_in(slots: [Slot]) -> List<Int> {
  slots.flat_map(slot => List.filled_by(slot.span.seconds(), index => slot.span.start + index))
}

// Declares a few jobs of both kinds, changes the allowances, perhaps cancels a job, and passes on
// the plan that follows. The faults that these find are in one plan in thousands, so it makes many.
fn for_crowded_plans(seed: u64, check: fn(Board, [Job]), speeds_differ: Bool = false) {
  var rng = random.new(seed)
  for _ in 0..200 {
    var jobs = List.filled_by(3 + rng.below(4), id => {
      job(id, 30 + 10 * rng.below(12), 10 + rng.below(35), rng.below(2), rng.below(3) == 0)
    })

    if speeds_differ {
      for edit job in jobs {
        job.bytes_per_second = 1 + rng.below(12)
        job.bytes = 1 + rng.below(14 * job.bytes_per_second)
      }
    }

    before = declare_all(small_terms(10 * rng.below(13), 10 * rng.below(13)), jobs)
    canceled = rng.below(2 * jobs.size)
    jobs.retain(job => job.id != canceled)
    check(plan_again(small_terms(10 * rng.below(13), 10 * rng.below(13)), before, jobs), jobs)
  }
}

test "no job waits beside room that it could have, and planning again changes nothing" (seed: u64) {
  set_time_limit(120s)
  for_crowded_plans(seed, (board, jobs) => expect_settled(board, jobs))
}

fn expect_settled(board: Board, jobs: [Job]) {
  again = plan_again(board.terms, board, jobs)
  for job in jobs {
    var tried = copy board
    expect board.has(job) or not place(edit tried, job)
    expect slots_of(again, job) == slots_of(board, job)
  }
}

test "around the jobs that can't pause, the others get in if they can, and at the least cost" (
  seed: u64,
) {
  set_time_limit(120s)
  for_crowded_plans(seed, (board, jobs) => {
    taken = seconds_in(jobs.filter(job => not job.can_pause).flat_map(job => slots_of(board, job)))
    metered = taken.filter(at => not is_free(at))
    pausing = board.jobs().filter(job => job.can_pause)
    expect board.spent() == 10 * (metered.size + seconds_short(pausing, (0, 0), taken))

    left = (
      board.terms.allowances[0].bytes / 10 - metered.count(at => at < 20),
      board.terms.allowances[1].bytes / 10 - metered.count(at => at >= 20),
    )
    for waiting in jobs.filter(job => job.can_pause and not board.has(job)) {
      ahead = pausing.filter(job => job.rank >= waiting.rank)
      expect seconds_short(ahead + [waiting], left, taken) > 0
    }
  })
}

test "a job lacks time just if no plan has any, and lacks data just if more would get it in" (
  seed: u64,
) {
  set_time_limit(120s)
  for_crowded_plans(seed, (board, jobs) => expect_true_obstacles(board, jobs))
}

fn expect_true_obstacles(board: Board, jobs: [Job]) {
  for waiting in jobs.filter(job => not board.has(job)) {
    wanted = board.jobs().filter(job => job.rank >= waiting.rank) + [waiting]
    match obstacle(board, waiting) {
      :not_enough_time => expect seconds_short(wanted.map(at_full_speed), (40, 40)) > 0
      :not_enough_data => expect plan_again(small_terms(400, 400), board, wanted).has(waiting)
      :free_hours_later => panic("none of these jobs can wait")
    }
  }
}

// Returns a job that fills the line for as long as this one takes.
fn at_full_speed(slow: Job) -> Job {
  job(slow.id, 10 * slow.bytes.ceil_div(min(slow.bytes_per_second, 10)), slow.deadline)
}

test "jobs that can pause get room by rank, then those that had it, and then the older" (
  seed: u64,
) {
  set_time_limit(120s)
  var rng = random.new(seed)
  for _ in 0..50 {
    allowed = (rng.below(13), rng.below(13))
    var board = Board(small_terms(10 * allowed.0, 10 * allowed.1)), jobs = List<Job>()
    for id in 0..10 {
      jobs.push(job(id, 10 + 10 * rng.below(12), 5 + rng.below(40), rng.below(4)))
      var fitting = List<Job>()
      for next in jobs.sorted_by(job => (-job.rank, not board.has(job), job.id)) {
        if seconds_short(fitting + [next], allowed) == 0 { fitting.push(next) }
      }

      board = plan_again(board.terms, board, jobs)
      expect accepted(board) == fitting.map(job => Int(job.id)).sorted()
    }
  }
}

test "jobs that name the same speed get the plan that a line of that speed would give" (seed: u64) {
  set_time_limit(120s)
  for_crowded_plans(seed, (board, jobs) => {
    [this_month, next_month] = board.terms.allowances
    named = jobs.map(job => Job { ..job, bytes_per_second: 10 })
    on_fast_line = declare_all(small_terms(this_month.bytes, next_month.bytes, speed: 37), named)
    on_slow_line = declare_all(board.terms, jobs)
    expect named.map(job => slots_of(on_fast_line, job))
      == jobs.map(job => slots_of(on_slow_line, job))
  })
}

test "where speeds differ, each job has its own, and none is kept from idle room" (seed: u64) {
  set_time_limit(120s)
  for_crowded_plans(seed, speeds_differ: true, (board, jobs) => {
    expect jobs.all(
      job => slots_of(board, job).all(slot => slot.speed == min(job.bytes_per_second, 10))
    )
    expect_free_time_first(board)
    expect_settled(board, jobs)
  })
}

test "where speeds differ, a job lacks data just if more would get it in" (seed: u64) {
  set_time_limit(120s)
  for_crowded_plans(seed, speeds_differ: true, (board, jobs) => expect_true_obstacles(board, jobs))
}

test "where speeds differ, jobs that some layout has room for aren't overbooked" (seed: u64) {
  set_time_limit(120s)
  for_crowded_plans(seed, speeds_differ: true, (board, jobs) => {
    if is_overbooked(board.terms, jobs) {
      expect Layout.all.all(layout => laid_out(board, jobs, layout) is none)
    }
  })
}

// Returns whether some start would give this job its full speed, for at most a second's bytes more.
fn could_speed_up(board: Board, slow: Job) -> Bool {
  speed = min(slow.bytes_per_second, board.terms.speed)
  for start in 0..40 {
    var tried = board.keeping(other => other != slow)
    if not tried.grant(slow, [Slot(start, slow.bytes, speed)]) { continue }
    if tried.spent() <= board.spent() + speed { return true }
  }

  false
}

test "on a faster line, a job stays slow just if speed would cost over a second's bytes" (
  seed: u64,
) {
  set_time_limit(120s)
  var rng = random.new(seed)
  for _ in 0..200 {
    jobs = List.filled_by(1 + rng.below(3), id => {
      drawn = job(id, 1 + rng.below(350), 10 + rng.below(35), can_pause: rng.below(4) == 0)
      Job { ..drawn, bytes_per_second: 8 + rng.below(30) }
    })

    allowed = (rng.below(200), rng.below(200))
    before = declare_all(small_terms(allowed.0, allowed.1), jobs)
    speed = 11 + rng.below(20)
    after = plan_again(small_terms(allowed.0, allowed.1, speed), before, before.jobs())
    expect accepted(after) == accepted(before)
    var most = before.spent()
    for job in after.jobs() {
      full_speed = min(job.bytes_per_second, speed)
      if slots_of(after, job).any(slot => slot.speed < full_speed) {
        expect not job.can_pause and not could_speed_up(after, job)
      } else if full_speed > 10 {
        most += full_speed
      }
    }

    expect after.spent() <= most
    expect_settled(after, after.jobs())
  }
}

fn terms_with_outlook(this_month: Int, next_month: Int) -> Terms {
  small_terms(10 * this_month, 10 * next_month, outlook: small_outlook())
}

// This is like `for_crowded_plans`, but about a third of the jobs can wait.
fn for_plans_with_outlook(seed: u64, all_can_pause: Bool, check: fn(Board, [Job])) {
  var rng = random.new(seed)
  for _ in 0..200 {
    jobs = List.filled_by(2 + rng.below(4), id => {
      deadline = if rng.below(2) == 0 { 41 + rng.below(9) } else { 5 + rng.below(36) }
      job(id, 10 + 10 * rng.below(14), deadline, rng.below(2), all_can_pause or rng.below(2) == 0)
    })

    before = declare_all(terms_with_outlook(rng.below(13), rng.below(13)), jobs)
    check(plan_again(terms_with_outlook(rng.below(13), rng.below(13)), before, jobs), jobs)
  }
}

// Returns the last free seconds, which are the least use to others, for the jobs that can wait.
fn set_aside(terms: Terms, jobs: [Job]) -> List<Int> {
  needed = jobs.filter(job => terms.can_wait(job)).sum(job => job.bytes / 10)
  List.filled_by(40, at => at).filter(at => is_free(at)).last_items(needed)
}

test "beside jobs that can wait, those that can pause get in if they can, and at the least cost" (
  seed: u64,
) {
  set_time_limit(120s)
  for_plans_with_outlook(seed, all_can_pause: true, (board, jobs) => {
    terms = board.terms
    cannot_wait = board.jobs().filter(job => not terms.can_wait(job))
    expect board.spent() == 10 * seconds_short(cannot_wait, (0, 0), set_aside(terms, board.jobs()))

    allowed = (terms.allowances[0].bytes / 10, terms.allowances[1].bytes / 10)
    for waiting in jobs.filter(job => not board.has(job) and not terms.can_wait(job)) {
      taken = set_aside(terms, board.jobs().filter(job => job.rank >= waiting.rank))
      ahead = cannot_wait.filter(job => job.rank >= waiting.rank)
      expect seconds_short(ahead + [waiting], allowed, taken) > 0
    }
  })
}

test "jobs that can wait have only free time, and nobody is kept from idle room" (seed: u64) {
  set_time_limit(120s)
  for_plans_with_outlook(seed, all_can_pause: false, (board, jobs) => {
    can_wait = jobs.filter(job => board.terms.can_wait(job))
    expect seconds_in(can_wait.flat_map(job => slots_of(board, job))).all(at => is_free(at))
    expect_free_time_first(board)
    expect_settled(board, jobs)
  })
}

test "beside jobs that can wait, a job lacks data just if more would get it in" (
  seed: u64,
  all_can_pause: Bool,
) {
  set_time_limit(120s)
  uncapped = terms_with_outlook(40, 40)
  for_plans_with_outlook(seed, all_can_pause, (board, jobs) => {
    for waiting in jobs.filter(job => not board.has(job) and not board.terms.can_wait(job)) {
      ahead = board.jobs().filter(job => job.rank >= waiting.rank)
      gets_in = plan_again(uncapped, board, ahead + [waiting]).has(waiting)
      expected: Obstacle = if gets_in { :not_enough_data } else { :not_enough_time }
      if obstacle(board, waiting) == expected { continue }

      // Where some can't pause, what fits depends on where the others are, and more may move them.
      moved = plan_again(uncapped, board, ahead)
      expect not all_can_pause and ahead.any(job => slots_of(moved, job) != slots_of(board, job))
    }
  })
}
