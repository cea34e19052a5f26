# Notes

## Open questions
None.

## Rules that must always hold
1. My transfers together never go faster than the line, less the speed kept for the household.
2. My transfers are never granted bytes that the household is expected to need this month. Leaving
   out `server_bytes` never holds back less for it than marking the slots' traffic would.
3. An accepted transfer's slots add up to its full size, and end by its deadline. Once a count has
   replanned it, its slots since the last such count add up to exactly what was left then.
4. A transfer that can't pause gets one unbroken slot for each attempt, and any part outside free
   hours is counted.
5. A transfer isn't given daytime bytes when idle free hours would do, and one that can wait is
   never granted any. Planning reaches only to the end of next month, so one that can't wait may
   still get daytime bytes that later nights could have saved.
6. A slot that has begun, or is about to, isn't taken away unless I cancel the transfer or a full
   count finishes it. Once any reply has shown it as begun, that holds even if the clock goes back.
7. No stretch of usage is counted twice, and a stretch that the router missed isn't taken as zero.
8. Once the connection is set, planning time never moves more than 72 hours in one step, unless I
   confirm the clock.
9. No transfer is displaced to admit a lower priority, even one that has begun.
10. A transfer that reports progress is never `done` without a full count.
11. Whatever a script counts, its transfer's slots never add up to more than three times its size.
12. A script that keeps up the speed that it named has time to send each slot's bytes within that
    slot.

## Other rules
- One transfer runs at a time, at the speed that it named, or else at all the speed that transfers
  may have. One that names more than that gets slots at what they may have, because of rule 1.
- A `bytes_per_second` of null names no speed.
- A transfer that can pause gets slots of at most an hour.
- A new slot starts at least a minute from now, and is fixed one to two minutes before it starts.
- When room is short, the higher priority comes first. Among equal priorities, a transfer that has
  begun (it has a fixed slot) comes first, then one that's accepted already, and then the older.
- An acceptance isn't final. A transfer goes back to waiting if the household uses more than
  expected, if the owner changes the connection, or if a transfer that comes first needs the room.
- A transfer that gives way keeps its fixed slots, whose bytes stay counted and are taken as sent.
  It's accepted again for just the remainder. One that can't pause never gives way once it's fixed.
- If the room shrinks, a transfer whose slots still fit keeps them, even against one whose slots
  don't and that only comes first by being older.
- If the household overruns, a fixed slot is kept and the later ones are taken back. So rule 2 is
  about what's expected up to a minute before a slot starts.
- The reserve is both bytes and speed. Bytes are always held back, and speed if the owner asks.
- Next month's free hours come before this month's daytime bytes, if the deadline allows it.
- Planning reaches to the end of the next billing month. A transfer that can't be finished by then
  waits, however late its deadline, so a script has to split one that large.
- A transfer *can wait* if it's due after next month ends, and the free hours of next month and the
  one after, up to its deadline, could carry all that's left to plan, at its speed, with the line to
  itself. One that can't pause needs them in one stretch. This is worked out afresh for each plan.
- The slots of such a transfer that aren't fixed are all in free hours. Without room there, it waits
  with `free_hours_later`, even if it was accepted before it could wait.
- Nobody is moved into daytime to admit a transfer that can wait, unless it comes first. Once it's
  accepted, it keeps its place like any other, though a later transfer then needs daytime bytes.
  It moves to later free hours to make room, and one that still doesn't fit has `not_enough_time`
  unless a larger cap would get it in. Where some can't pause, that `reason` goes by where the slots
  are now, so it can be wrong if a larger cap would move them.
- The planner tries four layouts for transfers that can't pause, and fits the others around them. So
  a transfer may wait for data, or get daytime bytes, where moving one of those would have helped.
- Priority decides who gets room, and not who runs first. Speed decides neither.
- Slots move when that makes room, saves metered bytes, brings them into this month or speeds them
  up. The plan is brought up to date at every change, and every quarter of an hour.
- When the line gets faster, a slot that isn't fixed takes the higher speed if that fits, unless it
  would add more metered bytes than one second at that speed carries, as losing a free night may.
- Without `reports_progress`, `done` means that a transfer's slots are past. A script that missed
  them declares it again.
- If a count lowers what's left of an accepted transfer, its coming slots are shortened from the
  end. If it raises it, they're planned afresh, and the transfer ranks as one that's accepted
  already but whose slots don't fit.
- A count that's out of range gets 400, even if its transfer would give 409.
- A `missed` transfer shows its last `reason`, which tends to be `not_enough_time` by the end.
- Any script may read or cancel any transfer. Canceling one that's over changes nothing.
- A cancel frees its bytes at once, though its script may send for another minute.
- The speed can't be lowered under a slot that's fixed (409 `slot_running`).
- A weekday's estimate is the mean of the household's metered use on that weekday in the last four
  weeks. A day counts if nine tenths of its metered time was reported. Until a weekday has four
  days that count, the guess stands in for each missing one, if that makes the mean higher. The mean
  is rounded up, and `days_seen` counts only real days.
- Metered time that has no report is charged at the estimate, even before the service was set up.
- Where a report's `server_bytes` is left out or null, what's held back for its day is as if it had
  marked all that slots could carry in its time, up to its `bytes`. The weekday estimates still take
  that traffic for the household's.
- A report that gives `server_bytes`, even as 0, is believed, as is one that an older build stored.
  Nothing is held back for marked traffic that no script declared, so `margin_bytes` must cover it.
- A report that's partly in free hours is charged all that its metered part could have carried,
  the server's bytes included. The estimates count the household's bytes in it the same way.
- A report across the month's end is charged that way in each month, so the two charges may add up
  to more than the report.
- A report may end up to a minute in the future, in case the router's clock is ahead.
- A report replaces one that has the same start. Any other overlap refuses its whole batch (409).
- Months and free hours follow `time_zone`. A month that's too short for `reset_day` resets on its
  last day, and when the clocks change, free hours get the shorter reading.
- New free hours, or a new zone, apply to the past, so the month's reports are charged again.
- Once the connection is set, the clock is in doubt while it reads more than 72 hours after the plan
  was last brought up to date. Nothing is then planned, stored or forgotten (409 `clock_jumped`),
  until the clock comes back or the owner confirms it.
- A leap before the connection is set is believed, and the first `PUT /connection` doesn't take
  planning time back. The cure is an empty `DATA`, which loses only reports.
- An `idempotency-key` lasts a day of planning time. After the clock has been wrong, a repeat of
  `POST /transfers` may get the transfer as it is now, and not the first reply. Any other repeat may
  then be done again. A key that has only just expired may last longer if the clock goes back.
- If the machine's clock goes back, planning stays at the latest time seen until it catches up, even
  across a restart. So a read, a repeat of `POST /transfers` and a 409 `slot_running` each save the
  time before they reply, though they plan nothing.
- The server's library takes those reads for writes. It logs an audit line for each, refuses `HEAD`
  (405), and may put `x-partly-done` on their 404 or on that 409. Only the time was saved.
- If the time can't be saved, as on a full disk, those get the store's 5xx, because of rule 6. They
  go on working so long as every fixed slot had ended by the time that was last saved.
- Reports, and transfers that are over, are forgotten after 35 days. A report that's older when it
  arrives is skipped, and isn't counted in the reply's `stored`.
- An `unconfirmed` transfer is over at its deadline, and one with `too_many_retries` at once. A
  count that comes after a transfer is over doesn't put off forgetting it.
- At most 200 transfers may be open, and 10,000 stored (409). A batch of reports may take 1 MiB.
