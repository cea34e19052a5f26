# Notes

## Open questions
None.

## Rules that must always hold
1. My transfers together never go faster than the line, less the speed kept for the household.
2. My transfers are never granted bytes that the household is expected to need this month. Leaving
   out `server_bytes` never holds back less for it than marking the slots' traffic would.
3. An accepted transfer's slots add up to its full size, and end by its deadline. Once a count has
   replanned it, its slots since the last such count add up to exactly what was left then.
4. A transfer that can't pause gets one unbroken slot for each attempt, and any part outside free
   hours is counted.
5. A transfer isn't given daytime bytes when idle free hours would do, and one that can wait is
   never granted any. Planning reaches only to the end of next month, so one that can't wait may
   still get daytime bytes that later nights could have saved.
6. A slot that has begun, or is about to, isn't taken away unless I cancel the transfer or a full
   count finishes it. Once any reply has shown it as begun, that holds even if the clock goes back.
7. No stretch of usage is counted twice, and a stretch that the router missed isn't taken as zero.
8. Once the connection is set, planning time never moves more than 72 hours in one step, unless I
   confirm the clock.
9. No transfer is displaced to admit a lower priority, even one that has begun.
10. A transfer that reports progress is never `done` without a full count.
11. Whatever a script counts, its transfer's slots never add up to more than three times its size.
12. A script that keeps up the speed that it named has time to send each slot's bytes within that
    slot.

## Other rules
### Slots
- One transfer runs at a time, at the speed that it named, or else at all the speed that transfers
  may have. One that names more than that gets slots at what they may have, because of rule 1.
- A named speed is a whole number from 1 to 12,500,000,000, and null names none. A slot is charged
  and cut off at its own speed.
- A new slot starts at least a minute from now, and lasts at most an hour if its transfer can pause.
- Next month's free hours come before this month's daytime bytes, if the deadline allows it.
- A transfer that can't be finished by the end of next month waits, however late its deadline, so a
  script has to split one that large.
- Slots move when that makes room, saves metered bytes, brings them into this month or speeds them
  up. The plan is brought up to date at every change.
- When the line gets faster, a slot that isn't fixed takes the higher speed if that fits, unless it
  would add more metered bytes than one second at that speed carries, as losing a free night may.

### Who gets room
- When room is short, the higher priority comes first. Among equal priorities, a transfer that has
  begun (it has a fixed slot) comes first, then one that's accepted already, and then the older.
  That decides who gets room, and not who runs first. Speed decides neither.
- A transfer goes back to waiting if the household uses more than expected, if the owner changes the
  connection, or if a transfer that comes first needs the room.
- A transfer that gives way keeps its fixed slots, whose bytes stay counted and are taken as sent.
  So rule 2 is about what's expected until a slot is fixed. The transfer is accepted again for just
  the remainder. One that can't pause never gives way once it's fixed.
- If the room shrinks, a transfer whose slots still fit keeps them, even against one whose slots
  don't and that only comes first by being older.
- A `missed` transfer shows its last `reason`, which tends to be `not_enough_time` by the end.

### Transfers that can wait
- Later nights could carry a transfer if the free hours of next month and the one after, up to its
  deadline, would hold all that's left to plan, at its speed, with the line to itself. One that
  can't pause needs them in one stretch.
- That's worked out afresh for each plan. So an accepted transfer gives back its daytime slots that
  aren't fixed once it can wait, and may go back to waiting.
- Nobody is moved into daytime to admit a transfer that can wait, unless it comes first. Once it's
  accepted, it keeps its place like any other, though a later transfer then needs daytime bytes.
- It moves to later free hours to make room for another. Where some can't pause, the other's
  `reason` goes by where the slots are now, so it can be wrong if a larger cap would move them.

### Counts and cancels
- A count runs from 0 to the transfer's size, and may fall if the script starts over. Any other gets
  400, even if its transfer would give 409.
- A count gives 409 `not_tracked` without `reports_progress`, and 409 `transfer_over` if the
  transfer is `canceled` or `done`, though a full count can safely be repeated.
- A full count finishes even a transfer that's waiting or missed, and frees the line like a cancel.
- After a short count, what's left competes for room as usual, and is the whole size again if the
  transfer can't pause. At or after the deadline, the transfer is `missed` instead.
- A short count is only recorded while a fixed slot hasn't ended, or once the transfer is missed.
- If a count lowers what's left of an accepted transfer, its coming slots are shortened from the
  end. One that raises it is a *retry*. The slots are then planned afresh, and the transfer ranks as
  one that's accepted already but whose slots don't fit.
- A transfer that reports progress shows its `sent_bytes` and `retries`. If it would need over 100
  retries, or break rule 11, it's `missed` with the `reason` `too_many_retries`.
- No count changes what past slots are charged. The router's reports do that.
- Any script may read or cancel any transfer. Canceling one that's over changes nothing.

### Reports and the reserve
- A weekday's estimate is the mean of the household's metered use on that weekday in the last four
  weeks. A day counts if nine tenths of its metered time was reported. Until a weekday has four
  days that count, `household_daily_bytes` stands in for each missing one, if that makes the mean
  higher. The mean is rounded up, and `days_seen` counts only real days.
- Metered time that has no report is charged at the estimate, even before the service was set up.
- Where a report's `server_bytes` is left out or null, what's held back for its day is as if it had
  marked all that slots could carry in its time, up to its `bytes`.
- A report that gives `server_bytes`, even as 0, is believed, as is one that an older build stored.
  Nothing is held back for marked traffic that no script declared, so `margin_bytes` must cover it.
- A report that's partly in free hours is charged all that its metered part could have carried,
  the server's bytes included. The estimates count the household's bytes in it the same way. One
  across the month's end is charged that way in each month, which may add up to more than it has.
- A report may end up to a minute in the future, in case the router's clock is ahead.
- A report replaces one that has the same start. Any other overlap refuses its whole batch (409). A
  batch may take 1 MiB.
- Months and free hours follow `time_zone`. A month that's too short for `reset_day` resets on its
  last day, and when the clocks change, free hours get the shorter reading.

### The clock
- Rule 8's 72 hours run from the last plan. Beyond them nothing is planned, stored or forgotten, and
  only `GET /connection`, `GET /healthz` and `POST /clock/confirm` work. A request that was refused
  can be sent again later.
- `POST /clock/confirm` takes no body, and its reply's `now` is the planning time. With no
  connection, it gives 409 `no_connection`.
- Any leap before the connection is set is believed, and the first `PUT /connection` doesn't take
  planning time back. The cure is an empty `DATA`, which loses only reports.
- If the clock goes back, planning time stays at that of the latest plan or reply until it catches
  up, even across a restart. So a read, a repeat of `POST /transfers` and a 409 `slot_running` each
  save the time before they reply, at most once a second, though they plan nothing.
- The server's library takes those reads for writes. It logs an audit line for each, refuses `HEAD`
  (405), and may put `x-partly-done` on their 404 or on that 409. Only the time was saved.
- If the time can't be saved, as on a full disk, those get the store's 5xx, because of rule 6. They
  go on working so long as every fixed slot had ended by the time that was last saved.
- After the clock has been wrong, a repeat of `POST /transfers` with its `idempotency-key` may get
  the transfer as it is now, and not the first reply. Any other repeat may then be done again. A key
  that has only just expired may last longer if the clock goes back.

### What's forgotten
- Reports, and transfers that are over, are forgotten after 35 days. A report that's older when it
  arrives is skipped, and isn't counted in the reply's `stored`.
- An `unconfirmed` transfer is over at its deadline, and one with `too_many_retries` at once. A
  count that comes after a transfer is over doesn't put off forgetting it.
