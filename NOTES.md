# Notes

## Open questions
- **What if the machine's clock is wrongly set ahead?** The service believes it, and planning stays
  there after the clock is put right. Transfers before that time read as `done` or `missed`, and
  earlier deadlines are refused. A leap of over 35 days also erases the reports, and the transfers
  that seem to be over. The cure is to wait, or to start again with an empty `DATA`. Following the
  clock back would plan finished transfers again whenever it starts in the past, so the likelier
  alternative is a route by which the owner resets the time.
- **Is an acceptance final?** The spec wants every accepted transfer to finish, the household's
  reserve left alone, and priorities. When those collide, a transfer goes back to waiting: it stops
  being accepted, rather than staying accepted with too few slots. That happens if the household
  uses more than expected, if the owner changes the connection, or if a transfer that comes first
  needs the room.
- **Should a transfer that has begun come before any priority?** It does, so that what it has sent
  isn't wasted. So one of priority 0 that has begun can keep out one of priority 9, and if it had
  been put off, it can come back and displace that one. The alternative is to go by priority first.
- **Is the reserve bytes or speed?** It's both. Bytes of the cap are always held back, and the owner
  may also hold back some of the line's speed.
- **Do next month's free hours come before this month's daytime bytes?** Yes, if the deadline
  allows it, since the spec says that unmetered hours are filled first.
- **How far ahead should it plan?** To the end of the next billing month. A transfer that can't be
  finished by then waits, however late its deadline, so a script has to split one that large.
- **How hard should it look for a place for transfers that can't pause?** It tries four layouts,
  and fits the other transfers around them as well as can be done. So a transfer may wait for data,
  or get daytime bytes, where moving one that can't pause would have helped. Trying every order
  would be too slow beyond a handful of transfers.
- **What if the household overruns while a slot is running?** The slot is kept, and the later ones
  are taken back. So rule 2 is about what's expected up to a minute before a slot starts.
- **Which month pays for a report that runs across the month's end?** It doesn't say when its bytes
  went, so each month is charged all that its part could have carried. No second is counted twice
  (rule 7), but the two charges may add up to more than the report.
- **Should scripts be trusted to keep to their slots?** They aren't, so the server's bytes in a
  report that's partly free are charged too, even if its slot was all in free hours. With hourly
  reports and free hours from 23:30, that's up to half an hour at full speed each night, which can
  send accepted transfers back to waiting. Trusting them would free those bytes, but a late script
  could pass the cap.
- **Does a script stop as soon as it's canceled?** That's assumed, and its bytes are freed at once.
  If someone else cancels it, it may send for another minute, and the month can be short by that
  much. The alternative is to charge every cancel of a running slot for that minute.
- **Do new free hours apply to the past?** Yes. A change to them, or to the zone, is taken for a
  correction, and the month's reports are charged again by it. If the provider really changes them
  partway through a month, the earlier days are then miscounted.
- **Are 10,000 stored transfers enough?** A script that declares one every five minutes gets there
  in just under 35 days, and then any script may be refused. The alternative is to forget them
  sooner.

## Rules that must always hold
1. My transfers together never go faster than the line, less the speed kept for the household.
2. My transfers are never granted bytes that the household is expected to need this month.
3. An accepted transfer's slots add up to its full size, and end by its deadline.
4. A transfer that can't pause gets one unbroken slot, and any part outside free hours is counted.
5. A transfer isn't given daytime bytes when idle free hours would do.
6. A slot that has begun, or is about to, isn't taken away unless I cancel the transfer.
7. No stretch of usage is counted twice, and a stretch that the router missed isn't taken as zero.

## Other rules
- One transfer runs at a time, at all the speed that transfers may have.
- A transfer that can pause gets slots of at most an hour.
- A new slot starts at least a minute from now, and is fixed one to two minutes before it starts.
- When room is short, transfers that have begun come first, then the higher priority, then those
  that are accepted already, and then the older.
- If the room shrinks, a transfer whose slots still fit keeps them, even against an older one of the
  same priority whose slots don't.
- Priority decides who gets room, and not who runs first.
- Slots move when that makes room, saves metered bytes, brings them into this month or speeds them
  up. The plan is brought up to date at every change, and every quarter of an hour.
- `done` means that a transfer's slots are past. A script that missed them declares it again.
- A `missed` transfer shows its last `reason`, which tends to be `not_enough_time` by the end.
- Any script may read or cancel any transfer. Canceling one that's over changes nothing.
- The speed can't be lowered under a slot that's fixed (409 `slot_running`).
- A weekday's estimate is the mean of the household's metered use on that weekday in the last four
  weeks. A day counts if nine tenths of its metered time was reported. With none, it's the guess.
- Metered time that has no report is charged at the estimate, even before the service was set up.
- Traffic that the router doesn't mark as `server_bytes` is taken for the household's. Nothing is
  held back for marked traffic that no script declared, so `margin_bytes` has to cover that.
- A report that's partly in free hours is charged all that its metered part could have carried.
  The estimates count the household's bytes in it the same way.
- A report may end up to a minute in the future, in case the router's clock is ahead.
- A report replaces one that has the same start. Any other overlap refuses its whole batch (409).
- Months and free hours follow `time_zone`. A month that's too short for `reset_day` resets on its
  last day, and when the clocks change, free hours get the shorter reading.
- If the machine's clock goes back, planning stays at the latest time seen until it catches up.
- Reports, and transfers that are over, are forgotten after 35 days. A report that's older when it
  arrives is skipped, and isn't counted in the reply's `stored`.
- At most 200 transfers may be open, and 10,000 stored (409). A batch of reports may take 1 MiB.
