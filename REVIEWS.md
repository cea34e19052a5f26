# Reviews

## 2027-01-08, of d0bb1de (a transfer names its own speed)
Two bugs, both of which need a clock that goes back. None was found in named speeds.

**Tried on the built server:** 100,000 random changes at mixed speeds, each checked from outside for
overlaps, sizes, deadlines, charges, the cap and idle free hours; 20,000 small plans, for who
displaces whom; over 400 plans of about 200 open transfers, for time; odd speeds, deadlines, names,
zones and free hours; wrong tokens; 32 requests racing with one key; and a kill and a restart.
**On the simulated clock:** counts and cancels during slots, long stops, and clocks that go wrong.

Each case below starts afresh on 1 March 2027 at 09:00, as `with_nights_only` in src/scenes.tests
does: UTC, 2,500,000 bytes a second, free from 00:00 to 06:00, and a cap and a guess of 0. Unless it
says otherwise, transfers can pause, have priority 5 and name no speed.

### Bugs
**1. A clock that goes back can undo a finished transfer, and its bytes are granted again.**
- *Input:* Set the cap to 10 GB. Declare 1 GB that can't pause, due at noon, which gets 09:02:00 to
  09:08:40. Read it at 09:12, when it's `done`. Set the clock back an hour, and read it again. Then
  declare 10 GB that can't pause, at priority 9, due at noon. Put the clock right.
- *Right answer:* The first stays `done`, with its slot, and the second waits with
  `not_enough_data`, since 9 GB is left. NOTES.md says so in rule 6, and in "If the machine's clock
  goes back, planning stays at the latest time seen".
- *What it did:* The first read `accepted` again, and then `waiting`, with no slots. The second was
  accepted from 09:02, ten minutes in the past, so 11 GB was granted under a cap of 10 GB, and
  `left_bytes` read 0. Once the cap was raised, the finished transfer got a new slot.
- A restart with the clock two days behind loses the slot too. In both runs, only reads came between
  the slot's start and the clock's going back, and no quarter hour passed.

**2. A retry declares a second transfer if a clock that was behind is put right in between.**
- *Input:* Restart with the clock 48 hours behind, as a machine may before it has fetched the time.
  Declare 18 GB, due on the 2nd at 06:00, with `idempotency-key: nightly`. Put the clock right, and
  five seconds later send the same request with the same key.
- *Right answer:* The same transfer. README.md says that the key makes a retry safe, and NOTES.md
  that it lasts a day. Only seconds have passed, in real time and in planning time.
- *What it did:* It gave 201 with a new id. The first has 00:00 to 02:00, and its copy has 02:00 to
  04:00.

### For the owner to decide
These are gaps that README.md, NOTES.md or the last closing note allow. Each was seen, and could hurt.
- **A low priority can cost a high one its night.** With a cap of 54 GB, at 23:58, 54 GB at priority
  9, due at noon, gets the free night. Then 54 GB at priority 0 that can't pause, due at 06:00,
  takes the night and moves the first into the morning. At 00:05 the router reports 1 MB for 23:55
  to midnight. The priority 9 ends `missed`, with nothing sent, and the priority 0 is `done`.
- **A slow transfer that can't pause holds the line for weeks.** With a cap of 100 GB, 1 GB at 500
  bytes a second and priority 0 runs from the 2nd to the 25th. Once it has begun, 1 GB at priority
  9, due on the 20th, waits with `not_enough_time`.
- **Differing speeds can cost 25 times the daytime bytes.** With a cap of 100 GB, 2.16 GB at 100,000
  bytes a second and priority 0, due on the 2nd at 06:00, takes the night. Then 54 GB at priority 9,
  due at 07:00, is all metered, starting at once. A swap would have cost 2.16 GB.
- **A count that's one byte short can lose all the coming slots.** 21.6 GB at 500,000 bytes a second
  and priority 9, due on the 3rd at 06:00, has both nights. It counts 10,799,999,999 after the
  first, and goes back to waiting, while a priority 0 is accepted in its place.
- **Among transfers that can't pause, a priority 9 can wait behind a priority 5.** In one of the
  20,000 small plans, it got in, displacing the 5, only when a priority 1 was declared as well.
- **A shorter report erases usage.** 0 bytes for 08:00 to 08:01 replaces 5 GB for 08:00 to 09:00,
  and `used_bytes` falls to 0 with no warning.
- **A clock that's two days ahead for five seconds finishes a backup that never ran.** It reads
  `done` after the clock is put right, and a deadline of tomorrow is refused as past.
- **Shorter free hours don't stop a fixed slot.** Ending them at 01:00, during 45 GB that can't
  pause from 00:00 to 05:00, gives 200, and only `left_bytes` (-36 GB) shows the overrun.
- **200 open transfers come near the limit on CPU time.** Where few can pause, and speeds and
  priorities are mixed, a change took up to 0.76 s with nothing else running. With all cores busy,
  one `PUT /connection` got 422 `over_cpu` after 1.06 s. That didn't happen again.

## 2027-01-08, of 9458fe4 (a second look: the budget, the calendar and the saved data)
One bug. The code hasn't changed since the review above, so its two are still open.

**Tried on the built server:** 400 random histories of reports, in random zones and with random
billing days and free hours, with `/budget`, `/plan` and the pages of `/transfers` compared to a
separate model; data from three older builds; 15 kills while four callers wrote; data that's linked,
in use or damaged; odd report times, keys, ids and cursors; and about 190 queues of 200 transfers,
one of them in a full store, where no change took over 0.65 s.
**On the simulated clock:** a year of free hours in 30 zones whose clocks change, far deadlines, and
a transfer that runs through a clock change, a month's end and 13 restarts.

The cases start as those above do, apart from the three marked *January*, which ran on the real
clock, on the 8th.

### Bug
**A transfer that's due in months spends the cap at once, though idle free nights would do.**
- *Input:* Set the cap to 100 GB. On 25 March at 09:00, with nothing else planned, declare 488.8 GB
  at 500,000 bytes a second, due on 31 December. On the 29th at 09:00, declare 1 GB at priority 9,
  due at 18:00.
- *Right answer:* The first gets no daytime bytes, and the second is accepted. The first needs 46 of
  the 281 idle nights before its deadline. SPEC.md fills "unmetered hours first", and rule 5 says
  "A transfer isn't given daytime bytes when idle free hours would do". With a cap of 0, the same
  transfer waits a week, and is `done` on 17 May with no metered bytes.
- *What it did:* The first got all of March's 100 GB, from 09:02 that day, and ended on 30 April,
  eight months early. The second was `missed`, with `not_enough_data`.
- NOTES.md does say that planning stops at the end of next month. But the only cost that it names is
  that a transfer may wait, while its other exceptions to rule 5 are spelled out.

### For the owner to decide
README.md or NOTES.md allows each of these, or is silent. Each was seen, and could hurt.
- **Without `server_bytes`, transfers get the household's evening.** The guess is 18 GB and the cap
  576 GB, so 18 GB is spare. 18 GB runs in the morning, and 10 GB waits, both due at 23:00. The
  router's hourly reports don't mark the 18 GB, so by 16:00 the 10 GB is accepted too. The household
  then uses just its usual 18 GB, and March is on course for 586 GB. With the bytes marked, the
  10 GB still waits at 16:00. README.md only calls the field optional.
- **A week away erases the reserve** (*January*). With a cap of 620 GB and a guess of 20 GB, nothing
  is spare. If the first seven days of reports are all 0, `household_bytes` is 0 for both months,
  and all 620 GB is on offer.
- **New free hours erase usage that was billed** (*January*). With a cap of 50 GB, 45 GB was used
  between 06:00 and 07:00 on five days. Moving the free hours to 01:00 to 07:00 took `used_bytes` to
  0, and another 45 GB was granted.
- **Low priorities can starve a high one.** With no free hours, a cap of 124 GB and a guess of 4 GB,
  the household uses 2 GB a day. 20 GB at priority 9, due on the 6th, waits until enough is freed,
  and is done. If 7 GB at priority 0 is declared each day, all of those run, and the 9 is `missed`.
- **The owner can't keep speed for the household for days, except by canceling.** With a cap of
  1 TB, 645 GB that can pause, due on the 4th at 08:42, has 72 slots back to back, so one is always
  fixed. Setting `household_bytes_per_second` got 409 `slot_running` every half hour for three days.
- **One impossible report closes next month too** (*January*). 3 TB in five minutes, 4,000 times
  what the line carries, is stored. With a cap of 1 TB and a guess of 20 GB, it took February's
  `left_bytes` from 440 GB to -11,480 GB.
- **A count that arrives out of order spends daytime bytes.** With a cap of 54 GB, 108 GB has two
  nights, and counts 54 GB after the first. An older count of 9 GB then gets it 45 GB of daytime.
- **A script that can't pause, and fails early, loses the night.** 36 GB has 00:00 to 04:00, and is
  due at 06:00. Its count of 0 at 00:05 changes nothing, and at 04:00 there's `not_enough_time`.
- **Transfers that are over can lock every script out.** With 10,000 stored, 9,801 of them canceled,
  one byte at priority 9 got 409 `too_many_stored`, and no route removes any. One script that
  declares every five minutes would reach that within the 35 days.
- **A journal that's cut short loses its changes, and only the log says so.** With the live one cut
  in half, the server started with none of its 20 transfers, and logged that it had removed 35
  bytes. That's the store's library. README.md doesn't mention backups of `DATA`.
