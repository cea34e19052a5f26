# Notes

## Open questions
- **Is an acceptance final?** The spec wants every accepted transfer to finish, the household's
  reserve left alone, and priorities. When those collide, a transfer goes back to waiting: it stops
  being accepted, rather than staying accepted with too few slots. That happens if the household
  uses more than expected, if the owner changes the connection, or if a higher priority needs the
  room before it has begun.
- **Is the reserve bytes or speed?** It's both. Bytes of the cap are always held back, and the owner
  may also hold back some of the line's speed.
- **Do next month's free hours come before this month's daytime bytes?** Yes, if the deadline
  allows it, since the spec says that unmetered hours are filled first.

## Rules that must always hold
1. My transfers together never go faster than the line, less the speed kept for the household.
2. My transfers are never granted bytes that the household is expected to need this month.
3. An accepted transfer's slots add up to its full size, and end by its deadline.
4. A transfer that can't pause gets one unbroken slot, and any part outside free hours is counted.
5. A transfer isn't given daytime bytes when idle free hours would do.
6. A slot that has begun, or is about to, isn't taken away unless I cancel the transfer.
7. No stretch of usage is counted twice, and a stretch that the router missed isn't taken as zero.
