# Notes

## Open questions
- **Must a replaced leader refuse writes too?** A leader that is cut off can't know that it was
  replaced, or that its successor shrank the set below the minimum. It may still append a write to
  its own log. We read "refused" as: the recorded leader turns the write away, and a replaced one
  never acknowledges it or shows it to a consumer. Turning it away as well would need leases, and
  then a controller outage would stop all writes.
- **May a crash lose what a replica had appended?** We assume not. If the only member of the set
  lost its disk, no rule could keep what consumers had read.

## Rules that must always hold
1. A record that any consumer has read keeps its position and its contents forever.
2. Consumers see only records that the whole in-sync set holds.
3. Only a member of the recorded in-sync set becomes leader, and an epoch has one leader.
4. Writes are refused while the in-sync set is below the minimum.
5. A write that was acknowledged is never lost.
6. One slow or dead replica can't stall the stream, as long as the others make up the minimum.
7. A returning replica trims just the records that diverged, and ends up with the leader's log.
