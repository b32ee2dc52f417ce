# Notes

## Open questions
- Rule 15 has an exception that its ticket doesn't give. If the controller is isolated again and
  again, just as the followers' pings arrive but not a slow leader's, it hears what it would if
  they were dead. The only cure would be never to drop dead followers below the minimum, which the
  old cases do. Is the exception all right?

## Rules that must always hold
1. A record that any consumer has read keeps its position and its contents forever. A new leader
   whose set is below the minimum may be unable to show a record that was read or acknowledged. It
   keeps the record, and shows it at the same position once the set recovers. Any new leader may
   also hide such a record for as long as the controller can't be reached.
2. Consumers see only records that the whole in-sync set holds.
3. Only a member of the recorded in-sync set becomes leader, even by a handover, and an epoch has
   one leader.
4. Writes are refused while the in-sync set is below the minimum, except as rule 8 says.
5. A write that was acknowledged is never lost, and at least the minimum of replicas hold it.
6. One bad replica, even the leader, can't stall the stream while the others make up the minimum. It
   may be slow by any amount, dead, isolated or cut from any other nodes, or have links that keep
   failing and coming back. If the run begins with every replica in the set, the controller has no
   fault of its own, and the producer writes up to 100 values every 50 ms, then the writes that fail
   were all made within one stretch of 3 s, every other write is acknowledged within 3 s, and
   leadership settles. These limits begin again at each handover that goes ahead. One to the bad
   replica may cost two stretches of failed writes: at the handover, and when that replica is
   replaced. With several bad replicas, elections needn't stop. There are two exceptions:
   - A leader that's up, and isn't neglectful by README.md's measure, keeps its place even if writes
     are refused.
   - With a minimum of 1, a leader may drop every follower and go on alone. Nobody can then take
     over, so if it dies, the stream waits for it.
7. A returning replica trims just the records that diverged, and ends up with the leader's log.
8. A replaced leader that can't know it may append a write. It may acknowledge and show that write
   only if the whole set still copies it from that leader. Every member then holds it for good.
   If the recorded set was below the minimum at the time, no leader ever acknowledges or shows it.
9. A crash keeps what a replica had appended.
10. On a sound network, a healthy leader isn't replaced because its followers are dead, or because a
    burst has put them behind. It takes writes again once they've caught up. If no other member of
    the recorded set can take over, the stream waits. There's one exception: followers that keep
    dying within 60 ms of each start may cost a healthy leader its place.
11. Whatever the faults, consumers find each sent value at most once, and in the order sent, with
    none skipped. An acknowledged send is there in full, at the offsets reported, forever.
12. Once the faults and handovers end, every send is acknowledged. Under rule 6's conditions, with
    sends for its writes and with its exceptions, none waits over 5 s. A handover that goes ahead
    starts those 5 s again.
13. Sends weaken no rule about writes, reads or elections. There's one exception: sends of over
    3,000 values, or a backlog under a slow leader, can act as a burst, and get the writes beside
    them refused.
14. A handover elects the replica that it names and no other, or else changes nothing and says why.
    One to a replica outside the set is refused.
15. With a minimum of 2 or more, a leader that dies, or stays cut from its followers, is replaced if
    the other replicas have been healthy throughout and make up the minimum. No earlier load, and no
    crash or isolation of the controller that has ended, prevents that. There's one exception:
    isolations so close together that the leader answers nine pings and a healthy follower none.

## Other rules
- A run begins with r1's election and every replica in the set. The first step is played at 0.1s.
- Every node acts each 20 ms, and a packet takes 2 ms. A follower copies up to 100 records a fetch,
  so a burst of over some 5,000 records puts even healthy followers over 1 s behind for a while.
  But a replica outside the set gets what it lacks from earlier epochs in one piece. It gets all
  that's committed in that way while fewer than the minimum of members are within 500 ms.
- The leader asks to drop a follower that's more than 1 s behind, and commits wait for it until the
  controller has recorded that. The leader keeps time by the fetches that it gets, so a follower
  that's silent is behind even if nothing is written, and a spell with no fetches at all adds to
  every lag.
- A follower is readmitted when it's keeping up and holds all that's committed, so while nothing is
  written, even a very slow follower gets back in.
- A leader is replaced when it has answered no ping from the last 200 ms, or has restarted. The
  member that answered the latest ping wins, and the lowest number wins a tie, except that the
  restarted leader loses it. If no member answers, the stream waits.
- The last second of README.md's measure of neglect ends at the latest ping that the follower has
  answered. Neglect lasts for as long as the total is over 500 ms, even if the follower is being
  served again.
- A ping that's answered twice is served if either answer says so. An answer that's overtaken by
  one that says the follower is served adds nothing, and nor does a follower's first answer after a
  restart, or after over 200 ms away.
- A leader gives way to another member when all of these hold: its set is below the minimum, or it
  has asked for one that is; the other replicas that answer pings make up the minimum; and with just
  those that it hasn't neglected, it would fall short. Neglect counts until 500 ms after it ends.
- A leader that gave way doesn't take over in this way again until one has led for 2 s and has
  enough followers. Once every member has had its try, the last stays, and the stream waits.
- A handover isn't giving way, and doesn't undo it. A replica that gave way can be named, but still
  counts as having given way. The 2 s above start again, as at any election.
- A handover doesn't wait for the named member to catch up, so records that weren't committed may
  be trimmed. Until the old leader hears of it, that one may still acknowledge writes, by rule 8.
- Membership counts at the election. A replica that hears of its election late still begins to lead
  in that epoch, even if it has since been replaced and dropped.
- An election doesn't change the set. The new leader drops the old one if it lags.
- A leader refuses writes from when it asks for a set below the minimum until it hears that a large
  enough one is recorded, or has been kept. If it hears that the smaller set is recorded, it commits
  nothing more until then, but what it had committed can still be read.
- A leader withdraws a request that's held back once it has enough followers that are keeping up.
  That prints nothing, and doesn't save a leader that has to give way.
- Even with a large enough set, a new leader may show fewer records than the old one did, until each
  member has fetched from it or been dropped.
- While the controller can't be reached, the leader and the set can't change, but writes and reads
  go on. However, a leader that has asked to change the set can't know whether that was recorded. So
  it may refuse writes, or commit none, until the controller is back.
- If the controller is cut off before anyone hears of its election, ordinary writes are refused
  until it's back, since they go to a recorded leader that doesn't know it leads.
- The producer and the consumer reach any replica that's up, whatever the network's faults, and
  always know the recorded leader. Only sends are retried.
- The values of one `write` are acknowledged together. If their leader stops leading first, they're
  reported as unconfirmed, and may or may not survive. So is a write that has waited 3 s, if its
  leader has been replaced without hearing of it.
- A send counts in full toward the 3,000 values in hand, even if the leader held some of it already.
  Writes don't count. That limit comes before a refusal, so a send that it holds back is silent.
- A send that a new leader has already committed is acknowledged in the turn after it's taken.
- Under a leader that keeps its place by rule 6's first exception, sends pile up where writes would
  be refused, so they may wait for over 5 s.
- Each send remembers its own reason for waiting. The same reason from another replica is a new one.
- A packet is lost if its link is down when it arrives, whatever was so when it was sent. After
  `heal`, packets that are on their way keep their delays.
- `restart` of a running node crashes it first.
- A random run ends by healing everything, waiting 5 s and reading the whole log.
