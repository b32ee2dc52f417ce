# Notes

## Rules that must always hold
1. A record that any consumer has read keeps its position and its contents forever. But a new leader
   may be unable to show a record that was read or acknowledged: until each member has fetched from
   it or been dropped, while its set is below the minimum, or for as long as the controller can't be
   reached. It keeps the record, and then shows it at the same position.
2. Consumers see only records that the whole in-sync set holds.
3. Only a member of the recorded in-sync set becomes leader, and an epoch has one leader. A handover
   elects the member that it names and no other, or else changes nothing and says why.
4. Writes are refused while the recorded set is below the minimum, except that a replaced leader
   that can't know it may still append one. No leader ever acknowledges or shows that write. With a
   large enough set, a replaced leader may acknowledge and show a write, but only if the whole set
   still copies it from that leader. Every member then holds it for good.
5. A write that was acknowledged is never lost, and at least the minimum of replicas hold it.
6. One bad replica, even the leader, can't stall the stream while the others make up the minimum. It
   may be slow by any amount, dead, isolated or cut from any other nodes, or have links that keep
   failing and coming back. If the run begins with every replica in the set, the controller has no
   fault of its own, and the producer writes up to 100 values every 50 ms, then the writes that fail
   were all made within one stretch of 3 s, every other write is acknowledged within 3 s, and
   leadership settles. These limits begin again at each handover that goes ahead. One to the bad
   replica may cost two stretches of failed writes: at the handover, and when that replica is
   replaced. With several bad replicas, elections needn't stop. There are two exceptions:
   - A leader that's up, and isn't neglectful by README.md's measure, keeps its place even if writes
     are refused.
   - With a minimum of 1, a leader may drop every follower and go on alone. Nobody can then take
     over, so if it dies, the stream waits for it.
7. A returning replica trims just the records that diverged, and ends up with the leader's log.
8. A crash keeps what a replica had appended.
9. On a sound network, a healthy leader isn't replaced because its followers are dead, or because a
   burst has put them behind. It takes writes again once they've caught up. If no other member of
   the recorded set can take over, the stream waits. There's one exception: followers that keep
   dying within 60 ms of each start may cost a healthy leader its place.
10. Whatever the faults, consumers find each sent value at most once, and in the order sent, with
    none skipped. An acknowledged send is there in full, at the offsets reported, forever.
11. Once the faults and handovers end, every send is acknowledged. Under rule 6's conditions, with
    sends for its writes, none waits over 5 s. A handover that goes ahead starts those 5 s again.
    Rule 6's exceptions apply, and under the first, sends pile up where writes would be refused.
12. The rules about writes, reads and elections hold whatever is sent beside the writes. There's one
    exception: sends of over 3,000 values, or a backlog under a slow leader, can act as a burst, and
    get those writes refused.
13. With a minimum of 2 or more, a leader that dies, or stays cut from its followers, is replaced if
    the other replicas have been healthy throughout and make up the minimum. No earlier load, and no
    crash or isolation of the controller that has ended, prevents that. There's one exception:
    isolations so close together that the leader answers nine pings and a healthy follower none.

## Other rules
- A run begins with r1's election and every replica in the set. The first step is played at 0.1s.
- Every node acts each 20 ms, and a packet takes 2 ms. A follower copies up to 100 records a fetch,
  so a burst of over some 5,000 records puts even healthy followers over 1 s behind for a while.
  But a replica outside the set gets what it lacks from earlier epochs in one piece. It gets all
  that's committed in that way while fewer than the minimum of members are within 500 ms.
- The leader asks to drop a follower that's more than 1 s behind, and commits wait for it until the
  controller has recorded that. The leader keeps time by the fetches that it gets, so a follower
  that's silent is behind even if nothing is written, and a spell with no fetches at all adds to
  every lag.
- A follower is readmitted when it's keeping up and holds all that's committed, so while nothing is
  written, even a very slow follower gets back in.
- A leader is replaced when it has answered no ping from the last 200 ms, or has restarted. The
  member that answered the latest ping wins, and the lowest number wins a tie, except that the
  restarted leader loses it. If no member answers, the stream waits.
- A handover doesn't wait for the named member to catch up, so records that weren't committed may
  be trimmed. Until the old leader hears of it, that one may still acknowledge writes, by rule 4.
- Membership counts at the election. A replica that hears of its election late still begins to lead
  in that epoch, even if it has since been replaced and dropped.
- An election doesn't change the set. The new leader drops the old one if it lags.
- A leader refuses writes from when it asks for a set below the minimum until it hears that a large
  enough one is recorded, or has been kept. If it hears that the smaller set is recorded, it commits
  nothing more until then, but what it had committed can still be read.
- While the controller can't be reached, the leader and the set can't change, but writes and reads
  go on. However, a leader that has asked to change the set can't know whether that was recorded. So
  it may refuse writes, or commit none, until the controller is back.
- If the controller is cut off before anyone hears of its election, ordinary writes are refused
  until it's back, since they go to a recorded leader that doesn't know it leads.
- The producer and the consumer reach any replica that's up, whatever the network's faults, and
  always know the recorded leader.
- The values of one `write` are acknowledged together. If their leader stops leading first, they're
  reported as unconfirmed, and may or may not survive. So is a write that has waited 3 s, if its
  leader has been replaced without hearing of it.
- A send counts in full toward the 3,000 values in hand, even if the leader held some of it already.
  Writes don't count. That limit comes before a refusal, so a send that it holds back is silent.
- A send that a new leader has already committed is acknowledged in the turn after it's taken.
- Each send remembers its own reason for waiting. The same reason from another replica is a new one.
- A packet is lost if its link is down when it arrives, whatever was so when it was sent. After
  `heal`, packets that are on their way keep their delays.
- `restart` of a running node crashes it first.
- A random run ends by healing everything, waiting 5 s and reading the whole log.
