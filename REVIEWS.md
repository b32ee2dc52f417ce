# Reviews

## 2027-01-06, at b3554be
Two bugs, both against rule 6 in NOTES.md. No record that was read or acknowledged was ever lost.
The inputs below use this shell function, which writes 100 values every 50 ms:

    writes() { for _ in $(seq $1); do echo "write $(seq -s ' ' 100)"; echo 'wait 50ms'; done; }

### Bug 1: with a minimum of 2, one bad replica can stop the stream for good
r1 is slightly slow, its links fail for 200 ms of every 500 ms, and after 3 s it dies. r2, r3 and
the controller are healthy throughout.

    {
      for _ in $(seq 6); do
        printf 'slow r1 9ms\ncut r1 r2\ncut r1 r3\n'; writes 4
        printf 'heal\nslow r1 9ms\n'; writes 6
      done
      echo 'crash r1'; writes 1200
    } | tmp/main play -

**Right answer:** r2 or r3 takes over, and writes are acknowledged again within 3 s of the crash.
The run meets rule 6's conditions, and neither exception covers it: the leader isn't up, and the
minimum isn't 1. README.md warns of waiting for a dead leader only with a minimum of 1.

**What it did:** all 1,200 writes of the minute after the crash are refused with `r1 is down`. With
`send` for `write`, 1,218 sends are left waiting, for up to 60.9 s, against rule 12's 5 s. The
stream also stops after 7 or 8 rounds in place of 6.

       3.100s  script      >>> crash r1
       3.111s  controller  changes the in-sync set from {r1 r2 r3} to {r1}
       3.300s  controller  can't elect: no member of {r1} answers

### Bug 2 (minor): one handover can add two stretches of failed writes

    {
      echo 'isolate r1'; writes 20; echo heal; writes 180
      echo 'handover r1'; writes 200
      echo 'isolate r1'; writes 200
    } | tmp/main play -

**Right answer:** by rule 6, with one bad replica and one handover, the writes that fail were made
within two stretches of 3 s. The owner may fairly decide that the rule promises too much here.

**What it did:** they were made in three: at 0.1 to 0.3 s, at 10.1 s, and at 20.1 to 20.3 s.

### For the owner to decide
README.md or NOTES.md allows each of these, but each could hurt a user.
- After one `write` of 6,000 values, `wait 1100ms` and `crash r1`, the set is {r1}. The stream waits
  for r1, though the healthy r2 and r3 hold all that's committed. With a minimum of 1, it's the same
  if r1 dies after 2 s without its followers. A handover can't help in either case.
- After `isolate controller`, `wait 100ms` and `handover r2`, every write and read is refused until
  the controller is back, though r1 was doing well. The operator sees only the usual `elects` line.
- For 200 ms after the controller restarts, a handover elects a member that died a minute ago.
- With r3 dead, handovers between r1 and r2 every 900 ms keep r3 in the set, so nothing is
  committed. A send was still waiting after 54 s of that.
- If r1 is stopped as soon as it has handed over, the new leader may hide a record that was just
  read for about 1 s: `write a`, `wait 40ms`, `read`, `handover r2`, `crash r1`, `wait 900ms`,
  `rewind` and `read` ends with `reads nothing at offset 0`.
- If r1 has bug 1's faults for 30 s and doesn't die, it keeps its place. Of 600 writes, 176 are
  refused, and sends in their place wait for up to 10.7 s.

### What else was tried
- 20,000 random scripts of faults, handovers, writes, sends and reads, on 1 to 6 replicas, judged by
  their output. Records kept their positions, only members were elected, each write had one answer,
  sent values came once and in order, and the logs agreed in the end.
- 20,000 runs with one bad replica whose faults keep changing, half of them with handovers. Eleven
  showed bug 2, and the rest met the time limits of rules 6 and 12.
- 6,000 runs with bursts, and followers and a controller that keep restarting. No healthy leader was
  replaced.
- 3,000 runs of `random --sends`. Each printed what its `--print-script` does when piped to
  `play -`, and its last read had every sent value once, in order.
- An empty script, a byte-order mark, CR LF, `#` and control characters in values, bad handovers,
  times from 1ns to centuries, a link, a pipe, a folder, and the program's own output as a script.
- Wide clusters. Memory grows with the square of the replicas: 2,000 take 6 s and 2.7 GB.

## 2027-01-06, a second review, at 8c79db6
This one looked at sends mixed with writes, and at faults of the controller. It found three more
bugs. Each stops the stream while enough replicas are healthy. The inputs use `writes` from above,
and this function, which cuts r1 from its followers:

    cuts() { printf 'cut r1 r2\ncut r1 r3\n'; }

### Bug 3: during a backlog of sends, one bad leader can stop the stream for good
10,000 sends of one value are still draining, beside the writes, when r1 is cut from its followers.
That's the only fault.

    { seq -f 'send v%g' 10000; writes 40; cuts; writes 1200; } | tmp/main play -

**Right answer:** r2 or r3 takes over, and the writes that fail were made within one stretch of 3 s.
The writes meet rule 6's conditions, and by rule 13, sends weaken no rule about writes or elections.
Neither exception applies, since r1 is neglectful and the minimum is 2. Without the sends, r2 takes
over and 21 writes fail. Without the cuts, none fails.

**What it did:** r1 leads to the end, though it's cut off. Of the next minute's 1,200 writes, 1,197
are refused and none is acknowledged, and 2,400 sends are left waiting for 62 s.

       2.100s  script      >>> cut r1 r3
       2.222s  controller  changes the in-sync set from {r1 r2 r3} to {r1}

With `slow r1 80ms` for the cuts, writes fail for about 9 s. With 30,000 sends and the cuts at 5 s,
writes of 70 values are enough to stop the stream, but writes of 50 aren't.

### Bug 4: if the controller is cut off for 250 ms, a bad leader may never be replaced
r1 is cut from its followers. 800 ms later the controller is isolated, and 250 ms later it's back.

    {
      cuts; writes 16
      echo 'isolate controller'; writes 5
      echo heal; cuts; writes 1200
    } | tmp/main play -

**Right answer:** r2 or r3 takes over once the controller is back. There's one bad replica, it's
neglectful, and the run begins as rule 6 asks. If the controller is crashed for those same 250 ms,
r2 is elected at 1.680s, and 1,189 writes are acknowledged.

**What it did:** r1 leads to the end, and all 1,200 writes of the next minute are refused. A
`handover r2` is refused too. It's the same with writes of one value, and with an isolation of
500 ms from 0.5 s, of 2 s from 0.6 s, or of 5 s from the start.

       1.150s  script      >>> cut r1 r3
       1.162s  controller  changes the in-sync set from {r1 r2 r3} to {r1}

### Bug 5 (minor): while the controller is down, a replica outside the set can stop all commits
r3 has been dropped. While the controller is down, it comes back for 200 ms and dies again.

    {
      printf 'crash r3\nwait 2s\ncrash controller\nrestart r3\nwait 200ms\ncrash r3\n'
      writes 1200
    } | tmp/main play -

**Right answer:** NOTES.md says that while the controller is down, writes and reads go on. The
recorded set is {r1 r2}, and both are healthy. If r3 stays dead, all 1,200 writes are acknowledged.
The owner may fairly decide that the note promises too much here, since r1 can't know whether its
request to readmit r3 was recorded.

**What it did:** no write gets any answer. r1 and r2 end with `120,000 records, 0 committed`.

### Bug 1 doesn't need r1 to die
Here r1 is 9 ms slow, and its links fail twice for 450 ms, and then for good. It stays up, and leads
the set {r1} to the end. All 1,200 writes of the last minute are refused.

    {
      for _ in 1 2; do
        echo 'slow r1 9ms'; cuts; writes 9
        printf 'heal\nslow r1 9ms\n'; writes 11
      done
      cuts; writes 1200
    } | tmp/main play -

### For the owner to decide
README.md or NOTES.md allows each of these, but each could hurt a user.
- While the controller is down, one `write` of 6,000 values has every later write refused with `too
  few replicas in sync`, though all three are in the set and have caught up.
- With no fault, 20 sends of 4,000 values beside `writes 400` get 62 of those writes refused.
- With `slow r1 9ms`, a backlog of 100,000 sends swamps the followers despite the limit of 3,000. Of
  800 writes of one value, one every 50 ms, 440 are refused, and r1 keeps its place.
- Packets that were delayed before a `heal` can cost a healthy leader its place after it. With
  `slow controller 5s`, `wait 4s`, `heal`, `wait 2s` and a `write` of 6,000 values, r1 is replaced,
  and the last 900 values are trimmed.
- A new leader may hide a record that was read for as long as the controller is down, where NOTES.md
  says "briefly": `write a`, `wait 40ms`, `read`, `crash r1`, `wait 300ms`, `crash controller`,
  `wait 1m`, `rewind` and `read` ends with `reads nothing at offset 0`.
- With a minimum of 1, a lone leader needn't die to stall the stream. If its followers return while
  it's cut from the controller, and it's then isolated, it takes writes and commits none.

### What else was tried
These runs were judged by their waits, failed writes and elections. The positions of records weren't
checked again.
- 1,000 runs with a backlog of sends beside writes, and up to one fault or handover. Two showed
  bug 3. In 25 more, a leader that was 9 or 10 ms slow kept its place while writes were refused.
- 21,500 runs with one bad replica and a healthy controller: faults in stages, a fault just as a
  follower is readmitted, and short spikes of delay. All met the time limits of rules 6 and 12.
- 2,000 rounds of maintenance, each with a handover, a crash and a restart for each of 3 to 5
  replicas. Every handover went ahead, there was no other election, and no send waited over 5 s.
- 3,000 runs with followers that die 61 to 150 ms after each start. The leader kept its place.
- Missing, repeated and out-of-range options, the largest seed, settings in odd orders, Unicode
  spaces and direction marks in values, 100% loss, a day with no traffic, and output to a full disk.
