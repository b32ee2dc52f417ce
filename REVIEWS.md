# Reviews

## 2027-01-06, at b3554be
Two bugs, both against rule 6 in NOTES.md. No record that was read or acknowledged was ever lost.
The inputs below use this shell function, which writes 100 values every 50 ms:

    writes() { for _ in $(seq $1); do echo "write $(seq -s ' ' 100)"; echo 'wait 50ms'; done; }

### Bug 1: with a minimum of 2, one bad replica can stop the stream for good
r1 is slightly slow, its links fail for 200 ms of every 500 ms, and after 3 s it dies. r2, r3 and
the controller are healthy throughout.

    {
      for _ in $(seq 6); do
        printf 'slow r1 9ms\ncut r1 r2\ncut r1 r3\n'; writes 4
        printf 'heal\nslow r1 9ms\n'; writes 6
      done
      echo 'crash r1'; writes 1200
    } | tmp/main play -

**Right answer:** r2 or r3 takes over, and writes are acknowledged again within 3 s of the crash.
The run meets rule 6's conditions, and neither exception covers it: the leader isn't up, and the
minimum isn't 1. README.md warns of waiting for a dead leader only with a minimum of 1.

**What it did:** all 1,200 writes of the minute after the crash are refused with `r1 is down`. With
`send` for `write`, 1,218 sends are left waiting, for up to 60.9 s, against rule 12's 5 s. The
stream also stops after 7 or 8 rounds in place of 6.

       3.100s  script      >>> crash r1
       3.111s  controller  changes the in-sync set from {r1 r2 r3} to {r1}
       3.300s  controller  can't elect: no member of {r1} answers

### Bug 2 (minor): one handover can add two stretches of failed writes

    {
      echo 'isolate r1'; writes 20; echo heal; writes 180
      echo 'handover r1'; writes 200
      echo 'isolate r1'; writes 200
    } | tmp/main play -

**Right answer:** by rule 6, with one bad replica and one handover, the writes that fail were made
within two stretches of 3 s. The owner may fairly decide that the rule promises too much here.

**What it did:** they were made in three: at 0.1 to 0.3 s, at 10.1 s, and at 20.1 to 20.3 s.

### For the owner to decide
README.md or NOTES.md allows each of these, but each could hurt a user.
- After one `write` of 6,000 values, `wait 1100ms` and `crash r1`, the set is {r1}. The stream waits
  for r1, though the healthy r2 and r3 hold all that's committed. With a minimum of 1, it's the same
  if r1 dies after 2 s without its followers. A handover can't help in either case.
- After `isolate controller`, `wait 100ms` and `handover r2`, every write and read is refused until
  the controller is back, though r1 was doing well. The operator sees only the usual `elects` line.
- For 200 ms after the controller restarts, a handover elects a member that died a minute ago.
- With r3 dead, handovers between r1 and r2 every 900 ms keep r3 in the set, so nothing is
  committed. A send was still waiting after 54 s of that.
- If r1 is stopped as soon as it has handed over, the new leader may hide a record that was just
  read for about 1 s: `write a`, `wait 40ms`, `read`, `handover r2`, `crash r1`, `wait 900ms`,
  `rewind` and `read` ends with `reads nothing at offset 0`.
- If r1 has bug 1's faults for 30 s and doesn't die, it keeps its place. Of 600 writes, 176 are
  refused, and sends in their place wait for up to 10.7 s.

### What else was tried
- 20,000 random scripts of faults, handovers, writes, sends and reads, on 1 to 6 replicas, judged by
  their output. Records kept their positions, only members were elected, each write had one answer,
  sent values came once and in order, and the logs agreed in the end.
- 20,000 runs with one bad replica whose faults keep changing, half of them with handovers. Eleven
  showed bug 2, and the rest met the time limits of rules 6 and 12.
- 6,000 runs with bursts, and followers and a controller that keep restarting. No healthy leader was
  replaced.
- 3,000 runs of `random --sends`. Each printed what its `--print-script` does when piped to
  `play -`, and its last read had every sent value once, in order.
- An empty script, a byte-order mark, CR LF, `#` and control characters in values, bad handovers,
  times from 1ns to centuries, a link, a pipe, a folder, and the program's own output as a script.
- Wide clusters. Memory grows with the square of the replicas: 2,000 take 6 s and 2.7 GB.
