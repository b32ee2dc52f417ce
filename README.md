# insync

A simulated event log that one bad replica can't stall. The leader waits for a changing set of
caught-up followers, and asks a controller to drop or readmit them. If the leader is the one that's
slow or cut off, the controller elects another member instead. Consumers see only records that the
whole set holds, and a returning replica compares epochs to trim what diverged. The command plays
faults in simulated time, and prints set changes, truncations and logs.

## Running it
`stet build` writes the program to tmp/main.

    tmp/main play examples/divergence.txt           # a script; there are more in examples/
    tmp/main random --seed 7 --duration 20s --quiet # random traffic and faults
    tmp/main random --sends                         # with `send` for each `write` that has no `via`
    tmp/main random --replicas 5 --minimum 3 --print-script | tmp/main play -

The same script or seed always gives the same output. `--quiet` leaves out the traffic, so that
`tmp/main play --quiet examples/divergence.txt` begins:

       0.000s  controller  elects r1 for epoch 1, from {r1 r2 r3}
       0.200s  script      >>> isolate r1
       0.400s  controller  elects r2 for epoch 2, from {r1 r2 r3}
       1.422s  controller  changes the in-sync set from {r1 r2 r3} to {r2 r3}

A cluster has 1 to 1000 replicas, whether it's set up by a script or by `--replicas`.
A bad command line, or a script that can't be read or has a mistake, exits with 2 and plays nothing.

## Scripts
A script has one step on each line, and a word that starts with `#` begins a comment. A NODE is
`controller` or a replica, from `r1` up. A TIME is written as `250ms` or `2s`.

| Line | What it does |
|-|-|
| `replicas N`, `minimum N`, `seed N` | Settings, which come first. The defaults are 3, 2 (1 for a single replica) and 1 |
| `wait TIME` | Lets time pass. No other step does |
| `write VALUE...` | Writes one record for each word to the recorded leader, and doesn't retry |
| `send VALUE...` | The same, but the producer retries until each value is in the log exactly once |
| `read`, `rewind` | The consumer reads on from where it was, or goes back to offset 0 |
| `via REPLICA write VALUE...`, `via REPLICA read` | Uses that replica, as a client that's out of date would |
| `crash NODE`, `restart NODE` | Stops a node, or starts it again with only what it had on disk |
| `handover REPLICA` | The controller elects that replica at once, or the operator is told why it can't |
| `isolate NODE`, `cut NODE NODE` | Loses all packets to and from a node, or between two |
| `slow NODE TIME`, `jitter TIME` | Delays a node's packets, or every packet by a random amount |
| `lose N%`, `duplicate N%` | Loses or repeats that share of the packets |
| `heal` | Ends every network fault. Crashed nodes stay down |
| `show` | Prints the logs, as the end of a run does |

## Sends
A write may be refused, or be left unconfirmed, and then it isn't safe to repeat. The producer never
gives up on a send. Sends are numbered from 1, equal values are separate records, and sends can be
mixed with writes. The producer takes a turn at each `send` step and every 20 ms, and deals only
with the recorded leader, oldest send first:
1. It acknowledges each send that this leader has *in hand* and has committed in full. A send is in
   hand at the replica that last took it, until that one crashes or stops leading in that epoch.
2. It offers each send that this leader doesn't have in hand, up to 3,000 values in hand. A larger
   send goes alone. An offer is refused just when a write would be, which ends the turn.

Each record carries the count of sent values up to it, so a leader knows from its own log how much
of a send it has, and appends only the rest. A write may land in between. These lines are from
`tmp/main play examples/send-already-held.txt`:

       0.100s  r1          appends [a] at offset 0 for send 1
       0.130s  producer    send 1 waits: r1 is down
       0.360s  r2          already holds [a] at offset 0 for send 1
       1.400s  producer    send 1 acknowledged: [a] at offset 0

Once a send has been played, the logs are followed by a tally, even with `--quiet`. A wait runs from
the step to its acknowledgment, or to now.

      sends: 2 acknowledged, 0 waiting, longest wait 1.300s

## Handovers
`handover r3` moves leadership before planned maintenance. The step reaches the controller whatever
the network's faults, and the replicas hear of the election from the next ping. It's an election
like any other: writes that the old leader hasn't committed by then are unconfirmed, and sends are
retried. But the old leader hasn't given way, so it can take over again if the new one does badly.

A handover that can't go ahead changes nothing, and isn't tried again. It prints the first of these
reasons that applies, even with `--quiet`:
1. `the controller is down`
2. `r3 is already the leader`, if it's the recorded leader.
3. `r3 isn't answering`, if it isn't *up* as "What's proved" defines that. So a replica that has
   only just died may be elected, and is then replaced as usual.
4. `r3 isn't in the in-sync set`, since it may then lack records that have been read.

This line is from `tmp/main play examples/handover-outsider.txt`:

       1.300s  operator    can't hand over to r3: r3 isn't in the in-sync set

## When too few followers keep up
A leader that asks for a set below the minimum refuses writes. The controller *holds back* that set
if it would drop a follower that may be alive, and the followers that may be alive make up the
minimum. So they stay members, and can take over if the leader dies or is cut off. Once enough of
them are keeping up, as after a burst, the leader withdraws its request and takes writes again. That
prints nothing, and the set needn't change at all.

A follower *may be alive* until it has answered no ping from the last 200 ms, and the leader has
answered nine later pings than it has. The count starts afresh when the controller restarts. So a
controller that has been down or cut off takes nobody for dead on that account, and followers that
really are dead may be dropped later.

## When a leader gives way
A leader that's up *gives way* to another member when all of these hold:
- Its set is below the minimum, or it has asked for one that is. Withdrawing that request doesn't
  save it.
- The other replicas that answer pings make up the minimum.
- With just those that it hasn't neglected, it would fall short.

A follower is *unserved* while the leader doesn't answer its fetches, or is over 20 ms slower than
it at the controller's pings. It's *neglected* once that has lasted over 500 ms in one stretch, or
while it comes to over 500 ms in all within the last second, even if it's being served again.
Neglect counts against the leader until 500 ms after it ends. That total is kept like this:
- The last second ends at the latest ping that the follower has answered. Each ping that it answered
  as unserved adds 20 ms just once, so time spent down or cut from the controller adds nothing.
- A ping that's answered twice is served if either answer says so. An answer that's overtaken by one
  that says the follower is served adds nothing, and nor does a follower's first answer after a
  restart, or after over 200 ms away.
- The total starts afresh at each election, and when the controller restarts.

Each member gets one try. A leader that gave way doesn't take over in this way again until one has
led for 2 s and has enough followers, or the controller restarts. It can still replace a leader that
isn't up. Once every member has had its try, the last stays, and the stream waits. A handover isn't
giving way, and doesn't undo it: a replica that gave way can be named, but still counts as having
given way. The 2 s start again, as at any election.

The controller can't always tell a bad leader from a bad network, so the rule has limits:
- A leader that's up and isn't neglectful by this measure keeps its place, even if writes are
  refused. So does one that keeps enough followers, however its links behave.
- A network that loses or delays packets may cost a healthy leader its place. That's likely during a
  long burst with 40 ms of jitter or more.
- With several bad replicas, elections needn't stop.

**With a minimum of 1, one bad replica can stall the stream.** A leader may then drop every follower
and go on alone. If it dies, the stream waits for it, however healthy the others are
(examples/minimum-one.txt).

## What's proved
These hold for the nodes' real code, for any number of replicas, however packets are lost, delayed,
repeated or reordered, and whenever nodes restart or leadership is handed over. They assume that a
crash keeps a node's disk, and assume nothing about clocks. The claims are in src/cluster.stet,
src/producer.stet, src/sender.stet and src/simulation.stet. They cover the reads, acknowledgments
and handovers that the simulation reports, but not its other reports, or how any is printed.
- A record that a consumer has read, or that the producer has heard acknowledged, stays at its
  position, unchanged, on every member of the recorded in-sync set, from that moment on. No two
  reads find different records at one position. But a new leader may be unable to show such a record
  for a while.
- At least the minimum of replicas hold it too, at that moment and ever after, even if the set
  shrinks.
- The same goes for every record that was ever below a replica's watermark, its count of committed
  records. A watermark never falls.
- Up to any offset of any replica's log, and so as far as any consumer has read, the sent values are
  the first that were sent: each once, in order, with none skipped.
- A send is only acknowledged with a record for each of its values, all committed. So those stay at
  the offsets reported, as above. A leader refuses a sent value just when it would refuse a write,
  and what's said of writes below holds for the sent values that it appends.
- The controller only elects a member of the recorded set. No two replicas lead in one epoch, and
  only the recorded leader leads in the latest one.
- If none of the four reasons under "Handovers" applies, a handover elects the replica that it names
  for the next epoch, and leaves the set as it was. Otherwise it changes nothing, and reports the
  first one. Whether the replica is up goes by the controller's notes, as below.
- While the recorded set is below the minimum, every replica refuses writes, except one that still
  leads in an epoch that has been replaced (see NOTES.md). What that one appends then is never
  committed, acknowledged or read, under any leader. No part of a refused write is stored.
- A replica only ever loses a record that its leader doesn't have at that position, and a restart
  loses none. When a follower hears its leader's answer about the log that it has now, it either
  trims something, or is left with only records that the leader has.

These are proved of each call of the controller, in src/controller.stet. A replica is *up* if it has
answered a ping from the last 200 ms, or the controller restarted within that time. A leader that
says it has restarted isn't up as the leader, but it's still a member that can be elected. The
proofs go by the controller's own notes of who is up and who is neglected. That those notes are
right is partly proved and partly only tested, as the next section says.
- Short of a handover, a leader that's up is only replaced if its set is below the minimum, or it
  has asked for one that is. It must also have neglected a follower that's up, until at most 500 ms
  before the latest ping that this follower answered. That's *giving way*.
- Giving way uses up a *try*, and there are fewer tries than replicas. Tries only come back when the
  controller restarts, when a leader that isn't up is replaced, when one has led for 2 s and isn't
  short of the minimum, or at a handover. That doesn't make elections stop: with several bad
  replicas, tries can keep coming back.
- A follower's answer to a ping never begins neglect, or adds to its total of unserved time, if the
  leader has answered its fetch and is as quick at pings, or if the follower has been away. A leader
  answers every fetch in its epoch, however far behind the follower is (src/replica.stet).
- That total only counts pings that the follower answered, each once, from its last second and since
  the latest election or restart. A total of over 500 ms is always noted as neglect.
- A handover starts the measure of neglect afresh, and doesn't change who has given way.
- If the leader isn't up and a member of the set is, the next tick holds an election. Only a replica
  that's up is elected. A leader only succeeds itself if it has answered a later ping than every
  other member.
- When the leader's request to change the set arrives, is up to date and meets the minimum, the
  controller records it. Only a request from the leader ever changes the set.
- One that's below the minimum is held back just as "When too few followers keep up" says. Only the
  leader's answers count toward the nine pings, each once. If the leader withdraws the request, the
  controller settles it at once, unless that leader has neglected a follower that's up.

## What's only tested
- That anything gets done: a write or a send is acknowledged, a slow or dead follower is
  dropped, is readmitted once it catches up, and all logs agree after the faults end. A cluster that
  never committed would meet the claims above.
- That the leader asks to drop a follower just when it's 1 s behind, and withdraws too small a set
  once enough keep up. A leader that dropped healthy followers would meet the claims too.
- That one bad replica doesn't stall the stream, within the limits of rule 6 in NOTES.md.
  src/stalls.tests tries every minimum and every set of cuts for up to five replicas, and a range of
  delays and loads. It also tries a replica that keeps restarting, links that keep failing, and
  faults that get worse, move or lift for a moment. It plays each run again with sends, none of
  which may wait over 5 s. Some runs have handovers too, after each of which the limits begin again.
- That a leader that dies or stays cut off is replaced, as rule 13 says. src/takeover.tests first
  draws bursts, backlogs of sends, faults of that leader, and crashes and isolations of the
  controller, for three to five replicas.
- That the controller keeps its notes right: it takes the leader to have restarted just when the
  leader says so, takes every follower to be up after its own restart, measures an unserved stretch
  from when it began, adds every unserved ping to the total, and does count the leader's answers
  against a silent follower.
- That a neglectful leader does give way, and that one that has handed over can take over again.
- That a healthy leader's packets arrive in time for the controller to see it as healthy, so that it
  keeps its place through a whole run with dead followers or a burst, or with followers that keep
  restarting (but see the exception to rule 9 in NOTES.md). And that elections stop under any set
  of cuts between up to four replicas.
- That the producer hears exactly once about each write, and when one is reported as unconfirmed.
- What each turn of the producer does with its sends: the limit of 3,000, when it says that one
  waits, which part was already held, and that each is acknowledged once. These are compared with a
  slow model, src/send_model.tests. The tally is only tested too.
- The network, the scripts and the printed output, including what it says a truncation removed.

Indexes and counters are checked at run time.

## The code
| In src/ | |
|-|-|
| log, protocol | Comparing epochs, and the messages |
| controller, replica, leader | The rules that each node follows. They do no input or output |
| controller/ | Who is alive, who is neglected, elections, and changes to the set |
| cluster | The nodes and the packets between them, with the claims about the whole |
| safety/ | The proof. Read history, fence, sequence, moves, nodes and steps, in that order |
| producer | When a write is acknowledged, and when it's given up on |
| sender | The producer's turns, which retry each send |
| network, simulation | Delays and faults, time, and the consumer |
| script, chaos, report, main | Reading and making up scripts, and printing |
