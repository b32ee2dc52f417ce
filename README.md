# insync

This program simulates an event log that's copied to several servers, called *replicas*. It's for a
team that wants a stream of events that one slow replica can't stall, and wants to see how such a
log copes with crashes and a bad network. You give it a script of writes and faults. It plays them
in simulated time, and prints what each server did and what its log holds at the end.

One replica is the *leader*. It takes records from a *producer*, and the others, its *followers*,
copy them. The replicas that are keeping up are the *members* of the *in-sync set*. A record is
*committed* once they all hold it. Only then is the producer told that it's *acknowledged*, and only
then can a *consumer* read it. If the set has fewer members than a *minimum* that you choose, writes
are refused.

A separate *controller* records who leads and who is in the set, and *pings* each replica to see
whether it's alive. The leader asks it to drop a follower that falls behind, and to let that one
back in once it has caught up. If the leader is the one that's dead, slow or cut off, the controller
elects another member. Each election begins a numbered term called an *epoch*, and each record
carries the epoch in which it was written. A replica that returns compares its epochs with the
leader's, and *truncates* its log where the two diverge.

## Running it
This script is examples/cut-off-leader.txt. It uses the default of three replicas, r1 to r3, and a
minimum of two.

    # r1 is cut off, takes a write that nobody copies, and trims it when it returns.
    write a
    wait 100ms
    isolate r1
    write lost
    wait 400ms
    write b
    wait 1s
    heal
    wait 200ms
    read

Build the program, and then play the script:

    stet build
    tmp/main play examples/cut-off-leader.txt

The second command prints this, where an *offset* is a record's position in the log:

       0.000s  controller  elects r1 for epoch 1, from {r1 r2 r3}
       0.002s  r1          leads in epoch 1
       0.002s  r2          follows r1 in epoch 1
       0.002s  r3          follows r1 in epoch 1
       0.100s  r1          appends [a] at offset 0
       0.140s  r1          commits through offset 0
       0.140s  producer    [a] at offset 0 acknowledged
       0.200s  script      >>> isolate r1
       0.200s  r1          appends [lost] at offset 1
       0.400s  controller  elects r2 for epoch 2, from {r1 r2 r3}
       0.402s  r2          leads in epoch 2
       0.402s  r3          follows r2 in epoch 2
       0.600s  r2          appends [b] at offset 1
       1.200s  r1          asks for the in-sync set {r1}
       1.420s  r2          asks for the in-sync set {r2 r3}
       1.422s  controller  changes the in-sync set from {r1 r2 r3} to {r2 r3}
       1.460s  r2          commits through offset 1
       1.460s  producer    [b] at offset 1 acknowledged
       1.600s  script      >>> heal
       1.602s  r1          follows r2 in epoch 2
       1.602s  producer    [lost] at offset 1 unconfirmed: r1 stopped leading
       1.624s  r1          truncates [lost] at offset 1: the leader's epoch 1 ends at offset 0
       1.680s  r2          asks for the in-sync set {r1 r2 r3}
       1.682s  controller  changes the in-sync set from {r2 r3} to {r1 r2 r3}
       1.800s  consumer    reads [a b] at offsets 0-1 from r2

    At 1.800s: epoch 2, leader r2, in sync {r1 r2 r3}, minimum 2
      r1: following r2 in epoch 2, 2 records, 2 committed
          offset 0, epoch 1: a
          offset 1, epoch 2: b
      r2: leading in epoch 2, 2 records, 2 committed
          the same log as r1
      r3: following r2 in epoch 2, 2 records, 2 committed
          the same log as r1

The controller replaced r1, and `b` was committed once r1 had been dropped from the set. When r1
came back, it truncated `lost`, which was never acknowledged or read. All three logs end up the
same.

There are more scripts in examples/, and the program can also make one up:

    tmp/main random --seed 7 --duration 20s --quiet # random traffic and faults
    tmp/main random --sends                         # with `send` for each `write` that has no `via`
    tmp/main random --replicas 5 --minimum 3 --print-script | tmp/main play -

The same script or seed always gives the same output. `--quiet` leaves out the traffic, and keeps
the faults, elections, changes to the set, truncations and logs. A cluster has 1 to 1000 replicas. A
bad command line, or a script that can't be read or has a mistake, exits with 2 and plays nothing.

## What's proved
The three rules in SPEC.md are proved:
1. **Only a member of the recorded in-sync set becomes leader,** and no two replicas lead in one
   epoch.
2. **Writes are refused while that set is below the minimum,** and no part of a refused write is
   stored. The exception is a replaced leader that hasn't heard the news. What it appends then is
   never committed, acknowledged or read.
3. **A record that any consumer has read keeps its position and its contents forever.** Every member
   holds it from then on, and so do at least the minimum of replicas. No two reads disagree. But a
   new leader may be unable to show such a record for a while (rule 1 in NOTES.md).

You can also rely on these:
- A record that was committed or acknowledged is kept just as one that was read is.
- A replica only ever loses a record that its leader doesn't have at that position.
- Values from `send` are in each log at most once, in order, with none skipped. A send is only
  acknowledged once all of it is committed.
- A handover elects the replica that it names, or changes nothing and gives the first reason.
- Short of a handover, a leader that's up is only replaced if it has restarted, or has too few
  followers and has neglected one. One that isn't up is replaced at the controller's next tick, if a
  member is up.
- The set only changes when the leader asks. An up-to-date request is recorded when it arrives,
  unless it's held back as "When too few followers keep up" says.

The proofs are about the nodes' real code, for any number of replicas, however packets are lost,
delayed, repeated or reordered, and whenever nodes restart or leadership is handed over. They assume
that a crash keeps a node's disk, and assume nothing about clocks. They cover the reads,
acknowledgments and handovers that the simulation reports, but not its other reports, or how any is
printed. Who is up and who is neglected go by the controller's own notes, which are only partly
proved to be right. Indexes and counters are checked at run time.

`stet prove --list-claims` lists the exact claims. Those about records are in src/cluster.stet and
src/simulation.stet, and those about leaders and the set are in src/controller.stet and
src/controller/.

## What's only tested
- Nothing proves that the stream makes progress. Tests show that writes and sends are acknowledged,
  that a follower is dropped just when it's 1 s behind and let back in once it catches up, that a
  leader withdraws too small a set, and that all logs agree after the faults end.
- One bad replica doesn't stall the stream, within the limits of rules 6 and 11 in NOTES.md.
  src/stalls.tests tries every minimum and every set of cuts for up to five replicas, and a range of
  delays, loads, restarts, changing faults and handovers.
- A leader that dies or stays cut off is replaced whatever came before, as rule 13 says.
  src/takeover.tests tries that for three to five replicas.
- The controller keeps its notes of restarts, silence and neglect right, and a neglectful leader
  does give way. One that has handed over can take over again.
- A healthy leader keeps its place through a burst, or while its followers die or restart, within
  the limits of rule 9. Elections stop under any cuts between up to four replicas, but with several
  bad replicas they needn't.
- The producer hears exactly once about each write, and is told at the right time that one is
  unconfirmed. Its turns are as "Sends" says, and acknowledge each send once. They're compared with
  a slow model, src/send_model.tests.
- The network, the scripts and all that's printed are only tested, including the tally of sends and
  what a truncation is said to have removed.

## Scripts
A script has one step on each line, and a word that starts with `#` begins a comment. A NODE is
`controller` or a replica, from `r1` up. A TIME is written as `250ms` or `2s`.

| Line | What it does |
|-|-|
| `replicas N`, `minimum N`, `seed N` | Settings, which come first. The defaults are 3, 2 (1 for a single replica) and 1 |
| `wait TIME` | Lets time pass. No other step does |
| `write VALUE...` | Writes one record for each word to the recorded leader, and doesn't retry |
| `send VALUE...` | The same, but the producer retries until each value is in the log exactly once |
| `read`, `rewind` | The consumer reads on from where it was, or goes back to offset 0 |
| `via REPLICA write VALUE...`, `via REPLICA read` | Uses that replica, as a client that's out of date would |
| `crash NODE`, `restart NODE` | Stops a node, or starts it again with only what it had on disk |
| `handover REPLICA` | The controller elects that replica at once, or the operator is told why it can't |
| `isolate NODE`, `cut NODE NODE` | Loses all packets to and from a node, or between two |
| `slow NODE TIME`, `jitter TIME` | Delays a node's packets, or every packet by a random amount |
| `lose N%`, `duplicate N%` | Loses or repeats that share of the packets |
| `heal` | Ends every network fault. Crashed nodes stay down |
| `show` | Prints the logs, as the end of a run does |

## Sends
A write may be refused, or be left unconfirmed, and then it isn't safe to repeat. The producer never
gives up on a send. Sends are numbered from 1, equal values are separate records, and sends can be
mixed with writes. The producer takes a turn at each `send` step and every 20 ms, and deals only
with the recorded leader, oldest send first:
1. It acknowledges each send that this leader has *in hand* and has committed in full. A send is in
   hand at the replica that last took it, until that one crashes or stops leading in that epoch.
2. It offers each send that this leader doesn't have in hand, up to 3,000 values in hand. A larger
   send goes alone. An offer is refused just when a write would be, which ends the turn.

Each record carries the count of sent values up to it, so a leader knows from its own log how much
of a send it has, and appends only the rest. A write may land in between. These lines are from
`tmp/main play examples/send-already-held.txt`:

       0.100s  r1          appends [a] at offset 0 for send 1
       0.130s  producer    send 1 waits: r1 is down
       0.360s  r2          already holds [a] at offset 0 for send 1
       1.400s  producer    send 1 acknowledged: [a] at offset 0

Once a send has been played, the logs are followed by a tally, even with `--quiet`. A wait runs from
the step to its acknowledgment, or to now.

      sends: 2 acknowledged, 0 waiting, longest wait 1.300s

## Handovers
`handover r3` moves leadership before planned maintenance. The step reaches the controller whatever
the network's faults, and the replicas hear of the election from the next ping. It's an election
like any other: writes that the old leader hasn't committed by then are unconfirmed, and sends are
retried. But the old leader hasn't given way, so it can take over again if the new one does badly.

A handover that can't go ahead changes nothing, and isn't tried again. It prints the first of these
reasons that applies, even with `--quiet`:
1. `the controller is down`
2. `r3 is already the leader`, if it's the recorded leader.
3. `r3 isn't answering`, if it isn't *up*. A replica is up if it has answered a ping from the last
   200 ms, or the controller restarted within that time. So a replica that has only just died may be
   elected, and is then replaced as usual.
4. `r3 isn't in the in-sync set`, since it may then lack records that have been read.

This line is from `tmp/main play examples/handover-outsider.txt`:

       1.300s  operator    can't hand over to r3: r3 isn't in the in-sync set

## When too few followers keep up
A leader that asks for a set below the minimum refuses writes. The controller *holds back* that set
if it would drop a follower that may be alive, and the followers that may be alive make up the
minimum. So they stay members, and can take over if the leader dies or is cut off. Once enough of
them are keeping up, as after a burst, the leader withdraws its request and takes writes again. That
prints nothing, and the set needn't change at all.

A follower *may be alive* until it has answered no ping from the last 200 ms, and the leader has
answered nine later pings than it has. The count starts afresh when the controller restarts. So a
controller that has been down or cut off takes nobody for dead on that account, and followers that
really are dead may be dropped later.

## When a leader gives way
A leader that's up, and hasn't restarted, *gives way* to another member when all of these hold:
- Its set is below the minimum, or it has asked for one that is. Withdrawing that request doesn't
  save it.
- The other replicas that answer pings make up the minimum.
- With just those that it hasn't neglected, it would fall short.

A follower is *unserved* while the leader doesn't answer its fetches of records, or is over 20 ms
slower than it at the controller's pings. It's *neglected* once that has lasted over 500 ms in one
stretch, or while its total within the last second is over 500 ms, even if it's being served again.
Neglect counts against the leader until 500 ms after it ends. The total is kept like this:
- The last second ends at the latest ping that the follower has answered. Each ping that it answered
  as unserved adds 20 ms just once, so time spent down or cut from the controller adds nothing.
- A ping that's answered twice is served if either answer says so. An answer that's overtaken by one
  that says the follower is served adds nothing, and nor does a follower's first answer after a
  restart, or after over 200 ms away.
- The total starts afresh at each election, and when the controller restarts.

Each member gets one try. A leader that gave way doesn't take over in this way again until one has
led for 2 s and has enough followers, or the controller restarts. It can still replace a leader that
isn't up. Once every member has had its try, the last stays, and the stream waits. A handover isn't
giving way, and doesn't undo it: a replica that gave way can be named, but still counts as having
given way. The 2 s start again, as at any election.

The controller can't always tell a bad leader from a bad network, so the rule has limits:
- A leader that's up and isn't neglectful by this measure keeps its place, even if writes are
  refused. So does one that keeps enough followers, however its links behave.
- A network that loses or delays packets may cost a healthy leader its place. That's likely during a
  long burst with 40 ms of jitter or more.
- With several bad replicas, elections needn't stop.

**With a minimum of 1, one bad replica can stall the stream.** A leader may then drop every follower
and go on alone. If it dies, the stream waits for it, however healthy the others are
(examples/minimum-one.txt).

## The code
| In src/ | |
|-|-|
| log, protocol | Comparing epochs, and the messages |
| controller, replica, leader | The rules that each node follows. They do no input or output |
| controller/ | Who is alive, who is neglected, elections, and changes to the set |
| cluster | The nodes and the packets between them, with the claims about the whole |
| safety/ | The proof. Read history, fence, sequence, moves, nodes and steps, in that order |
| producer | When a write is acknowledged, and when it's given up on |
| sender | The producer's turns, which retry each send |
| network, simulation | Delays and faults, time, and the consumer |
| script, chaos, report, main | Reading and making up scripts, and printing |
| configs, rounds, runs (.tests) | Helpers that several files of tests share |
