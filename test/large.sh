#!/bin/sh
# Runs the built program, $PROGRAM, on a long run, a wide cluster, a long log, a long backlog and
# many handovers.
set -eu

# After the faults, every other replica has the first one's log.
expect_twins() {
  [ "$(grep -c 'the same log as r1$' out)" = "$1" ]
}

"$PROGRAM" random --quiet --duration 1h > out
expect_twins 2
grep -q truncates out

"$PROGRAM" random --quiet --replicas 200 --minimum 100 > out
expect_twins 199

printf 'replicas 1000\nwrite a\nwait 100ms\nread\n' | "$PROGRAM" play - > out
grep -qF 'reads [a] at offset 0' out
expect_twins 999

{ printf 'write '; seq -s ' ' 1000000; echo 'wait 5m'; } > script
"$PROGRAM" play --quiet script > out
expect_twins 2
[ "$(grep -c '1,000,000 records, 1,000,000 committed' out)" = 3 ]

# In a wide cluster, a leader that's slow or cut from its followers is replaced just once.
for fault in 'slow r1 80ms' "$(seq -f 'cut r1 r%g' 2 200)"; do
  {
    printf 'replicas 200\nminimum 199\n%s\n' "$fault"
    for _ in $(seq 200); do printf 'write %s\nwait 50ms\n' "$(seq -s ' ' 100)"; done
    printf 'write last\nwait 3s\n'
  } > script
  "$PROGRAM" play script > out
  grep -q '\[last\] at offset [0-9]* acknowledged' out
  grep -q '^At .*: epoch 2, leader r2' out
done

# A backlog of 100,000 sends waits out a long outage, and doesn't slow the run down.
{
  printf 'crash controller\ncrash r1\n'
  seq -f 'send v%g' 100000
  printf 'wait 10m\nrestart controller\nrestart r1\nwait 1m\n'
} > script
timeout 10 "$PROGRAM" play script > out
grep -q '^  sends: 100,000 acknowledged, 0 waiting' out
expect_twins 2

# A send of a million values outlives a leader that had passed on just its start.
{ printf 'send '; seq -s ' ' 1000000; printf 'wait 500ms\nrestart r1\nwait 5m\n'; } > script
"$PROGRAM" play --quiet script > out
grep -q '^  sends: 1 acknowledged, 0 waiting' out
[ "$(grep -c '1,000,000 records, 1,000,000 committed' out)" = 3 ]

# After an hour of faults, the last read has every sent value once, in order.
"$PROGRAM" random --sends --duration 1h --print-script | sed -n 's/^send //p' > sent
"$PROGRAM" random --sends --duration 1h | grep ' reads \[' | tail -n 1 | grep -o 'v[0-9][0-9]*' > read
grep -Fxf sent read | cmp - sent

# 100,000 handovers go round the replicas, each with a send under way.
seq 100000 | awk '{ print "send v" $1 "\nhandover r" $1 % 3 + 1 "\nwait 100ms" }' > script
timeout 60 "$PROGRAM" play --quiet script > out
grep -q '^At .*: epoch 100001, leader r2, in sync {r1 r2 r3}' out
grep -q '^  sends: 100,000 acknowledged, 0 waiting' out
expect_twins 2
