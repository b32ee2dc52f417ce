#!/bin/sh
# Runs the built program, $PROGRAM, on a long run, a wide cluster and a long log.
set -eu

# After the faults, every other replica has the first one's log.
expect_twins() {
  [ "$(grep -c 'the same log as r1$' out)" = "$1" ]
}

"$PROGRAM" random --quiet --duration 1h > out
expect_twins 2
grep -q truncates out

"$PROGRAM" random --quiet --replicas 200 --minimum 100 > out
expect_twins 199

{ printf 'write '; seq -s ' ' 1000000; echo 'wait 5m'; } > script
"$PROGRAM" play --quiet script > out
expect_twins 2
[ "$(grep -c '1,000,000 records, 1,000,000 committed' out)" = 3 ]
