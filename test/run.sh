#!/bin/sh
# Runs the built program, $PROGRAM, in an empty folder.
set -eu

printf 'write a\nwait 100ms\nisolate r1\nwrite lost\nwait 2s\nheal\nwait 1s\n' > script
"$PROGRAM" play script > out
grep -qF 'r1          truncates [lost] at offset 1' out
grep -qF 'epoch 2, leader r2, in sync {r1 r2 r3}' out

code=0
echo 'crash r9' | "$PROGRAM" play - 2> err || code=$?
[ "$code" = 2 ]
grep -qF 'line 1: expected a replica' err
