# Below the minimum, writes are refused. And a replica outside the set is never elected, even if
# it's the only one that's up.
crash r3
write a
wait 1200ms
read

crash r2
wait 1200ms
write b       # refused: only r1 is in the set

crash r1
restart r3    # it lacks a, which a consumer has read
wait 1s
show

restart r1
wait 200ms
write c
wait 100ms
rewind
read
