# The leader is cut from its followers, but they were out of the set already, so the stream waits.
write a
wait 100ms
crash r2
crash r3
wait 2s
cut r1 r2
cut r1 r3
restart r2
restart r3
wait 10s
write b
read
