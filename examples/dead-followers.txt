# A leader keeps its place when its followers are dead, since no other member could take over.
write a
wait 100ms
crash r2
crash r3
wait 10s
write b
read
