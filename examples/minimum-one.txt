# With a minimum of 1, a leader goes on alone. If it then dies, the stream waits for it.
minimum 1
cut r1 r2
cut r1 r3
wait 2s
write a
wait 100ms
crash r1
wait 10s
write b
