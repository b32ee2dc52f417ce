# A handover to a replica outside the set is refused, even if no member is up.
crash r3
wait 2s
write a
wait 100ms
read
crash r1
crash r2
restart r3
wait 5s
handover r3
write b
restart r2
wait 2s
rewind
read
