# Sends wait while the set is below the minimum, where a write is refused.
crash r2
crash r3
send a
wait 2s
send b
write c
send d
wait 1s
show
restart r2
wait 1s
read
