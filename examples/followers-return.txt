# A leader whose followers died takes writes again once they're back.
write a
wait 100ms
crash r2
crash r3
wait 2s
write b
restart r2
restart r3
wait 1s
write c
wait 100ms
read
