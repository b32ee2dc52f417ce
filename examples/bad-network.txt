# Sends survive a restart of the leader while packets are delayed, lost and repeated.
seed 9
jitter 15ms
lose 20%
duplicate 30%
write a
send b c
wait 100ms
restart r1
send d
wait 1s
heal
wait 1s
read
