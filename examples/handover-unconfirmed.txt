# A write just before a handover is unconfirmed, and one just after it is refused.
write a
handover r2
write b
wait 100ms
write c
wait 100ms
read
