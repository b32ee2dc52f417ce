# Sends are retried across a handover.
send a
wait 30ms
handover r2
send b
wait 200ms
read
