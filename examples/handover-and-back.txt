# The replicas only hear of the last of several handovers.
write a
wait 100ms
handover r2
handover r2
handover r1
wait 100ms
read
