# r3 answers the controller, but lacks a record that was read. It can't lead until it's back in sync.
cut r1 r3
write a
wait 1200ms
read
handover r3
heal
wait 200ms
handover r3
wait 100ms
rewind
read
