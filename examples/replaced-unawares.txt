# A write to a leader that doesn't know it was replaced is unconfirmed after 3 s, and later trimmed.
write a
wait 100ms
isolate r1
write b
wait 4s
write c
wait 100ms
heal
wait 200ms
read
