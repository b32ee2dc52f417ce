# A replaced leader acknowledges and shows a write, since the whole set still copies from it.
cut r1 controller
wait 200ms
isolate controller
wait 1s
write a
via r1 write b
wait 1s
via r1 read
heal
wait 1s
rewind
read
