# r1 is cut off, takes a write that nobody copies, and trims it when it returns.
write a
wait 100ms
isolate r1
write lost
wait 400ms
write b
wait 1s
heal
wait 200ms
read
