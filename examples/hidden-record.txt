# A new leader whose set is below the minimum keeps a record that it can't show yet.
minimum 3
write a
wait 40ms
read
crash r1
wait 10s
rewind
read
restart r1
wait 1s
read
