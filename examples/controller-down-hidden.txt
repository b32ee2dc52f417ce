# A new leader may hide a record that was read for as long as the controller is down.
write a
wait 40ms
read
crash r1
wait 300ms
crash controller
wait 10s
rewind
read
restart controller
wait 1s
read
