# Leadership moves to the replica that's named, and no write fails.
write a
wait 100ms
handover r3
wait 40ms
write b
wait 100ms
read
