# One slow follower holds up the stream until it's dropped, and is readmitted once it recovers.
slow r3 2s
write a
wait 500ms
read          # r3 is still in the set, so there's nothing to see
wait 600ms
read

write b
wait 100ms
read          # now nobody waits for r3

heal
wait 200ms
