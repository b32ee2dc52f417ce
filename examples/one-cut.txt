# A leader that loses touch with one follower drops it, and goes on with the other.
cut r1 r2
write a
wait 10s
write b
wait 100ms
read
