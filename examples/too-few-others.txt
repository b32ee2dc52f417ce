# The leader is cut from its followers, but they don't make up the minimum without it.
minimum 3
cut r1 r2
cut r1 r3
wait 10s
write a
