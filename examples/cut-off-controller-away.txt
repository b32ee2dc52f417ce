# A leader that's cut from its followers is replaced, though the controller was isolated meanwhile.
cut r1 r2
cut r1 r3
write a
wait 800ms
isolate controller
wait 250ms
heal
cut r1 r2
cut r1 r3
wait 3s
write b
via r1 write c
via r1 read
wait 100ms
heal
wait 200ms
read
