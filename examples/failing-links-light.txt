# A leader whose links keep failing stays for as long as its followers keep up.
write a
cut r1 r2
cut r1 r3
wait 400ms
heal
wait 100ms
write b
cut r1 r2
cut r1 r3
wait 400ms
heal
wait 100ms
write c
cut r1 r2
cut r1 r3
wait 400ms
heal
wait 100ms
write d
cut r1 r2
cut r1 r3
wait 400ms
heal
wait 100ms
write e
cut r1 r2
cut r1 r3
wait 400ms
heal
wait 100ms
write f
cut r1 r2
cut r1 r3
wait 400ms
heal
wait 100ms
read
