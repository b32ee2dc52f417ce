# A leader is cut off and goes on appending. When it returns, it trims what it wrote alone.
write a b
wait 100ms
read

isolate r1
write lost1 lost2   # r1 is still the recorded leader
wait 400ms          # the controller elects another member
write c
wait 1s             # which asks for r1 to be dropped
read
show

heal
wait 200ms
rewind
read
