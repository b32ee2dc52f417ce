# The next leader has neither send, and the old one trims its copies.
isolate r1
send a b
wait 100ms
send c
wait 2s
heal
wait 1s
read
