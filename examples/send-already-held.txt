# The next leader has copied send 1, so it doesn't append it again.
send a
wait 30ms
crash r1
send b
wait 2s
read
