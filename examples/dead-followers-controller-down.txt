# A restarted controller drops dead followers only once the leader has answered nine more pings.
crash r2
crash r3
wait 500ms
crash controller
wait 1s
restart controller
wait 1s
write a
