# A leader that has asked to change the set commits nothing until the controller is back.
crash r3
wait 2s
crash controller
restart r3
wait 200ms
crash r3
write a
wait 5s
read
restart controller
wait 1s
read
