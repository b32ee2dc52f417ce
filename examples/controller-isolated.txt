# A controller that's briefly isolated changes nothing.
write a
wait 100ms
isolate controller
wait 250ms
heal
write b
wait 2s
read
