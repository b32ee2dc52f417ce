# Equal values are separate records, and sends can be mixed with writes.
send a a
write b
send a
wait 100ms
read
