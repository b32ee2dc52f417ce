# Five replicas, of which three must hold a record.
replicas 5
minimum 3  # a comment after a setting

slow r5 2s
crash r4
write a#1 b  # a#1 is a value
wait 500ms
read
wait 1s
read
heal
restart r4
wait 3s
