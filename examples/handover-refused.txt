# A handover that can't go ahead says why, and changes nothing.
handover r1
crash r3
wait 300ms
handover r3
crash controller
handover r1
handover r2
restart controller
wait 100ms
