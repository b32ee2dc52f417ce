# A replica that has only just died is elected, and then replaced.
crash r2
wait 100ms
handover r2
wait 200ms
