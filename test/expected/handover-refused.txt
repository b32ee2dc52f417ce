   0.000s  controller  elects r1 for epoch 1, from {r1 r2 r3}
   0.002s  r1          leads in epoch 1
   0.002s  r2          follows r1 in epoch 1
   0.002s  r3          follows r1 in epoch 1
   0.100s  script      >>> handover r1
   0.100s  operator    can't hand over to r1: r1 is already the leader
   0.100s  script      >>> crash r3
   0.400s  script      >>> handover r3
   0.400s  operator    can't hand over to r3: r3 isn't answering
   0.400s  script      >>> crash controller
   0.400s  script      >>> handover r1
   0.400s  operator    can't hand over to r1: the controller is down
   0.400s  script      >>> handover r2
   0.400s  operator    can't hand over to r2: the controller is down
   0.400s  script      >>> restart controller

At 0.500s: epoch 1, leader r1, in sync {r1 r2 r3}, minimum 2
  r1: leading in epoch 1, 0 records, 0 committed
  r2: following r1 in epoch 1, 0 records, 0 committed
  r3: down in epoch 1, 0 records, 0 committed
