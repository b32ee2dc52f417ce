   0.000s  controller  elects r1 for epoch 1, from {r1 r2 r3}
   0.002s  r1          leads in epoch 1
   0.002s  r2          follows r1 in epoch 1
   0.002s  r3          follows r1 in epoch 1
   0.100s  r1          appends [a] at offset 0
   0.140s  r1          commits through offset 0
   0.140s  producer    [a] at offset 0 acknowledged
   0.200s  script      >>> handover r2
   0.200s  controller  elects r2 for epoch 2, from {r1 r2 r3}
   0.200s  script      >>> handover r2
   0.200s  operator    can't hand over to r2: r2 is already the leader
   0.200s  script      >>> handover r1
   0.200s  controller  elects r1 for epoch 3, from {r1 r2 r3}
   0.222s  r1          leads in epoch 3
   0.222s  r2          follows r1 in epoch 3
   0.222s  r3          follows r1 in epoch 3
   0.300s  consumer    reads [a] at offset 0 from r1

At 0.300s: epoch 3, leader r1, in sync {r1 r2 r3}, minimum 2
  r1: leading in epoch 3, 1 record, 1 committed
      offset 0, epoch 1: a
  r2: following r1 in epoch 3, 1 record, 1 committed
      the same log as r1
  r3: following r1 in epoch 3, 1 record, 1 committed
      the same log as r1
