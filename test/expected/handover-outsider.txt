   0.000s  controller  elects r1 for epoch 1, from {r1 r2 r3}
   0.002s  r1          leads in epoch 1
   0.002s  r2          follows r1 in epoch 1
   0.002s  r3          follows r1 in epoch 1
   0.100s  script      >>> cut r1 r3
   0.100s  r1          appends [a] at offset 0
   1.100s  r1          asks for the in-sync set {r1 r2}
   1.102s  controller  changes the in-sync set from {r1 r2 r3} to {r1 r2}
   1.140s  r1          commits through offset 0
   1.140s  producer    [a] at offset 0 acknowledged
   1.300s  consumer    reads [a] at offset 0 from r1
   1.300s  script      >>> handover r3
   1.300s  operator    can't hand over to r3: r3 isn't in the in-sync set
   1.300s  script      >>> heal
   1.340s  r1          asks for the in-sync set {r1 r2 r3}
   1.342s  controller  changes the in-sync set from {r1 r2} to {r1 r2 r3}
   1.500s  script      >>> handover r3
   1.500s  controller  elects r3 for epoch 2, from {r1 r2 r3}
   1.522s  r1          follows r3 in epoch 2
   1.522s  r2          follows r3 in epoch 2
   1.522s  r3          leads in epoch 2
   1.600s  script      >>> rewind
   1.600s  consumer    reads [a] at offset 0 from r3

At 1.600s: epoch 2, leader r3, in sync {r1 r2 r3}, minimum 2
  r1: following r3 in epoch 2, 1 record, 1 committed
      offset 0, epoch 1: a
  r2: following r3 in epoch 2, 1 record, 1 committed
      the same log as r1
  r3: leading in epoch 2, 1 record, 1 committed
      the same log as r1
