   0.000s  controller  elects r1 for epoch 1, from {r1 r2 r3}
   0.002s  r1          leads in epoch 1
   0.002s  r2          follows r1 in epoch 1
   0.002s  r3          follows r1 in epoch 1
   0.100s  script      >>> crash r3
   1.120s  r1          asks for the in-sync set {r1 r2}
   1.122s  controller  changes the in-sync set from {r1 r2 r3} to {r1 r2}
   2.100s  script      >>> crash controller
   2.100s  script      >>> restart r3
   2.102s  r3          follows r1 in epoch 1
   2.140s  r1          asks for the in-sync set {r1 r2 r3}
   2.300s  script      >>> crash r3
   2.300s  r1          appends [a] at offset 0
   7.300s  consumer    reads nothing at offset 0 from r1
   7.300s  script      >>> restart controller
   7.302s  controller  changes the in-sync set from {r1 r2} to {r1 r2 r3}
   7.340s  r1          asks for the in-sync set {r1 r2}
   7.342s  controller  changes the in-sync set from {r1 r2 r3} to {r1 r2}
   7.380s  r1          commits through offset 0
   7.380s  producer    [a] at offset 0 acknowledged
   8.300s  consumer    reads [a] at offset 0 from r1

At 8.300s: epoch 1, leader r1, in sync {r1 r2}, minimum 2
  r1: leading in epoch 1, 1 record, 1 committed
      offset 0, epoch 1: a
  r2: following r1 in epoch 1, 1 record, 1 committed
      the same log as r1
  r3: down in epoch 1, 0 records, 0 committed
