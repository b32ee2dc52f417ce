   0.000s  controller  elects r1 for epoch 1, from {r1 r2 r3}
   0.002s  r1          leads in epoch 1
   0.002s  r2          follows r1 in epoch 1
   0.002s  r3          follows r1 in epoch 1
   0.100s  r1          appends [a] at offset 0
   0.140s  r1          commits through offset 0
   0.140s  producer    [a] at offset 0 acknowledged
   0.140s  consumer    reads [a] at offset 0 from r1
   0.140s  script      >>> crash r1
   0.340s  controller  elects r2 for epoch 2, from {r1 r2 r3}
   0.342s  r2          leads in epoch 2
   0.342s  r3          follows r2 in epoch 2
   0.440s  script      >>> crash controller
   1.360s  r2          asks for the in-sync set {r2 r3}
  10.440s  script      >>> rewind
  10.440s  consumer    reads nothing at offset 0 from r2
  10.440s  script      >>> restart controller
  10.442s  controller  changes the in-sync set from {r1 r2 r3} to {r2 r3}
  10.480s  r2          commits through offset 0
  11.440s  consumer    reads [a] at offset 0 from r2

At 11.440s: epoch 2, leader r2, in sync {r2 r3}, minimum 2
  r1: down in epoch 1, 1 record, 1 committed
      offset 0, epoch 1: a
  r2: leading in epoch 2, 1 record, 1 committed
      the same log as r1
  r3: following r2 in epoch 2, 1 record, 1 committed
      the same log as r1
