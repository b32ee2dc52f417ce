   0.000s  controller  elects r1 for epoch 1, from {r1 r2 r3}
   0.002s  r1          leads in epoch 1
   0.002s  r2          follows r1 in epoch 1
   0.002s  r3          follows r1 in epoch 1
   0.100s  r1          appends [a] at offset 0
   0.140s  r1          commits through offset 0
   0.140s  producer    [a] at offset 0 acknowledged
   0.200s  script      >>> crash r2
   0.200s  script      >>> crash r3
   1.220s  r1          asks for the in-sync set {r1}
   1.222s  controller  changes the in-sync set from {r1 r2 r3} to {r1}
   2.200s  script      >>> cut r1 r2
   2.200s  script      >>> cut r1 r3
   2.200s  script      >>> restart r2
   2.200s  script      >>> restart r3
   2.202s  r2          follows r1 in epoch 1
   2.202s  r3          follows r1 in epoch 1
  12.200s  producer    [b] refused: r1 has too few replicas in sync
  12.200s  consumer    reads [a] at offset 0 from r1

At 12.200s: epoch 1, leader r1, in sync {r1}, minimum 2
  r1: leading in epoch 1, 1 record, 1 committed
      offset 0, epoch 1: a
  r2: following r1 in epoch 1, 1 record, 1 committed
      the same log as r1
  r3: following r1 in epoch 1, 1 record, 1 committed
      the same log as r1
