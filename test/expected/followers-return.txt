   0.000s  controller  elects r1 for epoch 1, from {r1 r2 r3}
   0.002s  r1          leads in epoch 1
   0.002s  r2          follows r1 in epoch 1
   0.002s  r3          follows r1 in epoch 1
   0.100s  r1          appends [a] at offset 0
   0.140s  r1          commits through offset 0
   0.140s  producer    [a] at offset 0 acknowledged
   0.200s  script      >>> crash r2
   0.200s  script      >>> crash r3
   1.220s  r1          asks for the in-sync set {r1}
   1.222s  controller  changes the in-sync set from {r1 r2 r3} to {r1}
   2.200s  producer    [b] refused: r1 has too few replicas in sync
   2.200s  script      >>> restart r2
   2.200s  script      >>> restart r3
   2.202s  r2          follows r1 in epoch 1
   2.202s  r3          follows r1 in epoch 1
   2.240s  r1          asks for the in-sync set {r1 r2 r3}
   2.242s  controller  changes the in-sync set from {r1} to {r1 r2 r3}
   3.200s  r1          appends [c] at offset 1
   3.240s  r1          commits through offset 1
   3.240s  producer    [c] at offset 1 acknowledged
   3.300s  consumer    reads [a c] at offsets 0-1 from r1

At 3.300s: epoch 1, leader r1, in sync {r1 r2 r3}, minimum 2
  r1: leading in epoch 1, 2 records, 2 committed
      offset 0, epoch 1: a c
  r2: following r1 in epoch 1, 2 records, 2 committed
      the same log as r1
  r3: following r1 in epoch 1, 2 records, 2 committed
      the same log as r1
