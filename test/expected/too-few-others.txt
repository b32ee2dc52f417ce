   0.000s  controller  elects r1 for epoch 1, from {r1 r2 r3}
   0.002s  r1          leads in epoch 1
   0.002s  r2          follows r1 in epoch 1
   0.002s  r3          follows r1 in epoch 1
   0.100s  script      >>> cut r1 r2
   0.100s  script      >>> cut r1 r3
   1.100s  r1          asks for the in-sync set {r1}
   1.102s  controller  changes the in-sync set from {r1 r2 r3} to {r1}
  10.100s  producer    [a] refused: r1 has too few replicas in sync

At 10.100s: epoch 1, leader r1, in sync {r1}, minimum 3
  r1: leading in epoch 1, 0 records, 0 committed
  r2: following r1 in epoch 1, 0 records, 0 committed
  r3: following r1 in epoch 1, 0 records, 0 committed
