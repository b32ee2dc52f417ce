   0.000s  controller  elects r1 for epoch 1, from {r1 r2 r3}
   0.002s  r1          leads in epoch 1
   0.002s  r2          follows r1 in epoch 1
   0.002s  r3          follows r1 in epoch 1
   0.100s  script      >>> crash r2
   0.100s  script      >>> crash r3
   0.600s  script      >>> crash controller
   1.120s  r1          asks for the in-sync set {r1}
   1.600s  script      >>> restart controller
   1.802s  controller  changes the in-sync set from {r1 r2 r3} to {r1}
   2.600s  producer    [a] refused: r1 has too few replicas in sync

At 2.600s: epoch 1, leader r1, in sync {r1}, minimum 2
  r1: leading in epoch 1, 0 records, 0 committed
  r2: down in epoch 1, 0 records, 0 committed
  r3: down in epoch 1, 0 records, 0 committed
