   0.000s  controller  elects r1 for epoch 1, from {r1 r2 r3}
   0.002s  r1          leads in epoch 1
   0.002s  r2          follows r1 in epoch 1
   0.002s  r3          follows r1 in epoch 1
   0.100s  script      >>> crash r2
   0.200s  script      >>> handover r2
   0.200s  controller  elects r2 for epoch 2, from {r1 r2 r3}
   0.222s  r1          follows r2 in epoch 2
   0.222s  r3          follows r2 in epoch 2
   0.300s  controller  elects r1 for epoch 3, from {r1 r2 r3}
   0.302s  r1          leads in epoch 3
   0.302s  r3          follows r1 in epoch 3

At 0.400s: epoch 3, leader r1, in sync {r1 r2 r3}, minimum 2
  r1: leading in epoch 3, 0 records, 0 committed
  r2: down in epoch 1, 0 records, 0 committed
  r3: following r1 in epoch 3, 0 records, 0 committed
