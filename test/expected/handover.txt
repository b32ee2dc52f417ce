   0.000s  controller  elects r1 for epoch 1, from {r1 r2 r3}
   0.002s  r1          leads in epoch 1
   0.002s  r2          follows r1 in epoch 1
   0.002s  r3          follows r1 in epoch 1
   0.100s  r1          appends [a] at offset 0
   0.140s  r1          commits through offset 0
   0.140s  producer    [a] at offset 0 acknowledged
   0.200s  script      >>> handover r3
   0.200s  controller  elects r3 for epoch 2, from {r1 r2 r3}
   0.222s  r1          follows r3 in epoch 2
   0.222s  r2          follows r3 in epoch 2
   0.222s  r3          leads in epoch 2
   0.240s  r3          appends [b] at offset 1
   0.280s  r3          commits through offset 1
   0.280s  producer    [b] at offset 1 acknowledged
   0.340s  consumer    reads [a b] at offsets 0-1 from r3

At 0.340s: epoch 2, leader r3, in sync {r1 r2 r3}, minimum 2
  r1: following r3 in epoch 2, 2 records, 2 committed
      offset 0, epoch 1: a
      offset 1, epoch 2: b
  r2: following r3 in epoch 2, 2 records, 2 committed
      the same log as r1
  r3: leading in epoch 2, 2 records, 2 committed
      the same log as r1
