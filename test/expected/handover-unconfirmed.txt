   0.000s  controller  elects r1 for epoch 1, from {r1 r2 r3}
   0.002s  r1          leads in epoch 1
   0.002s  r2          follows r1 in epoch 1
   0.002s  r3          follows r1 in epoch 1
   0.100s  r1          appends [a] at offset 0
   0.100s  script      >>> handover r2
   0.100s  controller  elects r2 for epoch 2, from {r1 r2 r3}
   0.100s  producer    [b] refused: r2 isn't leading
   0.122s  r1          follows r2 in epoch 2
   0.122s  producer    [a] at offset 0 unconfirmed: r1 stopped leading
   0.122s  r2          leads in epoch 2
   0.122s  r3          follows r2 in epoch 2
   0.160s  r2          commits through offset 0
   0.200s  r2          appends [c] at offset 1
   0.240s  r2          commits through offset 1
   0.240s  producer    [c] at offset 1 acknowledged
   0.300s  consumer    reads [a c] at offsets 0-1 from r2

At 0.300s: epoch 2, leader r2, in sync {r1 r2 r3}, minimum 2
  r1: following r2 in epoch 2, 2 records, 2 committed
      offset 0, epoch 1: a
      offset 1, epoch 2: c
  r2: leading in epoch 2, 2 records, 2 committed
      the same log as r1
  r3: following r2 in epoch 2, 2 records, 2 committed
      the same log as r1
