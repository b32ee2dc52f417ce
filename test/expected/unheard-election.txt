   0.000s  controller  elects r1 for epoch 1, from {r1 r2 r3}
   0.002s  r1          leads in epoch 1
   0.002s  r2          follows r1 in epoch 1
   0.002s  r3          follows r1 in epoch 1
   0.100s  script      >>> cut r1 controller
   0.300s  controller  elects r2 for epoch 2, from {r1 r2 r3}
   0.300s  script      >>> isolate controller
   0.500s  controller  can't elect: no member of {r1 r2 r3} answers
   1.300s  producer    [a] refused: r2 isn't leading
   1.300s  r1          appends [b] at offset 0
   1.340s  r1          commits through offset 0
   1.340s  producer    [b] at offset 0 acknowledged
   2.300s  consumer    reads [b] at offset 0 from r1
   2.300s  script      >>> heal
   2.302s  r1          follows r2 in epoch 2
   2.302s  r2          leads in epoch 2
   2.302s  r3          follows r2 in epoch 2
   3.300s  script      >>> rewind
   3.300s  consumer    reads [b] at offset 0 from r2

At 3.300s: epoch 2, leader r2, in sync {r1 r2 r3}, minimum 2
  r1: following r2 in epoch 2, 1 record, 1 committed
      offset 0, epoch 1: b
  r2: leading in epoch 2, 1 record, 1 committed
      the same log as r1
  r3: following r2 in epoch 2, 1 record, 1 committed
      the same log as r1
