   0.000s  controller  elects r1 for epoch 1, from {r1 r2 r3}
   0.002s  r1          leads in epoch 1
   0.002s  r2          follows r1 in epoch 1
   0.002s  r3          follows r1 in epoch 1
   0.100s  r1          appends [a] at offset 0
   0.140s  r1          commits through offset 0
   0.140s  producer    [a] at offset 0 acknowledged
   0.200s  script      >>> isolate controller
   0.400s  controller  can't elect: no member of {r1 r2 r3} answers
   0.450s  script      >>> heal
   0.450s  r1          appends [b] at offset 1
   0.500s  r1          commits through offset 1
   0.500s  producer    [b] at offset 1 acknowledged
   2.450s  consumer    reads [a b] at offsets 0-1 from r1

At 2.450s: epoch 1, leader r1, in sync {r1 r2 r3}, minimum 2
  r1: leading in epoch 1, 2 records, 2 committed
      offset 0, epoch 1: a b
  r2: following r1 in epoch 1, 2 records, 2 committed
      the same log as r1
  r3: following r1 in epoch 1, 2 records, 2 committed
      the same log as r1
