   0.000s  controller  elects r1 for epoch 1, from {r1 r2 r3}
   0.002s  r1          leads in epoch 1
   0.002s  r2          follows r1 in epoch 1
   0.002s  r3          follows r1 in epoch 1
   0.100s  script      >>> cut r1 r2
   0.100s  r1          appends [a] at offset 0
   1.100s  r1          asks for the in-sync set {r1 r3}
   1.102s  controller  changes the in-sync set from {r1 r2 r3} to {r1 r3}
   1.140s  r1          commits through offset 0
   1.140s  producer    [a] at offset 0 acknowledged
  10.100s  r1          appends [b] at offset 1
  10.140s  r1          commits through offset 1
  10.140s  producer    [b] at offset 1 acknowledged
  10.200s  consumer    reads [a b] at offsets 0-1 from r1

At 10.200s: epoch 1, leader r1, in sync {r1 r3}, minimum 2
  r1: leading in epoch 1, 2 records, 2 committed
      offset 0, epoch 1: a b
  r2: following r1 in epoch 1, 0 records, 0 committed
  r3: following r1 in epoch 1, 2 records, 2 committed
      the same log as r1
