   0.000s  controller  elects r1 for epoch 1, from {r1 r2 r3}
   0.002s  r1          leads in epoch 1
   0.002s  r2          follows r1 in epoch 1
   0.002s  r3          follows r1 in epoch 1
   0.100s  r1          appends [a] at offset 0
   0.140s  r1          commits through offset 0
   0.140s  producer    [a] at offset 0 acknowledged
   0.200s  script      >>> isolate r1
   0.200s  r1          appends [b] at offset 1
   0.400s  controller  elects r2 for epoch 2, from {r1 r2 r3}
   0.402s  r2          leads in epoch 2
   0.402s  r3          follows r2 in epoch 2
   1.200s  r1          asks for the in-sync set {r1}
   1.420s  r2          asks for the in-sync set {r2 r3}
   1.422s  controller  changes the in-sync set from {r1 r2 r3} to {r2 r3}
   3.200s  producer    [b] at offset 1 unconfirmed: r1 was replaced
   4.200s  r2          appends [c] at offset 1
   4.240s  r2          commits through offset 1
   4.240s  producer    [c] at offset 1 acknowledged
   4.300s  script      >>> heal
   4.302s  r1          follows r2 in epoch 2
   4.324s  r1          truncates [b] at offset 1: the leader's epoch 1 ends at offset 0
   4.380s  r2          asks for the in-sync set {r1 r2 r3}
   4.382s  controller  changes the in-sync set from {r2 r3} to {r1 r2 r3}
   4.500s  consumer    reads [a c] at offsets 0-1 from r2

At 4.500s: epoch 2, leader r2, in sync {r1 r2 r3}, minimum 2
  r1: following r2 in epoch 2, 2 records, 2 committed
      offset 0, epoch 1: a
      offset 1, epoch 2: c
  r2: leading in epoch 2, 2 records, 2 committed
      the same log as r1
  r3: following r2 in epoch 2, 2 records, 2 committed
      the same log as r1
