   0.000s  controller  elects r1 for epoch 1, from {r1 r2 r3}
   0.002s  r1          leads in epoch 1
   0.002s  r2          follows r1 in epoch 1
   0.002s  r3          follows r1 in epoch 1
   0.100s  r1          appends [a] at offset 0
   0.140s  r1          commits through offset 0
   0.140s  producer    [a] at offset 0 acknowledged
   0.200s  script      >>> isolate r1
   0.200s  r1          appends [lost] at offset 1
   0.400s  controller  elects r2 for epoch 2, from {r1 r2 r3}
   0.402s  r2          leads in epoch 2
   0.402s  r3          follows r2 in epoch 2
   0.600s  r2          appends [b] at offset 1
   1.200s  r1          asks for the in-sync set {r1}
   1.420s  r2          asks for the in-sync set {r2 r3}
   1.422s  controller  changes the in-sync set from {r1 r2 r3} to {r2 r3}
   1.460s  r2          commits through offset 1
   1.460s  producer    [b] at offset 1 acknowledged
   1.600s  script      >>> heal
   1.602s  r1          follows r2 in epoch 2
   1.602s  producer    [lost] at offset 1 unconfirmed: r1 stopped leading
   1.624s  r1          truncates [lost] at offset 1: the leader's epoch 1 ends at offset 0
   1.680s  r2          asks for the in-sync set {r1 r2 r3}
   1.682s  controller  changes the in-sync set from {r2 r3} to {r1 r2 r3}
   1.800s  consumer    reads [a b] at offsets 0-1 from r2

At 1.800s: epoch 2, leader r2, in sync {r1 r2 r3}, minimum 2
  r1: following r2 in epoch 2, 2 records, 2 committed
      offset 0, epoch 1: a
      offset 1, epoch 2: b
  r2: leading in epoch 2, 2 records, 2 committed
      the same log as r1
  r3: following r2 in epoch 2, 2 records, 2 committed
      the same log as r1
