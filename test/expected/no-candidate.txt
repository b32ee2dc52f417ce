   0.000s  controller  elects r1 for epoch 1, from {r1 r2 r3}
   0.002s  r1          leads in epoch 1
   0.002s  r2          follows r1 in epoch 1
   0.002s  r3          follows r1 in epoch 1
   0.100s  script      >>> crash r3
   0.100s  r1          appends [a] at offset 0
   1.100s  r1          asks for the in-sync set {r1 r2}
   1.102s  controller  changes the in-sync set from {r1 r2 r3} to {r1 r2}
   1.140s  r1          commits through offset 0
   1.140s  producer    [a] at offset 0 acknowledged
   1.300s  consumer    reads [a] at offset 0 from r1
   1.300s  script      >>> crash r2
   2.320s  r1          asks for the in-sync set {r1}
   2.322s  controller  changes the in-sync set from {r1 r2} to {r1}
   2.500s  producer    [b] refused: r1 has too few replicas in sync
   2.500s  script      >>> crash r1
   2.500s  script      >>> restart r3
   2.502s  r3          follows r1 in epoch 1
   2.700s  controller  can't elect: no member of {r1} answers

At 3.500s: epoch 1, leader r1, in sync {r1}, minimum 2
  r1: down in epoch 1, 1 record, 1 committed
      offset 0, epoch 1: a
  r2: down in epoch 1, 1 record, 1 committed
      the same log as r1
  r3: following r1 in epoch 1, 0 records, 0 committed

   3.500s  script      >>> restart r1
   3.520s  controller  elects r1 for epoch 2, from {r1}
   3.522s  r1          leads in epoch 2
   3.522s  r3          follows r1 in epoch 2
   3.580s  r1          asks for the in-sync set {r1 r3}
   3.582s  controller  changes the in-sync set from {r1} to {r1 r3}
   3.700s  r1          appends [c] at offset 1
   3.740s  r1          commits through offset 1
   3.740s  producer    [c] at offset 1 acknowledged
   3.800s  script      >>> rewind
   3.800s  consumer    reads [a c] at offsets 0-1 from r1

At 3.800s: epoch 2, leader r1, in sync {r1 r3}, minimum 2
  r1: leading in epoch 2, 2 records, 2 committed
      offset 0, epoch 1: a
      offset 1, epoch 2: c
  r2: down in epoch 1, 1 record, 1 committed
      offset 0, epoch 1: a
  r3: following r1 in epoch 2, 2 records, 2 committed
      the same log as r1
