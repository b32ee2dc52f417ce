   0.000s  controller  elects r1 for epoch 1, from {r1 r2 r3 r4 r5}
   0.002s  r1          leads in epoch 1
   0.002s  r2          follows r1 in epoch 1
   0.002s  r3          follows r1 in epoch 1
   0.002s  r4          follows r1 in epoch 1
   0.002s  r5          follows r1 in epoch 1
   0.100s  script      >>> slow r5 2s
   0.100s  script      >>> crash r4
   0.100s  r1          appends [a#1 b] at offsets 0-1
   0.600s  consumer    reads nothing at offset 0 from r1
   1.100s  r1          asks for the in-sync set {r1 r2 r3}
   1.102s  controller  changes the in-sync set from {r1 r2 r3 r4 r5} to {r1 r2 r3}
   1.140s  r1          commits through offset 1
   1.140s  producer    [a#1 b] at offsets 0-1 acknowledged
   1.600s  consumer    reads [a#1 b] at offsets 0-1 from r1
   1.600s  script      >>> heal
   1.600s  script      >>> restart r4
   1.602s  r4          follows r1 in epoch 1
   1.660s  r1          asks for the in-sync set {r1 r2 r3 r4 r5}
   1.662s  controller  changes the in-sync set from {r1 r2 r3} to {r1 r2 r3 r4 r5}

At 4.600s: epoch 1, leader r1, in sync {r1 r2 r3 r4 r5}, minimum 3
  r1: leading in epoch 1, 2 records, 2 committed
      offset 0, epoch 1: a#1 b
  r2: following r1 in epoch 1, 2 records, 2 committed
      the same log as r1
  r3: following r1 in epoch 1, 2 records, 2 committed
      the same log as r1
  r4: following r1 in epoch 1, 2 records, 2 committed
      the same log as r1
  r5: following r1 in epoch 1, 2 records, 2 committed
      the same log as r1
