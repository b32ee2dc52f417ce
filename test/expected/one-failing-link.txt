   0.000s  controller  elects r1 for epoch 1, from {r1 r2 r3}
   0.002s  r1          leads in epoch 1
   0.002s  r2          follows r1 in epoch 1
   0.002s  r3          follows r1 in epoch 1
   0.100s  r1          appends [x x x x x x x x x x x x x x x x x x x x x x x x x x x x x x x x x x x x x x x x x x x x x x x x x x x x x x x x x x x x x x x x x x x x x x x x x x x x x x x x x x x x x x x x x x x x x x x x x x x x x x x x x x x x x x x x x x x x x x x x x x x x x x x x x x x x x x x x x x x x x x x x x x x x x x x x x x x x x x x x x x x x x x x x x x x x x x x x x x x x x x x x x x x x x x x x x x x x x x x x x x x x x x x x x x x x x x x x x x x x x x x x x x x x x x x x x x x x x x x x x x x x x x x x x x x x x x x x x x x x x x x x x x x x x x x x x x x x x x x x x x x x x x x x x x x x x x x x x x x x x x x x x x x x x x x x x x x x x x x x x x x x x x x x x x x x x x x x x x x x x x x x x x x x x x x x x x x x x x x x x x x x x x x x x x x x x x x x x x x x x x x x x x x x x x x x x x x x x x x x x x x x x x x x x x x x x x x x x x x x x x x x x x x x x x x x x x x x x x x x x x x x x x x x x x x x x x x x x x x x x x x x x x x x x x x x x x x x x x x x x x x x x x x x x x x x x x x x x x x x x x x x x x x x x x x x x x x x x x x x x x x x x x x x x x x x x x x x x x x x x x x x x x x x x x x x x x x x x x x x x x x x x x x x x x x x x x x x x x x x x x x x x x x x x x x x x x x x x x x x x x x x x x x x x x x x x x x x x x x x x x x x x x x x x x x x x x x x x x x x x x x x x x x x x x x x x x x x x x x x x x x x x x x x x x x x x x x x x x x x x x x x x x x x x x x x x x x x x x x x x x x x x x x x x x x x x x x x x x x x x x x x x x x x x x x x x x x x x x x x x x x x x x x x x x x x x x x x x x x x x x x x x x x x x x x x x x x x x x x x x x x x x x x x x x x x x x x x x x x x x x x x x x x x x x x x x x x x x x x x x x x x x x x x x x x x x x x x x x x x x x x x x x x x x x x x x x x x x x x x x x x x x x x x x x x x x x x x x x x x x x x x x x x x x x x x x x x x x x x x x x x x x x x x x x x x x x x x x x x x x x x x x x x x x x x x x x x x x x x x x x x x x x x x x x x x x x x x x x x x x x x x x x x x x x x x x x x x x x x x x x x x x x x x x x x x x x x x x x x x x x x x x x x x x x x x x x x x x x x x x x x x x x x x x x x x x x x x x x x x x x x x x x x x x x x x x x x x x x x x x x x x x x x x x x x x x x x x x x x x x x x x x x x x x x x x x x x x x x x x x x x x x x x x x x x x x x x x x x x x x x x x x x x x x x x x x x x x x x x x x x x x x x x x x x x x x x x x x x x x x x x x x x x x x x x x x x x x x x x x x x x x x x x x x x x x x x x x x x x x] at offsets 0-1199
   0.100s  script      >>> cut r1 r2
   0.550s  script      >>> heal
   0.600s  r1          commits through offset 99
   0.600s  script      >>> cut r1 r2
   1.050s  script      >>> heal
   1.080s  r1          commits through offset 199
   1.100s  r1          commits through offset 299
   1.100s  r1          asks for the in-sync set {r1 r3}
   1.100s  script      >>> cut r1 r2
   1.102s  controller  changes the in-sync set from {r1 r2 r3} to {r1 r3}
   1.140s  r1          commits through offset 1199
   1.140s  producer    [x x x x x x x x x x x x x x x x x x x x x x x x x x x x x x x x x x x x x x x x x x x x x x x x x x x x x x x x x x x x x x x x x x x x x x x x x x x x x x x x x x x x x x x x x x x x x x x x x x x x x x x x x x x x x x x x x x x x x x x x x x x x x x x x x x x x x x x x x x x x x x x x x x x x x x x x x x x x x x x x x x x x x x x x x x x x x x x x x x x x x x x x x x x x x x x x x x x x x x x x x x x x x x x x x x x x x x x x x x x x x x x x x x x x x x x x x x x x x x x x x x x x x x x x x x x x x x x x x x x x x x x x x x x x x x x x x x x x x x x x x x x x x x x x x x x x x x x x x x x x x x x x x x x x x x x x x x x x x x x x x x x x x x x x x x x x x x x x x x x x x x x x x x x x x x x x x x x x x x x x x x x x x x x x x x x x x x x x x x x x x x x x x x x x x x x x x x x x x x x x x x x x x x x x x x x x x x x x x x x x x x x x x x x x x x x x x x x x x x x x x x x x x x x x x x x x x x x x x x x x x x x x x x x x x x x x x x x x x x x x x x x x x x x x x x x x x x x x x x x x x x x x x x x x x x x x x x x x x x x x x x x x x x x x x x x x x x x x x x x x x x x x x x x x x x x x x x x x x x x x x x x x x x x x x x x x x x x x x x x x x x x x x x x x x x x x x x x x x x x x x x x x x x x x x x x x x x x x x x x x x x x x x x x x x x x x x x x x x x x x x x x x x x x x x x x x x x x x x x x x x x x x x x x x x x x x x x x x x x x x x x x x x x x x x x x x x x x x x x x x x x x x x x x x x x x x x x x x x x x x x x x x x x x x x x x x x x x x x x x x x x x x x x x x x x x x x x x x x x x x x x x x x x x x x x x x x x x x x x x x x x x x x x x x x x x x x x x x x x x x x x x x x x x x x x x x x x x x x x x x x x x x x x x x x x x x x x x x x x x x x x x x x x x x x x x x x x x x x x x x x x x x x x x x x x x x x x x x x x x x x x x x x x x x x x x x x x x x x x x x x x x x x x x x x x x x x x x x x x x x x x x x x x x x x x x x x x x x x x x x x x x x x x x x x x x x x x x x x x x x x x x x x x x x x x x x x x x x x x x x x x x x x x x x x x x x x x x x x x x x x x x x x x x x x x x x x x x x x x x x x x x x x x x x x x x x x x x x x x x x x x x x x x x x x x x x x x x x x x x x x x x x x x x x x x x x x x x x x x x x x x x x x x x x x x x x x x x x x x x x x x x x x x x x x x x x x x x x x x x x x x x x x x x x x x x x x x x x x x x x x x x x x x x x x x x x x x x x x x x x x x x x x x x x x x x x x x x x x x x x x x x x x x x x x x x x x x x x x x x x] at offsets 0-1199 acknowledged
   1.550s  script      >>> heal
   1.600s  r1          appends [b] at offset 1200
   1.640s  r1          commits through offset 1200
   1.640s  producer    [b] at offset 1200 acknowledged
   1.760s  r1          asks for the in-sync set {r1 r2 r3}
   1.762s  controller  changes the in-sync set from {r1 r3} to {r1 r2 r3}

At 2.600s: epoch 1, leader r1, in sync {r1 r2 r3}, minimum 2
  r1: leading in epoch 1, 1,201 records, 1,201 committed
      offset 0, epoch 1: x x x x x x x x x x x x x x x x x x x x x x x x x x x x x x x x x x x x x x
      offset 38, epoch 1: x x x x x x x x x x x x x x x x x x x x x x x x x x x x x x x x x x x x x
      offset 75, epoch 1: x x x x x x x x x x x x x x x x x x x x x x x x x x x x x x x x x x x x x
      offset 112, epoch 1: x x x x x x x x x x x x x x x x x x x x x x x x x x x x x x x x x x x x x
      offset 149, epoch 1: x x x x x x x x x x x x x x x x x x x x x x x x x x x x x x x x x x x x x
      offset 186, epoch 1: x x x x x x x x x x x x x x x x x x x x x x x x x x x x x x x x x x x x x
      offset 223, epoch 1: x x x x x x x x x x x x x x x x x x x x x x x x x x x x x x x x x x x x x
      offset 260, epoch 1: x x x x x x x x x x x x x x x x x x x x x x x x x x x x x x x x x x x x x
      offset 297, epoch 1: x x x x x x x x x x x x x x x x x x x x x x x x x x x x x x x x x x x x x
      offset 334, epoch 1: x x x x x x x x x x x x x x x x x x x x x x x x x x x x x x x x x x x x x
      offset 371, epoch 1: x x x x x x x x x x x x x x x x x x x x x x x x x x x x x x x x x x x x x
      offset 408, epoch 1: x x x x x x x x x x x x x x x x x x x x x x x x x x x x x x x x x x x x x
      offset 445, epoch 1: x x x x x x x x x x x x x x x x x x x x x x x x x x x x x x x x x x x x x
      offset 482, epoch 1: x x x x x x x x x x x x x x x x x x x x x x x x x x x x x x x x x x x x x
      offset 519, epoch 1: x x x x x x x x x x x x x x x x x x x x x x x x x x x x x x x x x x x x x
      offset 556, epoch 1: x x x x x x x x x x x x x x x x x x x x x x x x x x x x x x x x x x x x x
      offset 593, epoch 1: x x x x x x x x x x x x x x x x x x x x x x x x x x x x x x x x x x x x x
      offset 630, epoch 1: x x x x x x x x x x x x x x x x x x x x x x x x x x x x x x x x x x x x x
      offset 667, epoch 1: x x x x x x x x x x x x x x x x x x x x x x x x x x x x x x x x x x x x x
      offset 704, epoch 1: x x x x x x x x x x x x x x x x x x x x x x x x x x x x x x x x x x x x x
      offset 741, epoch 1: x x x x x x x x x x x x x x x x x x x x x x x x x x x x x x x x x x x x x
      offset 778, epoch 1: x x x x x x x x x x x x x x x x x x x x x x x x x x x x x x x x x x x x x
      offset 815, epoch 1: x x x x x x x x x x x x x x x x x x x x x x x x x x x x x x x x x x x x x
      offset 852, epoch 1: x x x x x x x x x x x x x x x x x x x x x x x x x x x x x x x x x x x x x
      offset 889, epoch 1: x x x x x x x x x x x x x x x x x x x x x x x x x x x x x x x x x x x x x
      offset 926, epoch 1: x x x x x x x x x x x x x x x x x x x x x x x x x x x x x x x x x x x x x
      offset 963, epoch 1: x x x x x x x x x x x x x x x x x x x x x x x x x x x x x x x x x x x x x
      offset 1000, epoch 1: x x x x x x x x x x x x x x x x x x x x x x x x x x x x x x x x x x x x
      offset 1036, epoch 1: x x x x x x x x x x x x x x x x x x x x x x x x x x x x x x x x x x x x
      offset 1072, epoch 1: x x x x x x x x x x x x x x x x x x x x x x x x x x x x x x x x x x x x
      offset 1108, epoch 1: x x x x x x x x x x x x x x x x x x x x x x x x x x x x x x x x x x x x
      offset 1144, epoch 1: x x x x x x x x x x x x x x x x x x x x x x x x x x x x x x x x x x x x
      offset 1180, epoch 1: x x x x x x x x x x x x x x x x x x x x b
  r2: following r1 in epoch 1, 1,201 records, 1,201 committed
      the same log as r1
  r3: following r1 in epoch 1, 1,201 records, 1,201 committed
      the same log as r1
