   0.000s  controller  elects r1 for epoch 1, from {r1 r2 r3}
   0.002s  r1          leads in epoch 1
   0.002s  r2          follows r1 in epoch 1
   0.002s  r3          follows r1 in epoch 1
   0.100s  script      >>> slow r2 80ms
   0.100s  script      >>> slow r3 80ms
   0.100s  r1          appends [x x x x x x x x x x x x x x x x x x x x x x x x x x x x x x x x x x x x x x x x x x x x x x x x x x x x x x x x x x x x x x x x x x x x x x x x x x x x x x x x x x x x x x x x x x x x x x x x x x x x x x x x x x x x x x x x x x x x x x x x x x x x x x x x x x x x x x x x x x x x x x x x x x x x x x x x x x x x x x x x x x x x x x x x x x x x x x x x x x x x x x x x x x x x x x x x x x x x x x x x x x x x x x x x x x x x x x x x x x x x x x x x x x x x x x x x x x x x x x x x x x x x x x x x x x x x x x x x x x x x x x x x x x x x x x x x x x x x x x x x x x x x x x x x x x x x x x x x x x x x x x x x x x x x x x x x x x x x x x x x x x x x x x x x x x x x x x x x x x x x x x x x x x x x x x x x x x x x x x x x x x x x x x x x x x x x x x x x x x x x x x x x x x x x x x x x x x x x x x x x x x x x x x x x x x x x x x x x x x x x x x x x x x x x x x x x x x x x x x x x x x x x x x x x x x x x x x x x x x x x x x x x x x x x x x x x x x x x x x x x x x x x x x x x x x x x x x x x x x x x x x x x x x x x x x x x x x x x x x x x x x x x x x x x x x x x x x x x x x x x x x x x x x x x x x x x x x x x x x x x x x x x x x x x x x x x x x x x x x x x x x x x x x x x x x x x x x x x x x x x x x x x x x x x x x x x x x x x x x x x x x x x x x x x x x x x x x x x x x x x x x x x x x x x x x x x x x x x x x x x x x x x x x x x x x x x x x x x x x x x x x x x x x x x x x x x x x x x x x x x x x x x x x x x x x x x x x x x x x x x x x x x x x x x x x x x x x x x x x x x x x x x x x x x x x x x x x x x x x x x x x x x x x x x x x x x x x x x x x x x x x x x x x x x x x x x x x x x x x x x] at offsets 0-799
   0.300s  r1          commits through offset 99
   0.480s  r1          commits through offset 199
   0.660s  r1          commits through offset 299
   0.840s  r1          commits through offset 399
   1.020s  r1          commits through offset 499
   1.100s  r1          asks for the in-sync set {r1}
   1.200s  r1          commits through offset 599
   1.200s  producer    [a] refused: r1 has too few replicas in sync
   1.380s  r1          commits through offset 699
   1.560s  r1          commits through offset 799
   1.560s  producer    [x x x x x x x x x x x x x x x x x x x x x x x x x x x x x x x x x x x x x x x x x x x x x x x x x x x x x x x x x x x x x x x x x x x x x x x x x x x x x x x x x x x x x x x x x x x x x x x x x x x x x x x x x x x x x x x x x x x x x x x x x x x x x x x x x x x x x x x x x x x x x x x x x x x x x x x x x x x x x x x x x x x x x x x x x x x x x x x x x x x x x x x x x x x x x x x x x x x x x x x x x x x x x x x x x x x x x x x x x x x x x x x x x x x x x x x x x x x x x x x x x x x x x x x x x x x x x x x x x x x x x x x x x x x x x x x x x x x x x x x x x x x x x x x x x x x x x x x x x x x x x x x x x x x x x x x x x x x x x x x x x x x x x x x x x x x x x x x x x x x x x x x x x x x x x x x x x x x x x x x x x x x x x x x x x x x x x x x x x x x x x x x x x x x x x x x x x x x x x x x x x x x x x x x x x x x x x x x x x x x x x x x x x x x x x x x x x x x x x x x x x x x x x x x x x x x x x x x x x x x x x x x x x x x x x x x x x x x x x x x x x x x x x x x x x x x x x x x x x x x x x x x x x x x x x x x x x x x x x x x x x x x x x x x x x x x x x x x x x x x x x x x x x x x x x x x x x x x x x x x x x x x x x x x x x x x x x x x x x x x x x x x x x x x x x x x x x x x x x x x x x x x x x x x x x x x x x x x x x x x x x x x x x x x x x x x x x x x x x x x x x x x x x x x x x x x x x x x x x x x x x x x x x x x x x x x x x x x x x x x x x x x x x x x x x x x x x x x x x x x x x x x x x x x x x x x x x x x x x x x x x x x x x x x x x x x x x x x x x x x x x x x x x x x x x x x x x x x x x x x x x x x x x x x x x x x x x x x x x x x x x x x x x x x x x x x x x x x x x x x x] at offsets 0-799 acknowledged
   2.200s  r1          appends [b] at offset 800
   2.400s  r1          commits through offset 800
   2.400s  producer    [b] at offset 800 acknowledged

At 2.700s: epoch 1, leader r1, in sync {r1 r2 r3}, minimum 2
  r1: leading in epoch 1, 801 records, 801 committed
      offset 0, epoch 1: x x x x x x x x x x x x x x x x x x x x x x x x x x x x x x x x x x x x x x
      offset 38, epoch 1: x x x x x x x x x x x x x x x x x x x x x x x x x x x x x x x x x x x x x
      offset 75, epoch 1: x x x x x x x x x x x x x x x x x x x x x x x x x x x x x x x x x x x x x
      offset 112, epoch 1: x x x x x x x x x x x x x x x x x x x x x x x x x x x x x x x x x x x x x
      offset 149, epoch 1: x x x x x x x x x x x x x x x x x x x x x x x x x x x x x x x x x x x x x
      offset 186, epoch 1: x x x x x x x x x x x x x x x x x x x x x x x x x x x x x x x x x x x x x
      offset 223, epoch 1: x x x x x x x x x x x x x x x x x x x x x x x x x x x x x x x x x x x x x
      offset 260, epoch 1: x x x x x x x x x x x x x x x x x x x x x x x x x x x x x x x x x x x x x
      offset 297, epoch 1: x x x x x x x x x x x x x x x x x x x x x x x x x x x x x x x x x x x x x
      offset 334, epoch 1: x x x x x x x x x x x x x x x x x x x x x x x x x x x x x x x x x x x x x
      offset 371, epoch 1: x x x x x x x x x x x x x x x x x x x x x x x x x x x x x x x x x x x x x
      offset 408, epoch 1: x x x x x x x x x x x x x x x x x x x x x x x x x x x x x x x x x x x x x
      offset 445, epoch 1: x x x x x x x x x x x x x x x x x x x x x x x x x x x x x x x x x x x x x
      offset 482, epoch 1: x x x x x x x x x x x x x x x x x x x x x x x x x x x x x x x x x x x x x
      offset 519, epoch 1: x x x x x x x x x x x x x x x x x x x x x x x x x x x x x x x x x x x x x
      offset 556, epoch 1: x x x x x x x x x x x x x x x x x x x x x x x x x x x x x x x x x x x x x
      offset 593, epoch 1: x x x x x x x x x x x x x x x x x x x x x x x x x x x x x x x x x x x x x
      offset 630, epoch 1: x x x x x x x x x x x x x x x x x x x x x x x x x x x x x x x x x x x x x
      offset 667, epoch 1: x x x x x x x x x x x x x x x x x x x x x x x x x x x x x x x x x x x x x
      offset 704, epoch 1: x x x x x x x x x x x x x x x x x x x x x x x x x x x x x x x x x x x x x
      offset 741, epoch 1: x x x x x x x x x x x x x x x x x x x x x x x x x x x x x x x x x x x x x
      offset 778, epoch 1: x x x x x x x x x x x x x x x x x x x x x x b
  r2: following r1 in epoch 1, 801 records, 801 committed
      the same log as r1
  r3: following r1 in epoch 1, 801 records, 801 committed
      the same log as r1
