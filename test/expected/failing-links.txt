   0.000s  controller  elects r1 for epoch 1, from {r1 r2 r3}
   0.002s  r1          leads in epoch 1
   0.002s  r2          follows r1 in epoch 1
   0.002s  r3          follows r1 in epoch 1
   0.100s  r1          appends [x x x x x x x x x x x x x x x x x x x x x x x x x x x x x x x x x x x x x x x x x x x x x x x x x x x x x x x x x x x x x x x x x x x x x x x x x x x x x x x x x x x x x x x x x x x x x x x x x x x x x x x x x x x x x x x x x x x x x x x x x x x x x x x x x x x x x x x x x x x x x x x x x x x x x x x x x x x x x x x x x x x x x x x x x x x x x x x x x x x x x x x x x x x x x x x x x x x x x x x x x x x x x x x x x x x x x x x x x x x x x x x x x x x x x x x x x x x x x x x x x x x x x x x x x x x x x x x x x x x x x x x x x x x x x x x x x x x x x x x x x x x x x x x x x x x x x x x x x x x x x x x x x x x x x x x x x x x x x x x x x x x x x x x x x x x x x x x x x x x x x x x x x x x x x x x x x x x x x x x x x x x x x x x x x x x x x x x x x x x x x x x x x x x x x x x x x x x x x x x x x x x x x x x x x x x x x x x x x x x x x x x x x x x x x x x x x x x x x x x x x x x x x x x x x x x x x x x x x x x x x x x x x x x x x x x x x x x x x x x x x x x x x x x x x x x x x x x x x x x x x x x x x x x x x x x x x x x x x x x x x x x x x x x x x x x x x x x x x x x x x x x x x x x x x x x x x x x x x x x x x x x x x x x x x x x x x x x x x x x x x x x x x x x x x x x x x x x x x x x x x x x x x x x x x x x x x x x x x x x x x x x x x x x x x x x x x x x x x x x x x x x x x x x x x x x x x x x x x x x x x x x x x x x x x x x x x x x x x x x x x x x x x x x x x x x x x x x x x x x x x x x x x x x x x x x x x x x x x x x x x x x x x x x x x x x x x x x x x x x x x x x x x x x x x x x x x x x x x x x x x x x x x x x x x x x x x x x x x x x x x x x x x x x x x x x x x x x x x x x x x x x x x x x x x x x x x x x x x x x x x x x x x x x x x x x x x x x x x x x x x x x x x x x x x x x x x x x x x x x x x x x x x x x x x x x x x x x x x x x x x x x x x x x x x x x x x x x x x x x x x x x x x x x x x x x x x x x x x x x x x x x x x x x x x x x x x x x x x x x x x x x x x x x x x x x x x x x x x x x x x x x x x x x x x x x x x x x x x x x x x x x x x x x x x x x x x x x x x x x x x x x x x x x x x x x x x x x x x x x x x x x x x x x x x x x x x x x x x x x x x x x x x x x x x x x x x x x x x x x x x x x x x x x x x x x x x x x x x x x x x x x x x x x x x x x x x x x x x x x x x x x x x x x x x x x x x x x x x x x x x x x x x x x x x x x x x x x x x x x x x x x x x x x x x x x x x x x x x x x x x x x x x x x x x x x x x x x x x x x x x x x x x x x x x x x x x x x x x x x x] at offsets 0-1199
   0.100s  script      >>> cut r1 r2
   0.100s  script      >>> cut r1 r3
   0.550s  script      >>> heal
   0.600s  r1          commits through offset 99
   0.600s  script      >>> cut r1 r2
   0.600s  script      >>> cut r1 r3
   1.050s  script      >>> heal
   1.080s  r1          commits through offset 199
   1.100s  r1          commits through offset 299
   1.100s  r1          asks for the in-sync set {r1}
   1.100s  script      >>> cut r1 r2
   1.100s  script      >>> cut r1 r3
   1.120s  controller  elects r2 for epoch 2, from {r1 r2 r3}
   1.122s  r1          follows r2 in epoch 2
   1.122s  producer    [x x x x x x x x x x x x x x x x x x x x x x x x x x x x x x x x x x x x x x x x x x x x x x x x x x x x x x x x x x x x x x x x x x x x x x x x x x x x x x x x x x x x x x x x x x x x x x x x x x x x x x x x x x x x x x x x x x x x x x x x x x x x x x x x x x x x x x x x x x x x x x x x x x x x x x x x x x x x x x x x x x x x x x x x x x x x x x x x x x x x x x x x x x x x x x x x x x x x x x x x x x x x x x x x x x x x x x x x x x x x x x x x x x x x x x x x x x x x x x x x x x x x x x x x x x x x x x x x x x x x x x x x x x x x x x x x x x x x x x x x x x x x x x x x x x x x x x x x x x x x x x x x x x x x x x x x x x x x x x x x x x x x x x x x x x x x x x x x x x x x x x x x x x x x x x x x x x x x x x x x x x x x x x x x x x x x x x x x x x x x x x x x x x x x x x x x x x x x x x x x x x x x x x x x x x x x x x x x x x x x x x x x x x x x x x x x x x x x x x x x x x x x x x x x x x x x x x x x x x x x x x x x x x x x x x x x x x x x x x x x x x x x x x x x x x x x x x x x x x x x x x x x x x x x x x x x x x x x x x x x x x x x x x x x x x x x x x x x x x x x x x x x x x x x x x x x x x x x x x x x x x x x x x x x x x x x x x x x x x x x x x x x x x x x x x x x x x x x x x x x x x x x x x x x x x x x x x x x x x x x x x x x x x x x x x x x x x x x x x x x x x x x x x x x x x x x x x x x x x x x x x x x x x x x x x x x x x x x x x x x x x x x x x x x x x x x x x x x x x x x x x x x x x x x x x x x x x x x x x x x x x x x x x x x x x x x x x x x x x x x x x x x x x x x x x x x x x x x x x x x x x x x x x x x x x x x x x x x x x x x x x x x x x x x x x x x x x x x x x x x x x x x x x x x x x x x x x x x x x x x x x x x x x x x x x x x x x x x x x x x x x x x x x x x x x x x x x x x x x x x x x x x x x x x x x x x x x x x x x x x x x x x x x x x x x x x x x x x x x x x x x x x x x x x x x x x x x x x x x x x x x x x x x x x x x x x x x x x x x x x x x x x x x x x x x x x x x x x x x x x x x x x x x x x x x x x x x x x x x x x x x x x x x x x x x x x x x x x x x x x x x x x x x x x x x x x x x x x x x x x x x x x x x x x x x x x x x x x x x x x x x x x x x x x x x x x x x x x x x x x x x x x x x x x x x x x x x x x x x x x x x x x x x x x x x x x x x x x x x x x x x x x x x x x x x x x x x x x x x x x x x x x x x x x x x x x x x x x x x x x x x x x x x x x x x x x x x x x x x x x x x x x x x x x x x x x x x x x x x x x x x x x x x x x x x x x x x x x x x x x] at offsets 0-1199 unconfirmed: r1 stopped leading
   1.122s  r2          leads in epoch 2
   1.122s  r3          follows r2 in epoch 2
   1.550s  script      >>> heal
   1.564s  r1          truncates [x x x x x x x x x x x x x x x x x x x x x x x x x x x x x x x x x x x x x x x x x x x x x x x x x x x x x x x x x x x x x x x x x x x x x x x x x x x x x x x x x x x x x x x x x x x x x x x x x x x x x x x x x x x x x x x x x x x x x x x x x x x x x x x x x x x x x x x x x x x x x x x x x x x x x x x x x x x x x x x x x x x x x x x x x x x x x x x x x x x x x x x x x x x x x x x x x x x x x x x x x x x x x x x x x x x x x x x x x x x x x x x x x x x x x x x x x x x x x x x x x x x x x x x x x x x x x x x x x x x x x x x x x x x x x x x x x x x x x x x x x x x x x x x x x x x x x x x x x x x x x x x x x x x x x x x x x x x x x x x x x x x x x x x x x x x x x x x x x x x x x x x x x x x x x x x x x x x x x x x x x x x x x x x x x x x x x x x x x x x x x x x x x x x x x x x x x x x x x x x x x x x x x x x x x x x x x x x x x x x x x x x x x x x x x x x x x x x x x x x x x x x x x x x x x x x x x x x x x x x x x x x x x x x x x x x x x x x x x x x x x x x x x x x x x x x x x x x x x x x x x x x x x x x x x x x x x x x x x x x x x x x x x x x x x x x x x x x x x x x x x x x x x x x x x x x x x x x x x x x x x x x x x x x x x x x x x x x x x x x x x x x x x x x x x x x x x x x x x x x x x x x x x x x x x x x x x x x x x x x x x x x x x x x x x x x x x x x x x x x x x x x x x x x x x x x x x x x x x x x x x x x x x x x x x x x x x x x x x x x x x x x x x x x x x x x x x x x x x x x x x x x x x x x x x x x x x x x x x x x x x x x x x x x x x x x x x x x x x x x x x x x x x x x x x x x x x x x x x x x x x x x x x x x x x x x x x x x x x x x x x x x x x x x x x x x x x x x x x x x x] at offsets 400-1199: the leader's epoch 1 ends at offset 399
   1.600s  r2          commits through offset 399
   1.600s  script      >>> crash r1
   2.620s  r2          asks for the in-sync set {r2 r3}
   2.622s  controller  changes the in-sync set from {r1 r2 r3} to {r2 r3}
   3.600s  r2          appends [b] at offset 400
   3.640s  r2          commits through offset 400
   3.640s  producer    [b] at offset 400 acknowledged

At 3.700s: epoch 2, leader r2, in sync {r2 r3}, minimum 2
  r1: down in epoch 2, 400 records, 300 committed
      offset 0, epoch 1: x x x x x x x x x x x x x x x x x x x x x x x x x x x x x x x x x x x x x x
      offset 38, epoch 1: x x x x x x x x x x x x x x x x x x x x x x x x x x x x x x x x x x x x x
      offset 75, epoch 1: x x x x x x x x x x x x x x x x x x x x x x x x x x x x x x x x x x x x x
      offset 112, epoch 1: x x x x x x x x x x x x x x x x x x x x x x x x x x x x x x x x x x x x x
      offset 149, epoch 1: x x x x x x x x x x x x x x x x x x x x x x x x x x x x x x x x x x x x x
      offset 186, epoch 1: x x x x x x x x x x x x x x x x x x x x x x x x x x x x x x x x x x x x x
      offset 223, epoch 1: x x x x x x x x x x x x x x x x x x x x x x x x x x x x x x x x x x x x x
      offset 260, epoch 1: x x x x x x x x x x x x x x x x x x x x x x x x x x x x x x x x x x x x x
      offset 297, epoch 1: x x x x x x x x x x x x x x x x x x x x x x x x x x x x x x x x x x x x x
      offset 334, epoch 1: x x x x x x x x x x x x x x x x x x x x x x x x x x x x x x x x x x x x x
      offset 371, epoch 1: x x x x x x x x x x x x x x x x x x x x x x x x x x x x x
  r2: leading in epoch 2, 401 records, 401 committed
      offset 0, epoch 1: x x x x x x x x x x x x x x x x x x x x x x x x x x x x x x x x x x x x x x
      offset 38, epoch 1: x x x x x x x x x x x x x x x x x x x x x x x x x x x x x x x x x x x x x
      offset 75, epoch 1: x x x x x x x x x x x x x x x x x x x x x x x x x x x x x x x x x x x x x
      offset 112, epoch 1: x x x x x x x x x x x x x x x x x x x x x x x x x x x x x x x x x x x x x
      offset 149, epoch 1: x x x x x x x x x x x x x x x x x x x x x x x x x x x x x x x x x x x x x
      offset 186, epoch 1: x x x x x x x x x x x x x x x x x x x x x x x x x x x x x x x x x x x x x
      offset 223, epoch 1: x x x x x x x x x x x x x x x x x x x x x x x x x x x x x x x x x x x x x
      offset 260, epoch 1: x x x x x x x x x x x x x x x x x x x x x x x x x x x x x x x x x x x x x
      offset 297, epoch 1: x x x x x x x x x x x x x x x x x x x x x x x x x x x x x x x x x x x x x
      offset 334, epoch 1: x x x x x x x x x x x x x x x x x x x x x x x x x x x x x x x x x x x x x
      offset 371, epoch 1: x x x x x x x x x x x x x x x x x x x x x x x x x x x x x
      offset 400, epoch 2: b
  r3: following r2 in epoch 2, 401 records, 401 committed
      the same log as r2
