   0.000s  controller  elects r1 for epoch 1, from {r1 r2 r3}
   0.002s  r1          leads in epoch 1
   0.002s  r2          follows r1 in epoch 1
   0.002s  r3          follows r1 in epoch 1
   0.100s  r1          appends [a] at offset 0
   0.100s  script      >>> cut r1 r2
   0.100s  script      >>> cut r1 r3
   0.500s  script      >>> heal
   0.540s  r1          commits through offset 0
   0.540s  producer    [a] at offset 0 acknowledged
   0.600s  r1          appends [b] at offset 1
   0.600s  script      >>> cut r1 r2
   0.600s  script      >>> cut r1 r3
   1.000s  script      >>> heal
   1.040s  r1          commits through offset 1
   1.040s  producer    [b] at offset 1 acknowledged
   1.100s  r1          appends [c] at offset 2
   1.100s  script      >>> cut r1 r2
   1.100s  script      >>> cut r1 r3
   1.500s  script      >>> heal
   1.540s  r1          commits through offset 2
   1.540s  producer    [c] at offset 2 acknowledged
   1.600s  r1          appends [d] at offset 3
   1.600s  script      >>> cut r1 r2
   1.600s  script      >>> cut r1 r3
   2.000s  script      >>> heal
   2.040s  r1          commits through offset 3
   2.040s  producer    [d] at offset 3 acknowledged
   2.100s  r1          appends [e] at offset 4
   2.100s  script      >>> cut r1 r2
   2.100s  script      >>> cut r1 r3
   2.500s  script      >>> heal
   2.540s  r1          commits through offset 4
   2.540s  producer    [e] at offset 4 acknowledged
   2.600s  r1          appends [f] at offset 5
   2.600s  script      >>> cut r1 r2
   2.600s  script      >>> cut r1 r3
   3.000s  script      >>> heal
   3.040s  r1          commits through offset 5
   3.040s  producer    [f] at offset 5 acknowledged
   3.100s  consumer    reads [a b c d e f] at offsets 0-5 from r1

At 3.100s: epoch 1, leader r1, in sync {r1 r2 r3}, minimum 2
  r1: leading in epoch 1, 6 records, 6 committed
      offset 0, epoch 1: a b c d e f
  r2: following r1 in epoch 1, 6 records, 6 committed
      the same log as r1
  r3: following r1 in epoch 1, 6 records, 6 committed
      the same log as r1
