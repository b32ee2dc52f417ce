   0.000s  controller  elects r1 for epoch 1, from {r1 r2 r3}
   0.002s  r1          leads in epoch 1
   0.002s  r2          follows r1 in epoch 1
   0.002s  r3          follows r1 in epoch 1
   0.100s  script      >>> cut r1 r2
   0.100s  script      >>> cut r1 r3
   1.100s  r1          asks for the in-sync set {r1}
   1.102s  controller  changes the in-sync set from {r1 r2 r3} to {r1}
   2.100s  r1          appends [a] at offset 0
   2.120s  r1          commits through offset 0
   2.120s  producer    [a] at offset 0 acknowledged
   2.200s  script      >>> crash r1
   2.400s  controller  can't elect: no member of {r1} answers
  12.200s  producer    [b] refused: r1 is down

At 12.200s: epoch 1, leader r1, in sync {r1}, minimum 1
  r1: down in epoch 1, 1 record, 1 committed
      offset 0, epoch 1: a
  r2: following r1 in epoch 1, 0 records, 0 committed
  r3: following r1 in epoch 1, 0 records, 0 committed
