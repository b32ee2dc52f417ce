   0.000s  controller  elects r1 for epoch 1, from {r1 r2 r3}
   0.002s  r1          leads in epoch 1
   0.002s  r2          follows r1 in epoch 1
   0.002s  r3          follows r1 in epoch 1
   0.100s  script      >>> crash r3
   1.120s  r1          asks for the in-sync set {r1 r2}
   1.122s  controller  changes the in-sync set from {r1 r2 r3} to {r1 r2}
   2.100s  r1          appends [a] at offset 0
   2.140s  r1          commits through offset 0
   2.140s  producer    [a] at offset 0 acknowledged
   2.200s  consumer    reads [a] at offset 0 from r1
   2.200s  script      >>> crash r1
   2.200s  script      >>> crash r2
   2.200s  script      >>> restart r3
   2.202s  r3          follows r1 in epoch 1
   2.400s  controller  can't elect: no member of {r1 r2} answers
   7.200s  script      >>> handover r3
   7.200s  operator    can't hand over to r3: r3 isn't in the in-sync set
   7.200s  producer    [b] refused: r1 is down
   7.200s  script      >>> restart r2
   7.202s  r2          follows r1 in epoch 1
   7.220s  controller  elects r2 for epoch 2, from {r1 r2}
   7.222s  r2          leads in epoch 2
   7.222s  r3          follows r2 in epoch 2
   7.280s  r2          asks for the in-sync set {r1 r2 r3}
   7.282s  controller  changes the in-sync set from {r1 r2} to {r1 r2 r3}
   8.240s  r2          asks for the in-sync set {r2 r3}
   8.242s  controller  changes the in-sync set from {r1 r2 r3} to {r2 r3}
   9.200s  script      >>> rewind
   9.200s  consumer    reads [a] at offset 0 from r2

At 9.200s: epoch 2, leader r2, in sync {r2 r3}, minimum 2
  r1: down in epoch 1, 1 record, 1 committed
      offset 0, epoch 1: a
  r2: leading in epoch 2, 1 record, 1 committed
      the same log as r1
  r3: following r2 in epoch 2, 1 record, 1 committed
      the same log as r1
