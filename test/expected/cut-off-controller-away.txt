   0.000s  controller  elects r1 for epoch 1, from {r1 r2 r3}
   0.002s  r1          leads in epoch 1
   0.002s  r2          follows r1 in epoch 1
   0.002s  r3          follows r1 in epoch 1
   0.100s  script      >>> cut r1 r2
   0.100s  script      >>> cut r1 r3
   0.100s  r1          appends [a] at offset 0
   0.900s  script      >>> isolate controller
   1.100s  controller  can't elect: no member of {r1 r2 r3} answers
   1.100s  r1          asks for the in-sync set {r1}
   1.150s  script      >>> heal
   1.150s  script      >>> cut r1 r2
   1.150s  script      >>> cut r1 r3
   1.180s  controller  elects r2 for epoch 2, from {r1 r2 r3}
   1.182s  r1          follows r2 in epoch 2
   1.182s  producer    [a] at offset 0 unconfirmed: r1 stopped leading
   1.182s  r2          leads in epoch 2
   1.182s  r3          follows r2 in epoch 2
   2.200s  r2          asks for the in-sync set {r2 r3}
   2.202s  controller  changes the in-sync set from {r1 r2 r3} to {r2 r3}
   4.150s  r2          appends [b] at offset 0
   4.150s  producer    [c] refused: r1 isn't leading
   4.150s  consumer    can't read: r1 isn't leading
   4.200s  r2          commits through offset 0
   4.200s  producer    [b] at offset 0 acknowledged
   4.250s  script      >>> heal
   4.264s  r1          truncates [a] at offset 0: the leader has nothing from epoch 1
   4.320s  r2          asks for the in-sync set {r1 r2 r3}
   4.322s  controller  changes the in-sync set from {r2 r3} to {r1 r2 r3}
   4.450s  consumer    reads [b] at offset 0 from r2

At 4.450s: epoch 2, leader r2, in sync {r1 r2 r3}, minimum 2
  r1: following r2 in epoch 2, 1 record, 1 committed
      offset 0, epoch 2: b
  r2: leading in epoch 2, 1 record, 1 committed
      the same log as r1
  r3: following r2 in epoch 2, 1 record, 1 committed
      the same log as r1
