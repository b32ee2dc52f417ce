   0.000s  controller  elects r1 for epoch 1, from {r1 r2 r3}
   0.002s  r1          leads in epoch 1
   0.002s  r2          follows r1 in epoch 1
   0.002s  r3          follows r1 in epoch 1
   0.100s  script      >>> isolate r1
   0.100s  r1          appends [a b] at offsets 0-1 for send 1
   0.200s  r1          appends [c] at offset 2 for send 2
   0.300s  controller  elects r2 for epoch 2, from {r1 r2 r3}
   0.300s  producer    send 1 waits: r2 isn't leading
   0.302s  r2          leads in epoch 2
   0.302s  r3          follows r2 in epoch 2
   0.320s  r2          appends [a b] at offsets 0-1 for send 1
   0.320s  r2          appends [c] at offset 2 for send 2
   1.100s  r1          asks for the in-sync set {r1}
   1.320s  r2          asks for the in-sync set {r2 r3}
   1.322s  controller  changes the in-sync set from {r1 r2 r3} to {r2 r3}
   1.360s  r2          commits through offset 2
   1.360s  producer    send 1 acknowledged: [a b] at offsets 0-1
   1.360s  producer    send 2 acknowledged: [c] at offset 2
   2.200s  script      >>> heal
   2.202s  r1          follows r2 in epoch 2
   2.224s  r1          truncates [a b c] at offsets 0-2: the leader has nothing from epoch 1
   2.280s  r2          asks for the in-sync set {r1 r2 r3}
   2.282s  controller  changes the in-sync set from {r2 r3} to {r1 r2 r3}
   3.200s  consumer    reads [a b c] at offsets 0-2 from r2

At 3.200s: epoch 2, leader r2, in sync {r1 r2 r3}, minimum 2
  r1: following r2 in epoch 2, 3 records, 3 committed
      offset 0, epoch 2: a b c
  r2: leading in epoch 2, 3 records, 3 committed
      the same log as r1
  r3: following r2 in epoch 2, 3 records, 3 committed
      the same log as r1
  sends: 2 acknowledged, 0 waiting, longest wait 1.260s
