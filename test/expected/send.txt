   0.000s  controller  elects r1 for epoch 1, from {r1 r2 r3}
   0.002s  r1          leads in epoch 1
   0.002s  r2          follows r1 in epoch 1
   0.002s  r3          follows r1 in epoch 1
   0.100s  r1          appends [a a] at offsets 0-1 for send 1
   0.100s  r1          appends [b] at offset 2
   0.100s  r1          appends [a] at offset 3 for send 2
   0.140s  r1          commits through offset 3
   0.140s  producer    [b] at offset 2 acknowledged
   0.140s  producer    send 1 acknowledged: [a a] at offsets 0-1
   0.140s  producer    send 2 acknowledged: [a] at offset 3
   0.200s  consumer    reads [a a b a] at offsets 0-3 from r1

At 0.200s: epoch 1, leader r1, in sync {r1 r2 r3}, minimum 2
  r1: leading in epoch 1, 4 records, 4 committed
      offset 0, epoch 1: a a b a
  r2: following r1 in epoch 1, 4 records, 4 committed
      the same log as r1
  r3: following r1 in epoch 1, 4 records, 4 committed
      the same log as r1
  sends: 2 acknowledged, 0 waiting, longest wait 0.040s
