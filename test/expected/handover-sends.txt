   0.000s  controller  elects r1 for epoch 1, from {r1 r2 r3}
   0.002s  r1          leads in epoch 1
   0.002s  r2          follows r1 in epoch 1
   0.002s  r3          follows r1 in epoch 1
   0.100s  r1          appends [a] at offset 0 for send 1
   0.130s  script      >>> handover r2
   0.130s  controller  elects r2 for epoch 2, from {r1 r2 r3}
   0.130s  producer    send 1 waits: r2 isn't leading
   0.140s  r1          commits through offset 0
   0.142s  r1          follows r2 in epoch 2
   0.142s  r2          leads in epoch 2
   0.142s  r3          follows r2 in epoch 2
   0.160s  r2          already holds [a] at offset 0 for send 1
   0.160s  r2          appends [b] at offset 1 for send 2
   0.180s  r2          commits through offset 0
   0.180s  producer    send 1 acknowledged: [a] at offset 0
   0.200s  r2          commits through offset 1
   0.200s  producer    send 2 acknowledged: [b] at offset 1
   0.330s  consumer    reads [a b] at offsets 0-1 from r2

At 0.330s: epoch 2, leader r2, in sync {r1 r2 r3}, minimum 2
  r1: following r2 in epoch 2, 2 records, 2 committed
      offset 0, epoch 1: a
      offset 1, epoch 2: b
  r2: leading in epoch 2, 2 records, 2 committed
      the same log as r1
  r3: following r2 in epoch 2, 2 records, 2 committed
      the same log as r1
  sends: 2 acknowledged, 0 waiting, longest wait 0.080s
