   0.000s  controller  elects r1 for epoch 1, from {r1 r2 r3}
   0.002s  r1          leads in epoch 1
   0.002s  r2          follows r1 in epoch 1
   0.002s  r3          follows r1 in epoch 1
   0.100s  r1          appends [a] at offset 0 for send 1
   0.130s  script      >>> crash r1
   0.130s  producer    send 1 waits: r1 is down
   0.340s  controller  elects r2 for epoch 2, from {r1 r2 r3}
   0.340s  producer    send 1 waits: r2 isn't leading
   0.342s  r2          leads in epoch 2
   0.342s  r3          follows r2 in epoch 2
   0.360s  r2          already holds [a] at offset 0 for send 1
   0.360s  r2          appends [b] at offset 1 for send 2
   1.360s  r2          asks for the in-sync set {r2 r3}
   1.362s  controller  changes the in-sync set from {r1 r2 r3} to {r2 r3}
   1.400s  r2          commits through offset 1
   1.400s  producer    send 1 acknowledged: [a] at offset 0
   1.400s  producer    send 2 acknowledged: [b] at offset 1
   2.130s  consumer    reads [a b] at offsets 0-1 from r2

At 2.130s: epoch 2, leader r2, in sync {r2 r3}, minimum 2
  r1: down in epoch 1, 1 record, 0 committed
      offset 0, epoch 1: a
  r2: leading in epoch 2, 2 records, 2 committed
      offset 0, epoch 1: a
      offset 1, epoch 2: b
  r3: following r2 in epoch 2, 2 records, 2 committed
      the same log as r2
  sends: 2 acknowledged, 0 waiting, longest wait 1.300s
