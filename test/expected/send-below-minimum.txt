   0.000s  controller  elects r1 for epoch 1, from {r1 r2 r3}
   0.002s  r1          leads in epoch 1
   0.002s  r2          follows r1 in epoch 1
   0.002s  r3          follows r1 in epoch 1
   0.100s  script      >>> crash r2
   0.100s  script      >>> crash r3
   0.100s  r1          appends [a] at offset 0 for send 1
   1.100s  r1          asks for the in-sync set {r1}
   1.102s  controller  changes the in-sync set from {r1 r2 r3} to {r1}
   2.100s  producer    send 2 waits: r1 has too few replicas in sync
   2.100s  producer    [c] refused: r1 has too few replicas in sync

At 3.100s: epoch 1, leader r1, in sync {r1}, minimum 2
  r1: leading in epoch 1, 1 record, 0 committed
      offset 0, epoch 1: a
  r2: down in epoch 1, 0 records, 0 committed
  r3: down in epoch 1, 0 records, 0 committed
  sends: 0 acknowledged, 3 waiting, longest wait 3.000s

   3.100s  script      >>> restart r2
   3.102s  r2          follows r1 in epoch 1
   3.160s  r1          asks for the in-sync set {r1 r2}
   3.162s  controller  changes the in-sync set from {r1} to {r1 r2}
   3.200s  r1          commits through offset 0
   3.200s  producer    send 1 acknowledged: [a] at offset 0
   3.200s  r1          appends [b] at offset 1 for send 2
   3.200s  r1          appends [d] at offset 2 for send 3
   3.240s  r1          commits through offset 2
   3.240s  producer    send 2 acknowledged: [b] at offset 1
   3.240s  producer    send 3 acknowledged: [d] at offset 2
   4.100s  consumer    reads [a b d] at offsets 0-2 from r1

At 4.100s: epoch 1, leader r1, in sync {r1 r2}, minimum 2
  r1: leading in epoch 1, 3 records, 3 committed
      offset 0, epoch 1: a b d
  r2: following r1 in epoch 1, 3 records, 3 committed
      the same log as r1
  r3: down in epoch 1, 0 records, 0 committed
  sends: 3 acknowledged, 0 waiting, longest wait 3.100s
