   0.000s  controller  elects r1 for epoch 1, from {r1 r2 r3}
   0.002s  r1          leads in epoch 1
   0.002s  r2          follows r1 in epoch 1
   0.002s  r3          follows r1 in epoch 1
   0.100s  script      >>> jitter 15ms
   0.100s  script      >>> lose 20%
   0.100s  script      >>> duplicate 30%
   0.100s  r1          appends [a] at offset 0
   0.100s  r1          appends [b c] at offsets 1-2 for send 1
   0.140s  r1          commits through offset 2
   0.140s  producer    [a] at offset 0 acknowledged
   0.140s  producer    send 1 acknowledged: [b c] at offsets 1-2
   0.200s  script      >>> restart r1
   0.200s  producer    send 2 waits: r1 isn't leading
   0.220s  controller  elects r1 for epoch 2, from {r1 r2 r3}
   0.223s  r1          leads in epoch 2
   0.229s  r2          follows r1 in epoch 2
   0.240s  r1          appends [d] at offset 3 for send 2
   0.248s  r3          follows r1 in epoch 2
   0.340s  r1          commits through offset 3
   0.340s  producer    send 2 acknowledged: [d] at offset 3
   1.200s  script      >>> heal
   2.200s  consumer    reads [a b c d] at offsets 0-3 from r1

At 2.200s: epoch 2, leader r1, in sync {r1 r2 r3}, minimum 2
  r1: leading in epoch 2, 4 records, 4 committed
      offset 0, epoch 1: a b c
      offset 3, epoch 2: d
  r2: following r1 in epoch 2, 4 records, 4 committed
      the same log as r1
  r3: following r1 in epoch 2, 4 records, 4 committed
      the same log as r1
  sends: 2 acknowledged, 0 waiting, longest wait 0.140s
