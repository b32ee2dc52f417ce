// Sends this many packets from the controller to replica 0 at time 0, and waits for them all.
fn arrivals(faults: [Fault], count: Size = 1, is_healed: Bool = false) -> List<Arrival> {
  var network = Network(1), arrived = List<Arrival>()
  for fault in faults { network.inject(fault) }
  if is_healed { network.heal() }
  for packet_id in 0..count {
    network.carry(Transit { packet_id, from: :controller, to: :replica(0) }, 0s)
  }

  expect network.next_arrival(1ms) is none
  while network.next_arrival(1h) is some(arrival) { arrived.push(arrival) }
  arrived
}

const on_time = Arrival { at: 2ms, packet_id: 0, is_lost: false, is_last: true }

test "a healthy network delivers each packet once, in order" {
  expect arrivals([], 2) == [on_time, Arrival { ..on_time, packet_id: 1 }]
}

test "a cut loses packets either way, and only on its own link" {
  expect arrivals([:cut(:replica(0), :controller)])[0].is_lost
  expect arrivals([:isolate(each(Node.controller, :replica(0)))])[0].is_lost
  expect arrivals([:cut(:replica(1), :controller), :isolate(:replica(2))]) == [on_time]
}

test "the delays of a slow sender and a slow receiver add up" {
  expect arrivals([:slow(:controller, 10ms), :slow(:replica(0), 1s)])[0].at == 1012ms
}

test "jitter reorders packets, within its limit" {
  arrived = arrivals([:jitter(50ms)], 100)
  expect not arrived.map(arrival => arrival.packet_id).is_sorted()
  expect arrived.map(arrival => arrival.at).is_sorted() and arrived[99].at <= 52ms
}

test "packets are lost and duplicated at about the rate that's asked for" {
  expect 250 <= arrivals([:lose(30)], 1000).count(arrival => arrival.is_lost) <= 350
  expect arrivals([:duplicate(100)])
    == [Arrival { ..on_time, is_last: false }, Arrival { ..on_time, at: 4ms }]
}

test "healing ends every fault" {
  faults: List<Fault> = [:isolate(:controller), :lose(100), :duplicate(100), :jitter(1s)]
  expect arrivals(faults, is_healed: true) == [on_time]
}
