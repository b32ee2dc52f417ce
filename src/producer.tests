import ./protocol { Event, Node }
import ./replica { Config }

// Two replicas and a producer. The clock stands still, so the set never changes.
type Bench {
  cluster: Cluster = Cluster(Config { replica_count: 2, minimum: 2 }),
  producer: Producer = Producer(2),
}

// Every node acts, and what it sends arrives.
fn Bench.take_turn(edit self) {
  var events = List<Event>(), packet_id = @cluster.packet_count
  for node in [Node.controller, :replica(0), :replica(1)] { @cluster.tick(node, 0s, edit events) }
  while packet_id < @cluster.packet_count {
    @cluster.deliver(packet_id, 0s, edit events)
    packet_id += 1
  }
}

fn Bench.commit(edit self, watermark: Offset) {
  for _ in 0..10 {
    if @cluster.replicas[0].watermark < watermark { @take_turn() }
  }

  expect @cluster.replicas[0].watermark == watermark
}

fn Bench.answer(edit self) -> Answer? {
  @producer.next_answer(@cluster, 0, is_down: false, now: 0s)
}

// A bench whose leader, replica 0, has just taken a write of this many values.
fn written(count: Size) -> (Bench, Batch) {
  var bench = Bench {}
  bench.take_turn()
  batch = bench.producer.write(edit bench.cluster, 0, List.filled(count, "x"), 0s)
  (bench, batch)
}

test "a write is acknowledged once, when the last of its values is committed" {
  var (bench, batch) = written(101)
  bench.commit(100)
  expect bench.answer() is none
  bench.commit(101)
  expect bench.answer() == :acknowledged(batch)
  expect bench.answer() is none
}

test "the same leader's watermark in a later epoch doesn't acknowledge a write" {
  var (bench, batch) = written(1)

  // Replica 1 copies the write and takes over, and then replica 0 takes over from it.
  bench.take_turn()
  for id in 0..2 {
    bench.cluster.restart(:replica(id), 0s)
    for _ in 0..2 { bench.take_turn() }
  }

  bench.commit(1)
  expect bench.cluster.replicas[0].epoch == 3 and bench.cluster.replicas[0].role is :leader(_)
  expect bench.answer() == :unconfirmed(batch, :stopped_leading)
}
