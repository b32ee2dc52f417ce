import ./rounds { run_pair, started_pair }

type Bench { cluster: Cluster = started_pair(), producer: Producer = Producer(2) }

fn Bench.commit(edit self, watermark: Offset) {
  for _ in 0..10 {
    if @cluster.replicas[0].watermark < watermark { run_pair(edit @cluster) }
  }

  expect @cluster.replicas[0].watermark == watermark
}

fn Bench.answer(edit self) -> Answer? {
  @producer.next_answer(@cluster, 0, is_down: false, now: 0s)
}

// A bench whose leader, replica 0, has just taken a write of this many values.
fn written(count: Size) -> (Bench, Batch) {
  var bench = Bench {}
  batch = bench.producer.write(edit bench.cluster, 0, List.filled(count, "x"), 0s)
  (bench, batch)
}

test "a write is acknowledged once, when the last of its values is committed" {
  var (bench, batch) = written(101)
  bench.commit(100)
  expect bench.answer() is none
  bench.commit(101)
  expect bench.answer() == :acknowledged(batch)
  expect bench.answer() is none
}

test "the same leader's watermark in a later epoch doesn't acknowledge a write" {
  var (bench, batch) = written(1)

  // Replica 1 copies the write and takes over, and then replica 0 takes over from it.
  run_pair(edit bench.cluster)
  for id in 0..2 {
    bench.cluster.restart(:replica(id), 0s)
    run_pair(edit bench.cluster, rounds: 2)
  }

  bench.commit(1)
  expect bench.cluster.replicas[0].epoch == 3 and bench.cluster.replicas[0].role is :leader(_)
  expect bench.answer() == :unconfirmed(batch, :stopped_leading)
}
