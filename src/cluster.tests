// An adversary runs the cluster in any order that it likes, while an audit checks the rules in
// NOTES.md after every step. The audit only looks at logs, reads and the controller's record.
import random

data Write { id: ReplicaId, offset: Offset, record: Record, was_below_minimum: Bool }

type Audit {
  cluster: Cluster,
  now: Time = 0s,
  promised: Map<Offset, Record> = Map(),  // All that was read or acknowledged.
  unacknowledged: List<Write> = [],
  write_count: Size = 0,
  trim_count: Size = 0,
}

fn Audit.promise(edit self, offset: Offset, record: Record) {
  expect @promised.get_or_insert(offset, record) == record
}

fn Audit.write(edit self, id: ReplicaId) {
  recorded = copy @cluster.controller.assignment
  was_below_minimum = recorded.in_sync.size < @cluster.config.minimum
  @write_count += 1
  record = Record { epoch: @cluster.replicas[id].epoch, value: "w{@write_count}" }
  offset = @cluster.write(id, record.value) catch _ { return }
  expect not was_below_minimum or record.epoch < recorded.epoch
  @unacknowledged.push(Write { id, offset, record, was_below_minimum })
}

fn Audit.read(edit self, id: ReplicaId) {
  for offset, record in @cluster.read(id, 0) else [] { @promise(offset, record) }
}

fn Audit.observe(edit self, event: Event, members_before: Set<ReplicaId>) {
  if event is :elected(assignment) { expect members_before.has(assignment.leader) }
  if event is :trimmed(id, trim) {
    // The first record to go is one that the leader doesn't have there.
    :follower(leader, _) = @cluster.replicas[id].role else panic("only a follower trims")
    if @cluster.replicas[leader].epoch == @cluster.replicas[id].epoch {
      expect @cluster.replicas[leader].log.get(trim.from) != trim.removed[0]
    }

    @trim_count += 1
  }

  if event is :committed(id, epoch, watermark) {
    for write in copy @unacknowledged {
      if write.id != id or write.record.epoch != epoch or write.offset >= watermark { continue }
      expect not write.was_below_minimum
      expect @cluster.replicas.count(replica => replica.log.get(write.offset) == write.record)
        >= @cluster.config.minimum
      @promise(write.offset, write.record)
      @unacknowledged.retain(other => other != write)
    }
  }
}

// Takes one random step. A node that's asleep neither runs nor receives, but its packets wait.
fn Audit.step(edit self, edit rng: random.Rng, asleep: [Node]) {
  members_before = copy @cluster.controller.assignment.in_sync
  id = Size(rng.below(@cluster.replicas.size))
  node: Node = if rng.below(@cluster.replicas.size + 1) == 0 { :controller } else { :replica(id) }
  var events = List<Event>()
  match rng.below(200) {
    0 => @cluster.restart(node, @now)
    1 => @now += 400ms
    2..=11 => @now += 20ms
    12..=17 => @write(id)
    18..=21 => @read(id)
    22..=69 => if not asleep.has(node) { @cluster.tick(node, @now, edit events) }
    else => if @cluster.sent_count > 0 {
      // Mostly a recent packet, but sometimes any that was ever sent.
      reach = if rng.chance(0.1) { @cluster.sent_count } else { min(@cluster.sent_count, 8) }
      packet_id = Size(@cluster.sent_count - 1 - rng.below(reach))
      if not asleep.has(@cluster.in_flight[packet_id].to) {
        @cluster.deliver(packet_id, @now, edit events)
      }
    }
  }

  for event in events { @observe(event, members_before) }
  for member in @cluster.controller.assignment.in_sync {
    expect @promised.all((offset, record) => @cluster.replicas[member].log.get(offset) == record)
  }
}

fn attacked(seed: u32, config: Config) -> Audit {
  var rng = random.new(seed), audit = Audit { cluster: Cluster(config) }
  nodes = [Node.controller] + List.filled_by(config.replica_count, id => Node.replica(id))
  for _ in 0..20 {
    asleep = nodes.filter(_ => rng.chance(0.25))
    for _ in 0..250 { audit.step(edit rng, asleep) }
  }

  audit
}

type ReplicaCount = Size where 1 <= it <= 5

test "no order of events breaks a rule" (seed: u32, replica_count: ReplicaCount, spare: u8) {
  set_time_limit(120s)
  _ = attacked(seed, Config { replica_count, minimum: Size(replica_count - spare % replica_count) })
}

test "the adversary does cause elections, commits and trims" {
  runs = List.filled_by(10, seed => attacked(u32(seed), Config { replica_count: 3, minimum: 2 }))
  expect runs.sum(audit => audit.cluster.controller.assignment.epoch) >= 100
  expect runs.sum(audit => audit.promised.size) >= 100
  expect runs.sum(audit => audit.trim_count) >= 20
}
