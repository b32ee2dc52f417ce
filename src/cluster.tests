// An adversary runs the cluster in any order that it likes, while an audit checks the rules in
// NOTES.md after every step. The audit only looks at logs, reads, the controller's record and what
// the real producer hears, of writes and of sends.
import random
import ./configs { SmallCluster, two_of_three }
import ./producer { Producer }
import ./rounds { Move, Round }
import ./send_model { Model, line_for }
import ./sender { Sender }

const small_hand = 4

type Audit {
  cluster: Cluster,
  producer: Producer,
  has_operator: Bool,  // Handovers leave a leader less time to drop anyone, so some runs have none.
  sender: Sender = Sender(small_hand),
  model: Model = Model(small_hand),
  sent: List<Text> = [],
  now: Time = 0s,
  asleep: List<Node> = [],                // These neither run nor receive, but their packets wait.
  promised: Map<Offset, Record> = Map(),  // All that was read or acknowledged.
  unanswered: Set<Text> = Set(),
  strays: Set<Text> = Set(),  // What was appended while the recorded set was below the minimum.
  write_count: Size = 0,
  acknowledged_count: Size = 0,
  trim_count: Size = 0,
  send_news: List<Text> = [],
  handovers: List<Text> = [],  // What came of each.
}

fn Audit.promise(edit self, offset: Offset, record: Record) {
  expect @promised.get_or_insert(offset, record) == record
  expect not @strays.has(record.value)
  holders = Set.of(@cluster.replicas.filter_map(it => if it.log.get(offset) == record {
    it.id
  } else {
    none
  }))

  expect holders.size >= @cluster.config.minimum
  expect holders.has_all(@cluster.controller.assignment.in_sync)
}

fn Audit.write(edit self, id: ReplicaId, count: Size) {
  recorded = copy @cluster.controller.assignment
  values = List.filled_by(count, n => "w{@write_count + n}")
  @write_count += count
  batch = @producer.write(edit @cluster, id, values, @now) catch _ { return }
  expect batch.records.map(record => record.value) == values
  @unanswered.extend(values)
  if recorded.in_sync.size < @cluster.config.minimum {
    expect @cluster.replicas[id].epoch < recorded.epoch
    @strays.extend(values)
  }
}

// The producer may ask at any time, and not only when a replica has reported something.
fn Audit.listen(edit self, id: ReplicaId) {
  while @producer.next_answer(@cluster, id, is_down: false, now: @now) is some(answer) {
    :acknowledged(batch) | :unconfirmed(batch, _) = answer
    for i, record in batch.records {
      expect @unanswered.swap_remove(record.value)
      if answer is :acknowledged(_) {
        @promise(Offset(batch.from + i), record)
        @acknowledged_count += 1
      }
    }
  }
}

fn Audit.send(edit self, count: Size) {
  values = List.filled_by(count, n => "s{@sent.size + n}")
  @sent += values
  @sender.add(edit @cluster, values, @now)
  @model.add(values)
}

fn Audit.run_sender(edit self, is_down: Bool = false) {
  expected = @model.take_turn(@cluster, is_down)
  turn = @sender.take_turn(edit @cluster, is_down, @now)
  expect turn.map(news => line_for(news)) == expected
  @send_news += expected
  for news in turn {
    if news is :acknowledged(receipt) {
      for stored in receipt.records { @promise(stored.offset, stored.record) }
    }
  }
}

// The sender takes a turn while a replica is down.
fn Audit.restart(edit self, node: Node) {
  if node is :replica(id) {
    @model.crash(id)
    @run_sender(is_down: id == @cluster.controller.assignment.leader)
  }

  @cluster.restart(node, @now)
}

fn Audit.read(edit self, id: ReplicaId) {
  records = @cluster.read(id, 0) else []
  for offset, record in records { @promise(offset, record) }
  found = records.map(record => record.value).filter(value => value.starts_with("s"))
  expect found == @sent.first_items(found.size)
}

fn Audit.observe(edit self, event: Event, members_before: Set<ReplicaId>) {
  if event is :elected(assignment) { expect members_before.has(assignment.leader) }
  if event is :trimmed(id, trim) {
    // The first record to go is one that the leader doesn't have there.
    :follower(leader, _) = @cluster.replicas[id].role else panic("only a follower trims")
    if @cluster.replicas[leader].epoch == @cluster.replicas[id].epoch {
      expect @cluster.replicas[leader].log.get(trim.from) != trim.removed[0]
    }

    @trim_count += 1
  }
}

// Lets a node act, unless it's asleep, and then checks the rules.
fn Audit.wake(edit self, node: Node, action: fn(edit Cluster, edit List<Event>)) {
  if @asleep.has(node) { return }
  members_before = copy @cluster.controller.assignment.in_sync
  var events = List<Event>()
  action(edit @cluster, edit events)
  for event in events { @observe(event, members_before) }
  for member in @cluster.controller.assignment.in_sync {
    expect @promised.all((offset, record) => @cluster.replicas[member].log.get(offset) == record)
  }
}

fn Audit.play(edit self, move: Move) {
  (node, now) = (move.node(@cluster), @now)
  @wake(node, (edit cluster, edit events) => move.play(edit cluster, now, edit events))
}

fn Audit.hand_over(edit self, id: ReplicaId) {
  (before, now) = (copy @cluster.controller, @now)
  var outcome = "asleep"
  @wake(:controller, (edit cluster, edit events) => {
    cluster.hand_over(id, now, edit events) catch obstacle {
      expect cluster.controller == before and events.is_empty()
      outcome = obstacle.name
      return
    }

    expect events == [:elected(cluster.controller.assignment)]
    expect cluster.controller.assignment.leader == id
    outcome = "elected"
  })

  @handovers.push(outcome)
}

fn Audit.take_random_step(edit self, edit rng: random.Rng) {
  id = Size(rng.below(@cluster.replicas.size))
  node: Node = if rng.below(@cluster.replicas.size + 1) == 0 { :controller } else { :replica(id) }
  match rng.below(200) {
    0 => @restart(node)
    1..=2 => @now += 400ms
    3 => @now -= 400ms  // No rule about records depends on the clock.
    4..=11 => @now += 20ms
    12..=17 => @write(id, Size(rng.between(1, 2)))
    18..=21 => @read(id)
    22..=69 => @play(:tick(node))
    else => if @cluster.packet_count > 0 {
      // Mostly a recent packet, but sometimes any that was ever sent.
      reach = if rng.chance(0.1) { @cluster.packet_count } else { min(@cluster.packet_count, 8) }
      @play(:deliver(Size(@cluster.packet_count - 1 - rng.below(reach))))
    }
  }

  if rng.chance(0.2) { @listen(id) }
  if rng.chance(0.004) { @send(Size(rng.between(1, small_hand + 1))) }
  if rng.chance(0.05) { @run_sender() }
  if @has_operator and rng.chance(0.004) { @hand_over(id) }
}

// Every node acts, and what it sends arrives. Random steps alone seldom get as far as replacing a
// leader and then dropping it while it sleeps.
fn Audit.take_fair_turn(edit self, edit rng: random.Rng, nodes: [Node]) {
  @now += 100ms
  var round = Round(@cluster, nodes)
  while round.next_move(@cluster) is some(move) { @play(move) }

  id = Size(rng.below(@cluster.replicas.size))
  @listen(id)
  @read(id)
  @write(id, 1)
  if rng.chance(0.2) { @send(Size(rng.between(1, 2))) }

  // An outsider is the dangerous one to name, and there seldom is one.
  is_member = @cluster.controller.assignment.in_sync.has(id)
  if @has_operator and rng.chance(if is_member { 0.05 } else { 0.5 }) { @hand_over(id) }
  @run_sender()
}

fn attacked(seed: u32, config: Config, has_operator: Bool = false) -> Audit {
  var rng = random.new(seed)
  var audit = Audit {
    cluster: Cluster(config),
    producer: Producer(config.replica_count),
    has_operator,
  }

  nodes = [Node.controller] + List.filled_by(config.replica_count, id => Node.replica(id))
  for _ in 0..30 {
    audit.asleep = nodes.filter(_ => rng.chance(0.25))
    if rng.chance(0.33) {
      for _ in 0..20 { audit.take_fair_turn(edit rng, nodes) }
    } else {
      for _ in 0..250 { audit.take_random_step(edit rng) }
    }
  }

  audit
}

test "no order of events breaks a rule" (seed: u32, small: SmallCluster) {
  set_time_limit(120s)
  _ = attacked(seed, small.config())
}

test "the adversary does cause elections, acknowledgments, strays, trims and retries" {
  runs = List.filled_by(10, seed => attacked(u32(seed), two_of_three))
  expect runs.sum(audit => audit.cluster.controller.assignment.epoch) >= 100
  expect runs.sum(audit => audit.promised.size) >= 100
  expect runs.sum(audit => audit.acknowledged_count) >= 100
  expect runs.sum(audit => audit.strays.size) >= 10
  expect runs.sum(audit => audit.trim_count) >= 20
  for word in ["acknowledged", "held", "down", "not_leader", "too_few_in_sync"] {
    expect runs.sum(audit => audit.send_news.count(line => line.contains(word))) >= 20
  }
}

test "no handover breaks a rule, whenever it comes" (seed: u32, small: SmallCluster) {
  set_time_limit(120s)
  _ = attacked(seed, small.config(), has_operator: true)
}

test "the adversary's handovers go ahead, and meet each obstacle" {
  runs = List.filled_by(10, seed => attacked(u32(seed), two_of_three, has_operator: true))
  expect runs.sum(audit => audit.promised.size) >= 100
  for outcome in ["elected", "already_leader", "not_answering", "not_in_sync"] {
    expect runs.sum(audit => audit.handovers.count(it => it == outcome)) >= 10
  }
}
