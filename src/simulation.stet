// Plays a script's steps on a cluster and a network, in simulated time. It also plays a producer,
// which waits for its writes to be acknowledged and retries its sends, and a consumer, which reads
// on from where it was.
import ./cluster {
  Cluster, PacketId, enough_hold_what_was_committed, members_hold_what_was_committed,
  nothing_ruled_out_is_committed,
}
import ./controller { Obstacle }
import ./log { Offset }
import ./network { Arrival, Network, Transit }
import ./producer { Batch, Doubt, Producer }
import ./protocol { Event, Node, ReplicaId, Time, tick_interval }
import ./replica { Config, Refusal }
import ./safety/history { Placed, holds }
import ./script { Step }
import ./sender { News, Receipt, Sender, Sent, Stored, hand_limit }

pub type Happening =
  | step(Step)
  | event(Event)
  | appended(Batch)
  | acknowledged(Batch)
  | unconfirmed(Batch, Doubt)
  | write_refused(ReplicaId, values: List<Text>, Refusal)
  | send(News)
  | read(Batch)
  | read_refused(ReplicaId, Refusal)
  | handover_refused(ReplicaId, Obstacle)

pub data Entry { at: Time, happening: Happening }

pub type Simulation {
  pub readonly cluster: Cluster,
  pub readonly now: Time = 0s,
  pub readonly down: Set<Node> = Set(),
  pub readonly sender: Sender = Sender(hand_limit),
  network: Network,
  next_tick: Time = 0s,
  routed_count: PacketId = 0,
  producer: Producer,
  consumer_offset: Offset = 0,
  entries: List<Entry> = [],
}
  claim @producer.writes_to(@cluster), @sender.sends_to(@cluster)
  claim every entry in @entries { @stands_by(entry.happening) }
  claim every method { @cluster.continues(old @cluster) }
  claim every method except [play] { @has_same_sends(old self) }

spec fn Simulation.has_same_sends(self, earlier: Simulation) -> Bool {
  identical(@cluster.sent(), earlier.cluster.sent())
    and identical(@sender.sends(), earlier.sender.sends())
}

// Whatever is reported as acknowledged or read has been committed, which it then stays.
pub spec fn Simulation.stands_by(self, happening: Happening) -> Bool {
  match happening {
    :acknowledged(batch) | :read(batch) => batch.is_committed(@cluster)
    :send(news) => @sender.stands_by(@cluster, news)
    else => true
  }
}

// Whether a handover since the earlier state has elected just that replica for the next epoch, or
// else has changed nothing and given the first reason that applies.
spec fn Simulation.has_answered_handover(self, earlier: Simulation, id: ReplicaId) -> Bool {
  (was, recorded) = (earlier.cluster.controller.assignment, @cluster.controller.assignment)
  obstacle: Obstacle? = if earlier.down.has(:controller) {
    :controller_down
  } else {
    earlier.cluster.controller.obstacle_to(id, earlier.now)
  }

  if obstacle is some(reason) {
    identical(self, Simulation { ..earlier, entries: @entries })
      and @entries.last()?.happening == :handover_refused(id, reason)
  } else {
    recorded.leader == id
      and recorded.epoch == was.epoch + 1
      and recorded.in_sync == was.in_sync
      and @entries.last()?.happening == :event(:elected(recorded))
  }
}

// An acknowledged write is never lost. At any later time, every member of the recorded set holds
// each of its records, at the position that the producer was told, and so do at least the minimum
// of replicas. So it is with a read.
pub proof fn nothing_reported_is_lost(
  earlier: Simulation,
  later: Simulation,
  batch: Batch,
  placed: Placed,
  id: ReplicaId,
) {
  require earlier.stands_by(:acknowledged(batch)) or earlier.stands_by(:read(batch))
  require later.cluster.continues(earlier.cluster)
  require batch.has(placed), later.cluster.controller.assignment.in_sync.has(id)
  claim id < later.cluster.replicas.size and holds(later.cluster.replicas[id].log, placed)
  claim later.cluster.replicas.count(replica => holds(replica.log, placed))
    >= later.cluster.config.minimum

  members_hold_what_was_committed(later.cluster, placed, id)
  enough_hold_what_was_committed(later.cluster, placed)
}

// No two reads, at any times and from any replicas, find different records at one position.
pub proof fn reads_agree(
  earlier: Simulation,
  later: Simulation,
  first: Batch,
  second: Batch,
  a: Placed,
  b: Placed,
) {
  spec leader = later.cluster.controller.assignment.leader

  require earlier.stands_by(:read(first)), later.stands_by(:read(second))
  require later.cluster.continues(earlier.cluster)
  require first.has(a), second.has(b), a.offset == b.offset

  claim a.record == b.record

  // The recorded leader holds them both.
  nothing_reported_is_lost(earlier, later, first, a, leader)
  nothing_reported_is_lost(later, later, second, b, leader)
}

// An acknowledged send isn't lost either, and its records stay at the offsets that were reported.
pub proof fn no_acknowledged_send_is_lost(
  earlier: Simulation,
  later: Simulation,
  receipt: Receipt,
  stored: Stored,
  id: ReplicaId,
) {
  require earlier.stands_by(:send(:acknowledged(receipt))), receipt.records.has(stored)
  require later.cluster.continues(earlier.cluster)
  require later.cluster.controller.assignment.in_sync.has(id)
  claim id < later.cluster.replicas.size and holds(later.cluster.replicas[id].log, stored.placed())
  claim later.cluster.replicas.count(replica => holds(replica.log, stored.placed()))
    >= later.cluster.config.minimum

  members_hold_what_was_committed(later.cluster, stored.placed(), id)
  enough_hold_what_was_committed(later.cluster, stored.placed())
}

// What a replaced leader appends while the recorded set is below the minimum is ruled out, as
// `Cluster.write` claims. At no later time does any leader acknowledge it or show it.
pub proof fn nothing_ruled_out_is_reported(
  earlier: Cluster,
  later: Simulation,
  batch: Batch,
  placed: Placed,
) {
  require earlier.has_ruled_out(placed), later.cluster.continues(earlier)
  require later.stands_by(:acknowledged(batch)) or later.stands_by(:read(batch))
  claim not batch.has(placed)

  nothing_ruled_out_is_committed(later.cluster, placed)
}

// Runs the first election, so that a script can begin with a write.
pub fn Simulation.new(config: Config, seed: u64) -> Simulation {
  var simulation = Simulation {
    cluster: Cluster(config),
    network: Network(seed),
    producer: Producer(config.replica_count),
  }

  simulation.run_until(100ms)
  simulation
}

// Returns what has happened since the last call.
pub fn Simulation.take_entries(edit self) -> List<Entry> {
  claim every entry in result { @stands_by(entry.happening) }

  replace(edit @entries, [])
}

// Only `wait` takes any time.
pub fn Simulation.play(edit self, step: Step) {
  // What the claims call sent is just what the script's `send` steps gave, in their order.
  spec sent = (old @cluster).sent()
  spec sends = (old @sender).sends()
  claim if step is :send(values) {
    @cluster.sent() == sent + values
      and @sender.sends() == sends + [Sent { first: sent.size, values }]
  } else {
    @cluster.sent() == sent and @sender.sends() == sends
  }

  claim if step is :handover(id) { @has_answered_handover(old self, id) }

  @note(:step(step))
  match step {
    :wait(span) => @run_until(@now + span)
    :write(values, via) => @write(via else @cluster.controller.assignment.leader, values)
    :send(values) => {
      @sender.add(edit @cluster, values, @now)
      @run_sender()
    }
    :read(via) => @read(via else @cluster.controller.assignment.leader)
    :rewind => @consumer_offset = 0
    :crash(node) => @crash(node)
    :restart(node) => {
      @crash(node)
      @down.swap_remove(node)
      @cluster.restart(node, @now)
    }
    :handover(id) => @hand_over(id)
    :fault(fault) => @network.inject(fault)
    :heal => @network.heal()
    :show => {}
  }
}

fn Simulation.note(edit self, take happening: Happening) {
  proved require @stands_by(happening)

  @entries.push(Entry { at: @now, happening })
}

fn Simulation.crash(edit self, node: Node) {
  @down.add(node)
  if node is :replica(id) { @answer_writes(id) }
}

fn Simulation.hand_over(edit self, id: ReplicaId) {
  if @down.has(:controller) { return @note(:handover_refused(id, :controller_down)) }

  var events = List<Event>()
  @cluster.hand_over(id, @now, edit events) catch obstacle {
    return @note(:handover_refused(id, obstacle))
  }

  for event in take events { @note(:event(event)) }
}

fn Simulation.write(edit self, id: ReplicaId, values: [Text]) {
  if @down.has(:replica(id)) { return @note(:write_refused(id, values, :down)) }

  batch = @producer.write(edit @cluster, id, values, @now) catch refusal {
    return @note(:write_refused(id, values, refusal))
  }

  @note(:appended(batch))
}

fn Simulation.run_sender(edit self) {
  is_down = @down.has(:replica(@cluster.controller.assignment.leader))
  turn = @sender.take_turn(edit @cluster, is_down, @now)
  for news in take turn { @note(:send(news)) }
}

fn Simulation.read(edit self, id: ReplicaId) {
  if @down.has(:replica(id)) { return @note(:read_refused(id, :down)) }

  from = @consumer_offset
  records = @cluster.read(id, from) else return @note(:read_refused(id, :not_leader))
  @consumer_offset += records.size
  @note(:read(Batch { replica: id, from, records }))
}

fn Simulation.run_until(edit self, end: Time) {
  loop {
    invariant @cluster.continues(old @cluster) and @has_same_sends(old self)

    while @network.next_arrival(min(@next_tick, end)) is some(arrival) { @receive(arrival) }

    if @next_tick > end { break }

    @now = @next_tick
    @next_tick += tick_interval
    @tick(:controller)
    for id in 0..@cluster.replicas.size {
      @answer_writes(id)  // One may have timed out.
      @tick(:replica(id))
    }

    @run_sender()
  }

  @now = end
}

fn Simulation.tick(edit self, node: Node) {
  if @down.has(node) { return }
  var events = List<Event>()
  @cluster.tick(node, @now, edit events)
  @follow_up(events)
}

fn Simulation.receive(edit self, arrival: Arrival) {
  @now = arrival.at
  if not arrival.is_lost and not @down.has(@cluster.in_flight[arrival.packet_id].to) {
    var events = List<Event>()
    @cluster.deliver(arrival.packet_id, @now, edit events)
    @follow_up(events)
  }

  if arrival.is_last { @cluster.discard(arrival.packet_id) }
}

// Hands the network what a node has just posted, and tells the producer what became of its writes.
fn Simulation.follow_up(edit self, events: [Event]) {
  for packet_id in @routed_count..@cluster.packet_count {
    packet = @cluster.in_flight[packet_id]
    @network.carry(Transit { packet_id, from: packet.from, to: packet.to }, @now)
  }

  @routed_count = @cluster.packet_count
  for event in events {
    @note(:event(event))
    if event is :committed(id, _) | :leading(id, _) | :following(id, _, _) { @answer_writes(id) }
  }
}

fn Simulation.answer_writes(edit self, id: ReplicaId) {
  is_down = @down.has(:replica(id))
  while @producer.next_answer(@cluster, id, is_down, @now) is some(answer) {
    match take answer {
      :acknowledged(batch) => @note(:acknowledged(batch))
      :unconfirmed(batch, doubt) => @note(:unconfirmed(batch, doubt))
    }
  }
}
