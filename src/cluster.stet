// The controller, the replicas and the packets between them. Its caller decides what happens next:
// which node runs or restarts, when leadership is handed over, and which packet arrives, arrives
// again or is lost.
//
// Its claims hold whatever the caller decides. safety/ has their proof, which each method keeps up
// by noting what its node did in `history`.
import ./controller { Controller }
import ./log { Epoch, Offset, Record, Serial, is_in_epoch_order, sent_count_of }
import ./protocol {
  Event, Fetch, FetchReply, Heartbeat, Node, Packet, Ping, Proposal, ReplicaId, Time,
}
import ./replica { Config, Replica }
import ./safety/fence { is_stray, strays_are_uncommitted }
import ./safety/history {
  History, Placed, enough_hold_committed, holds, members_hold_committed, trail_is_in_sequence,
}
import ./safety/moves { beginning, beginning_is_safe }
import ./safety/nodes {
  is_true, is_true_assignment, is_true_fetch, is_true_proposal, is_true_replica, is_true_reply,
}
import ./safety/sequence {
  count_below, counts_never_fall, sent_values, sequence_is_sorted, sequence_is_what_was_sent,
}
import ./safety/steps {
  after_election, after_ping, after_proposal, after_reply, after_send, after_tick, after_write,
  fetch_is_understood, is_answer_to, is_recorded, keeps_commits, keeps_strays, keeps_writes,
}

// Packets are numbered from 0, in the order that they were posted.
pub type PacketId = Size

pub type Cluster {
  pub readonly config: Config,
  pub readonly controller: Controller,
  pub readonly replicas: List<Replica>,
  pub readonly in_flight: Map<PacketId, Packet> = Map(),
  pub readonly packet_count: Size = 0,  // How many have ever been posted.
  history: ProofOnly<History>,
}
  claim @history.is_safe() and @history.trails.size == @replicas.size
  claim @history.minimum == @config.minimum and @controller.minimum == @config.minimum
  claim is_recorded(@history, @controller.assignment)
  claim every id, replica in @replicas {
    replica.id == id and replica.config == @config and is_true_replica(@history, replica)
  }
  claim every _, packet in @in_flight { is_true(@history, packet.message) }

  // No commit is ever undone.
  claim every method { @continues(old self) }
  claim every method except [note_send] { @sent() == (old self).sent() }

  claim every method {
    every id, before in old @replicas {
      id < @replicas.size and @replicas[id].watermark >= before.watermark
    }
  }

  // Nothing takes a record out of a log, unless that record has diverged.
  claim every method {
    @replicas.size == (old @replicas).size and every id, before in old @replicas {
      every placed: Placed {
        if holds(before.log, placed) and not holds(@replicas[id].log, placed) {
          @has_diverged(@replicas[id], placed)
        }
      }
    }
  }

pub spec fn Cluster.has_committed(self, placed: Placed) -> Bool {
  @history.is_committed(@history.current, placed)
}

// The values of every send so far, in order.
pub spec fn Cluster.sent(self) -> [Text] { @history.sent }

// Whether that epoch's leader had the record in its log while it led.
pub spec fn Cluster.has_logged(self, epoch: Epoch, placed: Placed) -> Bool {
  holds(@history.term(epoch).log, placed)
}

// Whether the record is one that can never be committed.
pub spec fn Cluster.has_ruled_out(self, placed: Placed) -> Bool { is_stray(@history, placed) }

// Whether the replica follows a leader that doesn't have this record there. As the record is from
// an earlier epoch, that leader never will.
pub spec fn Cluster.has_diverged(self, replica: Replica, placed: Placed) -> Bool {
  replica.role is :follower(_, _)
    and @history.term(replica.epoch).is_started
    and not @has_logged(replica.epoch, placed)
    and placed.record.epoch < replica.epoch
}

// Whether all of the replica's log is in the log of its epoch's leader.
pub spec fn Cluster.matches_leader(self, replica: Replica) -> Bool {
  every placed: Placed {
    if holds(replica.log, placed) { @has_logged(replica.epoch, placed) }
  }
}

// What was committed, logged or ruled out by the earlier state still is.
pub spec fn Cluster.continues(self, earlier: Cluster) -> Bool {
  @config == earlier.config
    and keeps_commits(earlier.history, @history)
    and keeps_writes(earlier.history, @history)
    and keeps_strays(earlier.history, @history)
}

// Every method continues the state before it, so a cluster continues each of its earlier states.
pub proof fn continuing_carries_over(first: Cluster, second: Cluster, third: Cluster) {
  require second.continues(first), third.continues(second)
  claim third.continues(first)
}

// Each record below a replica's watermark counts as committed, and so stays committed.
pub proof fn watermarks_are_true(cluster: Cluster, id: ReplicaId, placed: Placed) {
  require id < cluster.replicas.size
  require placed.offset < cluster.replicas[id].watermark, holds(cluster.replicas[id].log, placed)
  claim cluster.has_committed(placed)
}

// While a replica leads, its log has all that was logged in its epoch, and nothing else.
pub proof fn leaders_keep_their_logs(cluster: Cluster, id: ReplicaId) {
  require id < cluster.replicas.size, cluster.replicas[id].role is :leader(_)
  claim every placed: Placed {
    cluster.has_logged(cluster.replicas[id].epoch, placed)
      == holds(cluster.replicas[id].log, placed)
  }
}

// Every member of the recorded set, and so every future leader, holds each record that was ever
// committed.
pub proof fn members_hold_what_was_committed(cluster: Cluster, placed: Placed, id: ReplicaId) {
  require cluster.has_committed(placed), cluster.controller.assignment.in_sync.has(id)
  claim id < cluster.replicas.size and holds(cluster.replicas[id].log, placed)

  members_hold_committed(cluster.history, cluster.history.current, placed, id)
}

// A commit needs the minimum of replicas, and that many hold the record from then on.
pub proof fn enough_hold_what_was_committed(cluster: Cluster, placed: Placed) {
  require cluster.has_committed(placed)
  claim cluster.replicas.count(replica => holds(replica.log, placed)) >= cluster.config.minimum

  prove every epoch: Epoch {
    if cluster.history.is_committed_in(epoch, placed) {
      range_list(0, cluster.replicas.size).count(id => holds(cluster.replicas[id].log, placed))
        >= cluster.config.minimum
    }
  } by {
    enough_hold_committed(cluster.history, epoch, placed)
  }
}

// A record that has been ruled out isn't committed, so it's never read or acknowledged.
pub proof fn nothing_ruled_out_is_committed(cluster: Cluster, placed: Placed) {
  require cluster.has_ruled_out(placed)
  claim not cluster.has_committed(placed)

  strays_are_uncommitted(cluster.history, placed)
}

// However far a consumer has read, and from whichever replica, the sent values up to there are the
// first that were sent: each once, in order, with none skipped.
pub proof fn logs_have_what_was_sent(cluster: Cluster, id: ReplicaId, size: Offset) {
  require id < cluster.replicas.size, size <= cluster.replicas[id].log.size
  claim sent_values(cluster.replicas[id].log[..size]).is_prefix_of(cluster.sent())

  log = cluster.replicas[id].log
  trail_is_in_sequence(cluster.history, id)
  sequence_is_what_was_sent(log[..size], cluster.sent())
}

pub proof fn sent_counts_never_fall(cluster: Cluster, id: ReplicaId) {
  require id < cluster.replicas.size
  claim counts_never_fall(cluster.replicas[id].log)

  trail_is_in_sequence(cluster.history, id)
  sequence_is_sorted(cluster.replicas[id].log, cluster.sent())
}

// No two replicas lead in one epoch, and the one that leads in the latest is the recorded leader.
pub proof fn an_epoch_has_one_leader(cluster: Cluster, a: Replica, b: Replica) {
  spec recorded = cluster.controller.assignment

  require a.id < cluster.replicas.size and identical(cluster.replicas[a.id], a),
    a.role is :leader(_)
  require b.id < cluster.replicas.size and identical(cluster.replicas[b.id], b),
    b.role is :leader(_)

  claim a.epoch != b.epoch or a.id == b.id
  claim a.epoch < recorded.epoch or (a.epoch == recorded.epoch and a.id == recorded.leader)
}

pub fn Cluster.new(config: Config) -> Cluster {
  controller = Controller(config.replica_count, config.minimum)
  proof beginning_is_safe(config.replica_count, config.minimum, controller.assignment.in_sync)
  spec history = beginning(config.replica_count, config.minimum, controller.assignment.in_sync)
  replicas = List.filled_by(config.replica_count, id => Replica(id, config))
  Cluster { config, controller, replicas, history: proof_only(history) }
}

pub fn Cluster.write(edit self, id: ReplicaId, value: Str) -> Offset {
  require id < @replicas.size

  // While the recorded set is below the minimum, the recorded leader refuses. So does every other
  // replica, unless it still leads in an epoch that has been replaced. What that one appends
  // is ruled out.
  claim if succeeds and @controller.assignment.in_sync.size < @config.minimum {
    @replicas[id].epoch < @controller.assignment.epoch
      and @has_ruled_out(Placed { offset: result, record: @replicas[id].log[result] })
  }

  claim if fails { identical(self, old self) }
  claim if succeeds {
    @replicas[id].role is :leader(_)
      and result == (old @replicas[id]).log.size
      and @replicas[id].log
        == (old @replicas[id]).log + [
          Record {
            epoch: @replicas[id].epoch,
            value,
            sent_count: sent_count_of((old @replicas[id]).log),
          },
        ]
  }

  spec before = @replicas[id]
  offset = @replicas[id].write(value)
  @history = proof_only(after_write(@history, before, @replicas[id].log[offset], @replicas[id]))
  offset
}

// This only adds to the history, so that the claims can say what has been sent.
pub fn Cluster.note_send(edit self, values: [Text]) {
  claim @sent() == (old self).sent() + values

  @history = proof_only(after_send(@history, values))
}

// Returns where the replica has the value, whether it has just appended it or had it already.
pub fn Cluster.write_sent(edit self, id: ReplicaId, serial: Serial, value: Str) -> Offset {
  require id < @replicas.size
  proved require serial < @sent().size and @sent()[serial] == value
  proved require serial <= count_below(@replicas[id].log, @replicas[id].log.size)

  spec was = (old @replicas)[id]

  // It's refused just when a write would be, and is ruled out just as a write would be.
  claim succeeds == (was.role is :leader(leader) and leader.takes_writes(@config.minimum))
  claim if succeeds and @controller.assignment.in_sync.size < @config.minimum {
    was.epoch < @controller.assignment.epoch
      and (result < was.log.size
        or @has_ruled_out(Placed { offset: result, record: @replicas[id].log[result] }))
  }

  claim if fails { identical(self, old self) }
  claim identical(@replicas[id].role, was.role) and @replicas[id].epoch == was.epoch
  claim was.log.is_prefix_of(@replicas[id].log)

  // The record there is this very value's, and not an equal one from another send or a write.
  claim if succeeds {
    log = @replicas[id].log
    result < log.size
      and log[result].value == value
      and count_below(log, result) == serial
      and log[result].sent_count == serial + 1
  }

  spec before = @replicas[id]
  proof trail_is_in_sequence(@history, id)
  offset = @replicas[id].write_sent(serial, value)
  @history = proof_only(
    if offset < before.log.size {
      @history
    } else {
      after_write(@history, before, @replicas[id].log[offset], @replicas[id])
    }
  )

  offset
}

// Returns none if that replica isn't leading.
pub fn Cluster.read(self, id: ReplicaId, from: Offset) -> List<Record>? {
  // A consumer is only given what has been committed.
  claim if result is some(records) {
    every i, record in records { @has_committed(Placed { offset: from + i, record }) }
  }

  @replicas[id].read(from)
}

// The node comes back from a crash with only what it had on disk.
pub fn Cluster.restart(edit self, node: Node, now: Time) {
  claim identical(@controller.assignment, old @controller.assignment)
  claim every id, before in old @replicas { @replicas[id].log == before.log }

  match node {
    :controller => @controller.restart(now)
    :replica(id) => @replicas[id].restart()
  }
}

// The operator reaches the controller directly, so this posts no packet.
pub fn Cluster.hand_over(edit self, id: ReplicaId, now: Time, edit events: List<Event>) {
  require id < @replicas.size

  spec before = @controller.assignment
  @controller.hand_over(id, now, edit events)
  @history = proof_only(after_election(@history, before, @controller.assignment))
}

pub fn Cluster.tick(edit self, node: Node, now: Time, edit events: List<Event>) {
  match node {
    :controller => @tick_controller(now, edit events)
    :replica(id) => @tick_replica(id, now, edit events)
  }
}

// The packet stays in flight, and can be delivered again, until it's discarded.
pub fn Cluster.deliver(edit self, packet_id: PacketId, now: Time, edit events: List<Event>) {
  // A follower that hears its leader's answer about the log that it has now either matches that
  // leader or trims something. So it can't be left with a record that diverged.
  claim if (old @in_flight).get(packet_id) is some(packet)
      and (packet.to, packet.message) is (:replica(id), :fetch_reply(reply)) {
    before = (old @replicas)[id]
    if is_answer_to(reply, before) {
      @matches_leader(@replicas[id]) or @replicas[id].log.size < before.log.size
    }
  }

  Packet { from, to, message } = @in_flight[packet_id]
  match (to, message) {
    (:controller, :heartbeat(heartbeat)) => @controller.on_heartbeat(heartbeat)
    (:controller, :proposal(proposal)) => @on_proposal(proposal, now, edit events)
    (:replica(id), :ping(ping)) => {
      heartbeat = @on_ping(id, ping, now, edit events)
      @post(Packet { from: to, to: from, message: :heartbeat(heartbeat) })
    }
    (:replica(id), :fetch(fetch)) => if @on_fetch(id, fetch, now) is some(reply) {
      @post(Packet { from: to, to: from, message: :fetch_reply(reply) })
    }
    (:replica(id), :fetch_reply(reply)) => @on_fetch_reply(id, reply, edit events)
    else => panic("a message was sent to the wrong kind of node")
  }
}

pub fn Cluster.discard(edit self, packet_id: PacketId) { _ = @in_flight.swap_remove(packet_id) }

fn Cluster.post(edit self, take packet: Packet) {
  proved require is_true(@history, packet.message)
  claim identical(@history, old @history)

  @in_flight[@packet_count] = packet
  @packet_count += 1
}

fn Cluster.tick_controller(edit self, now: Time, edit events: List<Event>) {
  spec before = @controller.assignment
  ping = @controller.tick(now, edit events)
  @history = proof_only(after_election(@history, before, @controller.assignment))
  for id in 0..@replicas.size {
    @post(Packet { from: :controller, to: :replica(id), message: :ping(ping) })
  }
}

fn Cluster.tick_replica(edit self, id: ReplicaId, now: Time, edit events: List<Event>) {
  require id < @replicas.size

  spec before = @replicas[id]
  outgoing = @replicas[id].tick(now, edit events)
  @history = proof_only(after_tick(@history, before, @replicas[id]))
  packet = outgoing else return
  @post(packet)
}

fn Cluster.on_proposal(edit self, proposal: Proposal, now: Time, edit events: List<Event>) {
  proved require is_true_proposal(@history, proposal)

  spec before = @controller.assignment
  @controller.on_proposal(proposal, now, edit events)
  @history = proof_only(after_proposal(@history, before, proposal, @controller.assignment))
}

// Unless this is inlined, `deliver` copies each ping's set, which slows a wide cluster by half.
inline fn Cluster.on_ping(
  edit self,
  id: ReplicaId,
  ping: Ping,
  now: Time,
  edit events: List<Event>,
) -> Heartbeat {
  require id < @replicas.size
  proved require is_true_assignment(@history, ping.assignment)

  spec before = @replicas[id]
  heartbeat = @replicas[id].on_ping(ping, now, edit events)
  @history = proof_only(after_ping(@history, before, ping.assignment, @replicas[id]))
  heartbeat
}

fn Cluster.on_fetch(edit self, id: ReplicaId, fetch: Fetch, now: Time) -> FetchReply? {
  proved require is_true_fetch(@history, fetch)
  claim if result is some(reply) { is_true_reply(@history, reply) }

  proof fetch_is_understood(@history, fetch)
  @replicas[id].on_fetch(fetch, now)
}

fn Cluster.on_fetch_reply(edit self, id: ReplicaId, reply: FetchReply, edit events: List<Event>) {
  require id < @replicas.size
  proved require is_true_reply(@history, reply)
  claim if is_answer_to(reply, (old @replicas)[id]) {
    @matches_leader(@replicas[id]) or @replicas[id].log.size < (old @replicas)[id].log.size
  }

  spec before = @replicas[id]
  @replicas[id].on_fetch_reply(reply, edit events)

  // Its last record is past the leader's tip, or from a later epoch than that.
  prove if is_answer_to(reply, before) and reply.outcome is :diverged(_) {
    @replicas[id].log.size < before.log.size
  } by {
    prove is_in_epoch_order(before.log)

    // The answer is about the log as it is now, so its tip is this log's last record.
    prove before.log[before.log.size - 1].epoch == reply.tip.epoch
  }

  // A reply with records is only sent to a log that the leader's passes through.
  prove if is_answer_to(reply, before) and reply.outcome is :records(_, _) {
    @replicas[id].log.is_prefix_of(@history.term(before.epoch).log)
  }

  @history = proof_only(after_reply(@history, before, reply, @replicas[id]))
}
