// The controller, the replicas and the packets between them. Its caller decides what happens next:
// which node runs or restarts, and which packet arrives, arrives again or is lost.
import ./controller { Controller }
import ./log { Offset, Record }
import ./protocol { Event, Node, Packet, ReplicaId, Time }
import ./replica { Config, Replica }

// Packets are numbered from 0, in the order that they were sent.
pub type PacketId = Size

pub type Cluster {
  pub readonly config: Config,
  pub readonly controller: Controller,
  pub readonly replicas: List<Replica>,
  pub readonly in_flight: Map<PacketId, Packet> = Map(),
  pub readonly sent_count: Size = 0,
}

pub fn Cluster.new(config: Config) -> Cluster {
  Cluster {
    config,
    controller: Controller(config.replica_count),
    replicas: List.filled_by(config.replica_count, id => Replica(id, config)),
  }
}

pub fn Cluster.write(edit self, id: ReplicaId, value: Str) -> Offset { @replicas[id].write(value) }

// Returns none if that replica isn't leading.
pub fn Cluster.read(edit self, id: ReplicaId, from: Offset) -> List<Record>? {
  try @replicas[id].read(from)
}

// The node comes back from a crash with only what it had on disk.
pub fn Cluster.restart(edit self, node: Node, now: Time) {
  match node {
    :controller => @controller.restart(now)
    :replica(id) => @replicas[id].restart()
  }
}

pub fn Cluster.tick(edit self, node: Node, now: Time, edit events: List<Event>) {
  match node {
    :controller => {
      ping = @controller.tick(now, edit events)
      for id in 0..@replicas.size {
        @send(Packet { from: node, to: :replica(id), message: :ping(ping) })
      }
    }
    :replica(id) => if @replicas[id].tick(now, edit events) is some(packet) { @send(packet) }
  }
}

// The packet stays in flight, and can be delivered again, until it's discarded.
pub fn Cluster.deliver(edit self, packet_id: PacketId, now: Time, edit events: List<Event>) {
  Packet { from, to, message } = @in_flight[packet_id]
  match (to, message) {
    (:controller, :heartbeat(heartbeat)) => @controller.on_heartbeat(heartbeat)
    (:controller, :proposal(proposal)) => @controller.on_proposal(proposal, edit events)
    (:replica(id), :ping(ping)) => {
      heartbeat = @replicas[id].on_ping(ping, now, edit events)
      @send(Packet { from: to, to: from, message: :heartbeat(heartbeat) })
    }
    (:replica(id), :fetch(fetch)) => if @replicas[id].on_fetch(fetch, now) is some(reply) {
      @send(Packet { from: to, to: from, message: :fetch_reply(reply) })
    }
    (:replica(id), :fetch_reply(reply)) => @replicas[id].on_fetch_reply(reply, edit events)
    else => panic("a message was sent to the wrong kind of node")
  }
}

pub fn Cluster.discard(edit self, packet_id: PacketId) { _ = @in_flight.swap_remove(packet_id) }

fn Cluster.send(edit self, take packet: Packet) {
  @in_flight[@sent_count] = packet
  @sent_count += 1
}
