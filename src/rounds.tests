// Helpers that run a cluster fairly, with no network. In a round, each node ticks, and then every
// packet that follows from that arrives, in order.
import ./cluster { Cluster, PacketId }
import ./protocol { Event, Node, Time }
import ./replica { Config }

pub type Move = tick(Node) | deliver(PacketId)

// The node that acts.
pub fn Move.node(self, cluster: Cluster) -> Node {
  match self {
    :tick(node) => node
    :deliver(packet_id) => cluster.in_flight[packet_id].to
  }
}

pub fn Move.play(self, edit cluster: Cluster, now: Time, edit events: List<Event>) {
  match self {
    :tick(node) => cluster.tick(node, now, edit events)
    :deliver(packet_id) => cluster.deliver(packet_id, now, edit events)
  }
}

// It gives one move at a time, so that a test can look at the cluster in between.
pub type Round { nodes: List<Node>, ticked_count: Size = 0, next_packet: PacketId }

// Any other node neither ticks nor receives.
pub fn Round.new(cluster: Cluster, nodes: [Node]) -> Round {
  Round { nodes, next_packet: cluster.packet_count }
}

pub fn Round.next_move(edit self, cluster: Cluster) -> Move? {
  if @ticked_count < @nodes.size {
    @ticked_count += 1
    return :tick(@nodes[@ticked_count - 1])
  }

  while @next_packet < cluster.packet_count {
    move = Move.deliver(@next_packet)
    @next_packet += 1
    if @nodes.has(move.node(cluster)) { return move }
  }

  none
}

// Two replicas, of which replica 0 has begun to lead.
pub fn started_pair() -> Cluster {
  var cluster = Cluster(Config { replica_count: 2, minimum: 2 })
  run_pair(edit cluster)
  cluster
}

// The clock stands still, so the set never changes.
pub fn run_pair(
  edit cluster: Cluster,
  rounds: Size = 1,
  nodes: [Node] = [:controller, :replica(0), :replica(1)],
) {
  var events = List<Event>()
  for _ in 0..rounds {
    var round = Round(cluster, nodes)
    while round.next_move(cluster) is some(move) { move.play(edit cluster, 0s, edit events) }
  }
}
