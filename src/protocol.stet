// What the nodes say to each other. Any message may be lost, repeated or overtaken by a later one.
import ./log { Epoch, Offset, Record, Tip }

// Replicas are numbered from 0.
pub type ReplicaId = Size

// The time since the simulation began. A node only compares times that it took itself.
pub type Time = Duration

// How often each node acts.
pub const tick_interval = 20ms

// The controller's record. `version` counts the proposals that it has settled in this epoch.
pub data Assignment { epoch: Epoch, leader: ReplicaId, version: Size, in_sync: Set<ReplicaId> }

// From the controller to each replica, on every tick.
pub data Ping { assignment: Assignment, sent_at: Time }

// A replica's answer to a ping. It repeats the ping's time, so that a slow replica looks dead.
pub data Heartbeat {
  replica: ReplicaId,
  epoch: Epoch,
  is_leading: Bool,
  has_reply: Bool,  // Whether its leader has answered a fetch since the last ping.
  was_idle: Bool,   // Whether it had no role until this ping, as after a restart.
  ping_sent_at: Time,
}

// A leader's request to replace this version of the in-sync set. The controller may hold back a set
// that's below the minimum, so the leader withdraws that once enough followers are keeping up.
pub data Proposal { epoch: Epoch, version: Size, in_sync: Set<ReplicaId>, is_withdrawn: Bool }

// A follower's request for what comes after its tip. It also tells the leader what it holds.
pub data Fetch { follower: ReplicaId, epoch: Epoch, tip: Tip }

// The leader's answer to a fetch from `tip`.
pub data FetchReply { epoch: Epoch, tip: Tip, outcome: FetchOutcome }

pub type FetchOutcome =
  | records(List<Record>, watermark: Offset)
  | diverged(leader_tip: Tip)  // The leader's tip as of the follower's last epoch.

pub type Message =
  | ping(Ping)
  | heartbeat(Heartbeat)
  | proposal(Proposal)
  | fetch(Fetch)
  | fetch_reply(FetchReply)

pub type Node = controller | replica(ReplicaId)

pub data Packet { from: Node, to: Node, message: Message }

// What a node reports to whoever is watching. No rule depends on these.
pub type Event =
  | elected(Assignment)
  | no_candidate(Assignment)
  | set_changed(before: Set<ReplicaId>, after: Set<ReplicaId>)
  | leading(ReplicaId, Epoch)
  | following(ReplicaId, leader: ReplicaId, Epoch)
  | proposed(ReplicaId, in_sync: Set<ReplicaId>)
  | committed(ReplicaId, watermark: Offset)
  | trimmed(ReplicaId, Trim)

// The records that a follower removed from offset `from` on, and the leader's answer that led to
// it.
pub data Trim { from: Offset, removed: List<Record>, leader_tip: Tip }
