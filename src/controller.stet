// The controller records the leader and the in-sync set. It replaces a leader that stops answering,
// and changes the set only when the current leader asks.
import ./protocol { Assignment, Event, Heartbeat, Ping, Proposal, ReplicaId, Time }

// A replica is responsive if it has answered a ping that's no older than this.
pub const session_timeout = 200ms

pub type Controller {
  pub readonly assignment: Assignment,  // The only field that survives a crash.
  last_heard: List<Time>,
  has_leader_resigned: Bool,
  has_reported_no_candidate: Bool = false,
}
  claim @assignment.in_sync.has(@assignment.leader)

  // Only a member of the recorded set becomes leader, and only in a new epoch.
  claim every method { (old @assignment).in_sync.has(@assignment.leader) }
  claim every method {
    @assignment.leader == (old @assignment).leader or @assignment.epoch > (old @assignment).epoch
  }

// Every log starts empty, so every replica is in sync. Nobody leads until the first tick.
pub fn Controller.new(replica_count: Size) -> Controller {
  require replica_count >= 1

  var in_sync = Set<ReplicaId>()
  for id in 0..replica_count { in_sync.add(id) }
  Controller {
    assignment: Assignment { epoch: 0, leader: 0, version: 0, in_sync },
    last_heard: List.filled(replica_count, 0s),
    has_leader_resigned: true,
  }
}

// Gives every replica a full session in which to answer, since nothing is known of them.
pub fn Controller.restart(edit self, now: Time) {
  @last_heard = List.filled(@last_heard.size, now)
  @has_leader_resigned = false
  @has_reported_no_candidate = false
}

// Holds an election if one is needed, and returns the ping to send to every replica.
pub fn Controller.tick(edit self, now: Time, edit events: List<Event>) -> Ping {
  if not @has_leader_resigned and @is_responsive(@assignment.leader, now) {
    @has_reported_no_candidate = false
  } else if @candidate(now) is some(leader) {
    // The old leader stays in the set until the new one finds it lagging.
    @assignment = Assignment { ..@assignment, epoch: @assignment.epoch + 1, leader, version: 0 }
    @has_leader_resigned = false
    events.push(:elected(@assignment))
  } else if not @has_reported_no_candidate {
    @has_reported_no_candidate = true
    events.push(:no_candidate(@assignment))
  }

  Ping { assignment: @assignment, sent_at: now }
}

pub fn Controller.on_heartbeat(edit self, heartbeat: Heartbeat) {
  @last_heard[heartbeat.replica] = max(@last_heard[heartbeat.replica], heartbeat.ping_sent_at)

  // A leader that restarts has forgotten what it proposed, so it never resumes its epoch.
  is_from_leader = heartbeat.replica == @assignment.leader and heartbeat.epoch == @assignment.epoch
  if is_from_leader and not heartbeat.is_leading { @has_leader_resigned = true }
}

// There's no reply, since the next ping carries the outcome.
pub fn Controller.on_proposal(edit self, proposal: Proposal, edit events: List<Event>) {
  if not accepts(@assignment, proposal) { return }

  events.push(:set_changed(@assignment.in_sync, proposal.in_sync))
  @assignment.in_sync = proposal.in_sync
  @assignment.version += 1
}

// A proposal from a replaced leader, or about an earlier version of the set, is out of date.
pub fn accepts(assignment: Assignment, proposal: Proposal) -> Bool {
  proposal.epoch == assignment.epoch
    and proposal.version == assignment.version
    and proposal.in_sync.has(assignment.leader)
}

fn Controller.is_responsive(self, id: ReplicaId, now: Time) -> Bool {
  now - @last_heard[id] <= session_timeout
}

// The responsive member of the set that answered last. The lowest number wins a tie.
fn Controller.candidate(self, now: Time) -> ReplicaId? {
  claim if result is some(id) { @assignment.in_sync.has(id) }

  var best: ReplicaId? = none
  for id, heard in @last_heard {
    if not @assignment.in_sync.has(id) or not @is_responsive(id, now) { continue }
    if best is some(other) and @last_heard[other] >= heard { continue }
    best = id
  }

  best
}
