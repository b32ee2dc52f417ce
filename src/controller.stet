// The controller records the leader and the in-sync set. This file has what it knows, and how it
// learns that from heartbeats. Its parts have the two ways in which its record changes.
part controller/elections, controller/proposals

import ./controller/liveness { Liveness }
import ./controller/neglect { Neglect, Verdict }
import ./leader { max_lag }
import ./protocol { Assignment, Event, Heartbeat, Ping, Proposal, ReplicaId, Time }

pub type Controller {
  pub readonly assignment: Assignment,  // The only field that survives a crash.
  pub readonly minimum: Size,
  liveness: Liveness,
  neglect: List<Neglect>,         // By replica. The leader's own entry isn't used.
  watching_since: Time = 0s,      // The latest election or restart.
  is_holding_back: Bool = false,  // Whether it's holding back the leader's request.
  tried: Set<ReplicaId> = Set(),  // The leaders that have given way since one last did well.
  has_leader_resigned: Bool,
  has_reported_no_candidate: Bool = false,
}
  claim @assignment.in_sync.has(@assignment.leader)
  claim @neglect.size == @liveness.replica_count()
  claim @assignment.leader < @liveness.replica_count()
  claim every method { @liveness.replica_count() == (old @liveness).replica_count() }

  // Only a member of the recorded set becomes leader, and only in a new epoch.
  claim every method { (old @assignment).in_sync.has(@assignment.leader) }
  claim every method {
    @assignment.leader == (old @assignment).leader or @assignment.epoch > (old @assignment).epoch
  }

  // Only a request from the leader changes the set.
  claim every pub method except [on_proposal] { @assignment.in_sync == (old @assignment).in_sync }

  // Only a tick or a handover holds an election, and only a heartbeat can count against the leader.
  claim every pub method except [tick, hand_over] { not @has_elected_since(old self) }
  claim every pub method except [tick, hand_over, on_heartbeat] { @has_no_new_complaint(old self) }

  // Only a heartbeat shows that a replica is alive, or counts against a silent follower.
  claim every pub method except [restart, on_heartbeat] { @liveness == old @liveness }

  // Apart from what `tick` and `hand_over` say, only a restart gives any tries back.
  claim every pub method except [tick, hand_over, restart] {
    @tries_left() == (old self).tries_left() and @watching_since == old @watching_since
  }

  // Neglect is measured from the latest election or restart, and only a heartbeat adds to it.
  claim every id, neglect in @neglect {
    neglect.is_current(@watching_since, @liveness.last_heard[id])
  }
  claim every pub method {
    every id, neglect in @neglect {
      neglect.is_fairly_noted((old @neglect)[id], @liveness.last_heard[id])
    }
  }
  claim every pub method except [on_heartbeat] {
    @neglect == old @neglect or every neglect in @neglect { neglect.unserved_pings.is_empty() }
  }

  // A leader is only taken to be short if its set is, or if it has asked for one that is.
  claim every pub method except [on_proposal] {
    if @is_leader_short() {
      (old self).is_leader_short() or @assignment.in_sync.size < @minimum
    }
  }

// The claims about a healthy leader use these terms.
pub spec fn Controller.has_elected_since(self, earlier: Controller) -> Bool {
  @assignment.epoch != earlier.assignment.epoch
}

pub spec fn Controller.is_leader_up(self, now: Time) -> Bool {
  not @has_leader_resigned and @liveness.hears_from(@assignment.leader, now)
}

pub spec fn Controller.is_neglected(self, id: ReplicaId) -> Bool {
  id != @assignment.leader
    and id < @liveness.replica_count()
    and @neglect[id].counts_against_leader(@liveness.last_heard[id])
}

pub spec fn Controller.has_no_new_complaint(self, earlier: Controller) -> Bool {
  (earlier.has_leader_resigned or not @has_leader_resigned) and every id: ReplicaId {
    if @is_neglected(id) { earlier.is_neglected(id) }
  }
}

// Every log starts empty, so every replica is in sync. Nobody leads until the first tick.
pub fn Controller.new(replica_count: Size, minimum: Size) -> Controller {
  require replica_count >= 1

  var in_sync = Set<ReplicaId>()
  for id in 0..replica_count { in_sync.add(id) }
  Controller {
    assignment: Assignment { epoch: 0, leader: 0, version: 0, in_sync },
    minimum,
    liveness: Liveness(replica_count, 0s),
    neglect: List.filled(replica_count, Neglect(0s)),
    has_leader_resigned: true,
  }
}

pub fn Controller.restart(edit self, now: Time) {
  claim @is_leader_up(now) and @watching_since == now and @tried.is_empty()
  claim @liveness.leader_pings.is_empty()

  @watch_afresh(now)
  @liveness = Liveness(@liveness.replica_count(), now)
  @has_reported_no_candidate = false
  @tried.clear()
}

// Whether the heartbeat is from a leader that still leads, or from a follower that it has answered
// and that's no quicker than it, or from a follower that has been away.
pub spec fn Controller.is_good_news(self, heartbeat: Heartbeat) -> Bool {
  (id, leader) = (heartbeat.replica, @assignment.leader)
  if id == leader {
    return heartbeat.is_leading or heartbeat.epoch != @assignment.epoch
  }

  not @liveness.hears_from(id, heartbeat.ping_sent_at)
    or (heartbeat.has_reply and @liveness.last_heard[leader] >= @liveness.last_heard[id])
}

pub fn Controller.on_heartbeat(edit self, heartbeat: Heartbeat) {
  claim if (old self).is_good_news(heartbeat) { @has_no_new_complaint(old self) }
  claim every id, heard in old @liveness.last_heard {
    @liveness.last_heard[id]
      == if id == heartbeat.replica { max(heard, heartbeat.ping_sent_at) } else { heard }
  }

  // It adds just the ping that it answers, to its sender's total, and only if that's bad news. A
  // follower that has only now come back from a crash had no fetch for the leader to answer.
  claim every id, neglect in @neglect {
    every ping in neglect.unserved_pings {
      (old @neglect)[id].unserved_pings.has(ping)
        or (id == heartbeat.replica
          and ping == heartbeat.ping_sent_at
          and not (old self).is_good_news(heartbeat)
          and not heartbeat.was_idle)
    }
  }

  claim every ping in @liveness.leader_pings {
    (old @liveness.leader_pings).has(ping)
      or (heartbeat.replica == @assignment.leader and ping == heartbeat.ping_sent_at)
  }

  (id, verdict) = (heartbeat.replica, @verdict_of(heartbeat))
  if @is_resignation(heartbeat) { @has_leader_resigned = true }
  @liveness.note(heartbeat, @assignment.leader)
  @neglect[id].note(verdict, heartbeat.ping_sent_at, @liveness.last_heard[id])
}

// A follower is served if the leader answers it, and is about as quick to answer pings. A burst
// affects neither. Nor is the leader blamed for a follower that has been away itself.
fn Controller.verdict_of(self, heartbeat: Heartbeat) -> Verdict {
  (id, leader) = (heartbeat.replica, @assignment.leader)
  is_served = heartbeat.has_reply and @liveness.last_heard[leader] >= @liveness.last_heard[id]
  if is_served or not @liveness.is_responsive(id, heartbeat.ping_sent_at) { return :excused }
  if id == leader or heartbeat.was_idle { :neither } else { :complaint }
}

// A leader that restarts has forgotten what it proposed, so it never resumes its epoch.
fn Controller.is_resignation(self, heartbeat: Heartbeat) -> Bool {
  heartbeat.replica == @assignment.leader
    and heartbeat.epoch == @assignment.epoch
    and not heartbeat.is_leading
}

// Whether the leader has a set below the minimum, or has asked for one.
fn Controller.is_leader_short(self) -> Bool {
  @is_holding_back or @assignment.in_sync.size < @minimum
}

fn Controller.watch_afresh(edit self, now: Time) {
  @watching_since = now
  @neglect = List.filled(@neglect.size, Neglect(now))
  @has_leader_resigned = false
  @is_holding_back = false
}
