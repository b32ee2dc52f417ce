// Which replicas the controller takes to be alive, going by their answers to its pings.
import /src/protocol { Heartbeat, ReplicaId, Time }

// A replica is responsive if it has answered a ping that's no older than this.
const session_timeout = 200ms

// Silence alone may only mean that the controller was cut off. So a follower is presumed dead once
// the leader has answered this many later pings, which is all of a session's but the newest.
const pings_to_miss = 9

pub type Liveness {
  pub readonly last_heard: List<Time>,         // By replica, the latest ping that it has answered.
  pub readonly leader_pings: List<Time> = [],  // The last few that a leader answered, oldest first.
}
  // A ping only counts against a silent follower once.
  claim every at in 1..@leader_pings.size { @leader_pings[at - 1] < @leader_pings[at] }

// The claims use these terms. They give the limits as README.md does, and share nothing with the
// code that decides.
pub spec fn Liveness.hears_from(self, id: ReplicaId, now: Time) -> Bool {
  id < @last_heard.size and now - @last_heard[id] <= 200ms
}

pub spec fn Liveness.may_be_alive(self, id: ReplicaId, now: Time) -> Bool {
  id < @last_heard.size
    and (@hears_from(id, now) or @leader_pings.count(ping => ping > @last_heard[id]) < 9)
}

// Gives every replica a full session in which to answer, since nothing is known of them.
pub fn Liveness.new(replica_count: Size, now: Time) -> Liveness {
  Liveness { last_heard: List.filled(replica_count, now) }
}

pub fn Liveness.replica_count(self) -> Size { @last_heard.size }

pub fn Liveness.note(edit self, heartbeat: Heartbeat, leader: ReplicaId) {
  (id, ping) = (heartbeat.replica, heartbeat.ping_sent_at)
  @last_heard[id] = max(@last_heard[id], ping)
  if id == leader and ping > (@leader_pings.last() else 0s) {
    @leader_pings.push(ping)
    if @leader_pings.size > pings_to_miss { _ = @leader_pings.remove(0) }
  }
}

pub fn Liveness.is_responsive(self, id: ReplicaId, now: Time) -> Bool {
  now - @last_heard[id] <= session_timeout
}

pub fn Liveness.is_presumed_dead(self, id: ReplicaId, now: Time) -> Bool {
  claim result == not @may_be_alive(id, now)

  not @is_responsive(id, now)
    and @leader_pings.count(ping => ping > @last_heard[id]) >= pings_to_miss
}

// The responsive member that answered the latest ping. The lowest number wins a tie.
pub fn Liveness.latest_to_answer(
  self,
  members: Set<ReplicaId>,
  except: Set<ReplicaId>,
  now: Time,
) -> ReplicaId? {
  claim if result is some(id) {
    members.has(id) and not except.has(id) and @hears_from(id, now)
  } else {
    every id in members { except.has(id) or not @hears_from(id, now) }
  }

  claim if result is some(id) {
    every other in members {
      except.has(other) or other >= @last_heard.size or @last_heard[other] <= @last_heard[id]
    }
  }

  var best: ReplicaId? = none
  for id, heard in @last_heard {
    invariant every other in members {
      other >= id
        or except.has(other)
        or not @hears_from(other, now)
        or (best is some(chosen) and @last_heard[other] <= @last_heard[chosen])
    }

    if not members.has(id) or except.has(id) or not @is_responsive(id, now) { continue }
    if best is some(other) and @last_heard[other] >= heard { continue }
    best = id
  }

  best
}
