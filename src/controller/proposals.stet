// The controller changes the set only when the leader asks, and keeps in it the followers that may
// have to take over.
part of controller

spec fn Controller.live_follower_count(self, now: Time) -> Int {
  range_list(0, @liveness.replica_count()).count(
    id => id >= 0 and id != @assignment.leader and @liveness.may_be_alive(ReplicaId(id), now)
  )
}

// Whether the followers that may be alive make up the minimum, and this set drops one of them.
pub spec fn Controller.loses_a_standby(self, members: Set<ReplicaId>, now: Time) -> Bool {
  @live_follower_count(now) >= @minimum
    and any id in @assignment.in_sync { not members.has(id) and @liveness.may_be_alive(id, now) }
}

// There's no reply, since the next ping carries the outcome.
pub fn Controller.on_proposal(edit self, proposal: Proposal, now: Time, edit events: List<Event>) {
  spec was = old @assignment
  spec is_up_to_date = proposal.epoch == was.epoch
    and proposal.version == was.version
    and proposal.in_sync.has(was.leader)

  // The controller never keeps a leader waiting for a follower that it can do without.
  claim if is_up_to_date and proposal.in_sync.size >= @minimum {
    @assignment.in_sync == proposal.in_sync
  }

  // While the followers could go on without the leader, a set below the minimum costs none of them
  // its chance to take over. No other request is held back.
  claim @assignment.in_sync.size >= @minimum
    or not (old self).loses_a_standby(@assignment.in_sync, now)
  claim if is_up_to_date and not (old self).loses_a_standby(proposal.in_sync, now) {
    @assignment.in_sync == proposal.in_sync
  }

  // A request that's withdrawn is settled, unless the leader has neglected a follower that's up.
  claim if is_up_to_date and proposal.is_withdrawn {
    @assignment.version == was.version + 1
      or any id: ReplicaId { @liveness.hears_from(id, now) and @is_neglected(id) }
  }

  claim @is_leader_short()
    == if not is_up_to_date {
      (old self).is_leader_short()
    } else if @assignment.version == was.version {
      proposal.in_sync.size < @minimum
    } else {
      @assignment.in_sync.size < @minimum
    }

  if not accepts(@assignment, proposal) { return }

  if proposal.in_sync.size < @minimum and @drops_a_standby(proposal, now) {
    @hold_back(proposal, now)
  } else {
    events.push(:set_changed(@assignment.in_sync, proposal.in_sync))
    @assignment.in_sync = proposal.in_sync
    @settle_request()
  }
}

// A proposal from a replaced leader, or about an earlier version of the set, is out of date.
fn accepts(assignment: Assignment, proposal: Proposal) -> Bool {
  proposal.epoch == assignment.epoch
    and proposal.version == assignment.version
    and proposal.in_sync.has(assignment.leader)
}

// A standby is a live follower in the set, while the live followers could go on without the leader.
// However healthy the leader is now, it may fail before one that's dropped is readmitted.
fn Controller.drops_a_standby(self, proposal: Proposal, now: Time) -> Bool {
  proved require proposal.in_sync.has(@assignment.leader)
  claim result == @loses_a_standby(proposal.in_sync, now)

  var live_count = 0, drops_one = false
  for id in 0..@liveness.replica_count() {
    invariant drops_one == any other in @assignment.in_sync {
      other < id and not proposal.in_sync.has(other) and @liveness.may_be_alive(other, now)
    }

    if id == @assignment.leader or @liveness.is_presumed_dead(id, now) { continue }
    live_count += 1
    if @assignment.in_sync.has(id) and not proposal.in_sync.has(id) { drops_one = true }
  }

  live_count >= @minimum and drops_one
}

// The leader may withdraw its request, unless it has to give way at the next tick.
fn Controller.hold_back(edit self, proposal: Proposal, now: Time) {
  @is_holding_back = true
  if proposal.is_withdrawn and @replacement_for_neglectful_leader(now) is none { @settle_request() }
}

// The new version tells the leader that no copy of its proposal can be recorded any more.
fn Controller.settle_request(edit self) {
  @assignment.version += 1
  @is_holding_back = false
}
