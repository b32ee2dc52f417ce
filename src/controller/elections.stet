// The controller replaces a leader that stops answering, or that's to blame for having too few
// followers, or when the operator names another.
part of controller

// A leader that can't reach enough followers finds that out well within this time.
const trial_period = max_lag * 2

// Why a handover can't go ahead. Only the controller's caller can know of the first.
pub type Obstacle = controller_down | already_leader | not_answering | not_in_sync

// The first reason for a running controller not to hand over to this replica.
pub spec fn Controller.obstacle_to(self, id: ReplicaId, now: Time) -> Obstacle? {
  if id == @assignment.leader { return :already_leader }
  if not @liveness.hears_from(id, now) { return :not_answering }
  if not @assignment.in_sync.has(id) { return :not_in_sync }
  none
}

// How many replicas could still have a try at taking over from a leader that's up.
pub spec fn Controller.tries_left(self) -> Int {
  range_list(0, @liveness.replica_count()).count(id => @has_try_left(id))
}

spec fn Controller.has_try_left(self, id: Int) -> Bool {
  0 <= id < @liveness.replica_count() and id != @assignment.leader and not @tried.has(ReplicaId(id))
}

pub proof fn tries_are_limited(controller: Controller) {
  claim 0 <= controller.tries_left() < controller.liveness.replica_count()

  ids = range_list(0, controller.liveness.replica_count())
  count_differs_at(
    ids,
    controller.assignment.leader,
    id => controller.has_try_left(id),
    id => id == controller.assignment.leader or controller.has_try_left(id),
  )
}

// Holds an election if one is needed, and returns the ping to send to every replica.
pub fn Controller.tick(edit self, now: Time, edit events: List<Event>) -> Ping {
  spec before = old self
  spec outgoing = before.assignment.leader

  // A leader that's up keeps its place, unless it's short of the minimum and neglects a follower
  // that's up too. Followers that are dead, or that are answered but far behind, don't count.
  claim if @has_elected_since(before) and before.is_leader_up(now) {
    before.is_leader_short() and any id: ReplicaId {
      before.liveness.hears_from(id, now) and before.is_neglected(id)
    }
  }

  // One that isn't up is replaced if a member can take over. If none can, the stream waits.
  claim if @has_elected_since(before) { before.liveness.hears_from(@assignment.leader, now) }
  claim if not @has_elected_since(before) and not before.is_leader_up(now) {
    every id in @assignment.in_sync { not before.liveness.hears_from(id, now) }
  }

  // A leader that has failed doesn't get its place back while another member is doing as well.
  claim if @has_elected_since(before) and before.assignment.epoch > 0 {
    @assignment.leader != outgoing or every id in @assignment.in_sync {
      id == outgoing
        or id >= @liveness.replica_count()
        or @liveness.last_heard[id] < @liveness.last_heard[outgoing]
    }
  }

  // Replacing a leader that's up uses a try, so such elections come to an end. No try comes back
  // until the leader is lost, or has led for 2 s and isn't short.
  claim if before.is_leader_up(now) {
    if @has_elected_since(before) {
      @tries_left() == before.tries_left() - 1
    } else {
      @tries_left() == before.tries_left()
        or (not @is_leader_short() and now - @watching_since > 2s)
    }
  }

  claim if before.is_leader_up(now)
      and not before.is_leader_short()
      and now - @watching_since > 2s {
    @tried.is_empty()
  }

  claim @watching_since == if @has_elected_since(before) { now } else { before.watching_since }

  // A tick adds no complaint, and a new leader isn't blamed for the last one.
  claim if @has_elected_since(before) {
    @is_leader_up(now)
      and every id, heard in @liveness.last_heard { heard > now or not @is_neglected(id) }
  } else {
    @has_no_new_complaint(before)
  }

  claim if @has_elected_since(before) {
    @is_leader_short() == (@assignment.in_sync.size < @minimum)
  }

  claim identical(@assignment.in_sync, before.assignment.in_sync)

  if not @has_leader_resigned and @liveness.is_responsive(@assignment.leader, now) {
    @has_reported_no_candidate = false
    @review_leader(now, edit events)
  } else if @replacement_for_lost_leader(now) is some(leader) {
    @elect(leader, now, edit events)
  } else if not @has_reported_no_candidate {
    @has_reported_no_candidate = true
    events.push(:no_candidate(@assignment))
  }

  Ping { assignment: @assignment, sent_at: now }
}

// Elects the replica that the operator names. The replicas hear of it from the next tick's ping.
pub fn Controller.hand_over(edit self, id: ReplicaId, now: Time, edit events: List<Event>) {
  require id < @liveness.replica_count()

  spec before = old self
  spec was = before.assignment

  claim match before.obstacle_to(id, now) {
    some(:controller_down) => false
    some(:already_leader) => fails Obstacle.already_leader
    some(:not_answering) => fails Obstacle.not_answering
    some(:not_in_sync) => fails Obstacle.not_in_sync
    none => succeeds
  }

  claim if fails { identical(self, before) and identical(events, old events) }
  claim if succeeds {
    identical(@assignment, Assignment { ..was, epoch: was.epoch + 1, leader: id, version: 0 })
      and events == old events + [:elected(@assignment)]
  }

  // The new leader isn't blamed for the last one, and the last one hasn't given way.
  claim if succeeds {
    @watching_since == now
      and @is_leader_short() == (@assignment.in_sync.size < @minimum)
      and @is_leader_up(now)
      and every other, heard in @liveness.last_heard { heard > now or not @is_neglected(other) }
  }

  claim @tried == before.tried

  if id == @assignment.leader { fail Obstacle.already_leader }
  if not @liveness.is_responsive(id, now) { fail Obstacle.not_answering }

  // An outsider may lack records that have been read.
  if not @assignment.in_sync.has(id) { fail Obstacle.not_in_sync }
  @elect(id, now, edit events)
}

// Each member gets one try, so that elections end if none of them can do better.
fn Controller.review_leader(edit self, now: Time, edit events: List<Event>) {
  claim if @has_elected_since(old self) { @tries_left() == (old self).tries_left() - 1 }

  if not @is_leader_short() {
    if now - @watching_since > trial_period { @tried.clear() }
  } else if @replacement_for_neglectful_leader(now) is some(leader) {
    spec before = self
    @tried.add(@assignment.leader)
    @elect(leader, now, edit events)
    proof count_differs_at(
      range_list(0, @liveness.replica_count()),
      leader,
      id => before.has_try_left(id),
      id => @has_try_left(id),
    )
  }
}

// The old leader stays in the set until the new one finds it lagging.
fn Controller.elect(edit self, leader: ReplicaId, now: Time, edit events: List<Event>) {
  proved require @assignment.in_sync.has(leader), leader < @liveness.replica_count()

  @assignment = Assignment { ..@assignment, epoch: @assignment.epoch + 1, leader, version: 0 }
  @watch_afresh(now)
  events.push(:elected(@assignment))
}

// Who follows a leader that isn't up. One that has restarted may well do so again, so it loses a
// tie. Before the first election, nobody has led.
fn Controller.replacement_for_lost_leader(self, now: Time) -> ReplicaId? {
  best = try @liveness.latest_to_answer(@assignment.in_sync, Set(), now)
  if best != @assignment.leader or @assignment.epoch == 0 { return best }
  other = @liveness.latest_to_answer(@assignment.in_sync, Set.of([best]), now) else return best
  if @liveness.last_heard[other] == @liveness.last_heard[best] { other } else { best }
}

// The member that a leader that's short of the minimum has to give way to, if any. The followers
// have to make up the minimum without it, and it has to serve too few of them to do so itself.
fn Controller.replacement_for_neglectful_leader(self, now: Time) -> ReplicaId? {
  claim result is none or any id: ReplicaId { @liveness.hears_from(id, now) and @is_neglected(id) }
  claim if result is some(id) { @assignment.in_sync.has(id) and @has_try_left(id) }

  followers = @responsive_followers(now)
  served_count = followers.count(id => not @neglect[id].is_recent(@liveness.last_heard[id]))
  if followers.size < @minimum or 1 + served_count >= @minimum { return none }
  except = @tried.union(Set.of([@assignment.leader]))
  @liveness.latest_to_answer(@assignment.in_sync, except, now)
}

// These needn't be in the set.
fn Controller.responsive_followers(self, now: Time) -> List<ReplicaId> {
  ids = List.filled_by(@liveness.replica_count(), id => ReplicaId(id))
  ids.filter(id => id != @assignment.leader and @liveness.is_responsive(id, now))
}
