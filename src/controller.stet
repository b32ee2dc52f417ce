// The controller records the leader and the in-sync set. It replaces a leader that stops answering,
// or that's to blame for having too few followers, or when the operator names another. It changes
// the set only when the leader asks, and keeps in it the followers that may have to take over.
import ./controller/liveness { Liveness }
import ./controller/neglect { Neglect, Verdict }
import ./leader { max_lag }
import ./protocol { Assignment, Event, Heartbeat, Ping, Proposal, ReplicaId, Time }

// A leader that can't reach enough followers finds that out well within this time.
const trial_period = max_lag * 2

// Why a handover can't go ahead. Only the controller's caller can know of the first.
pub type Obstacle = controller_down | already_leader | not_answering | not_in_sync

pub type Controller {
  pub readonly assignment: Assignment,  // The only field that survives a crash.
  pub readonly minimum: Size,
  liveness: Liveness,
  neglect: List<Neglect>,         // By replica. The leader's own entry isn't used.
  watching_since: Time = 0s,      // The latest election or restart.
  is_holding_back: Bool = false,  // Whether it's holding back the leader's request.
  tried: Set<ReplicaId> = Set(),  // The leaders that have given way since one last did well.
  has_leader_resigned: Bool,
  has_reported_no_candidate: Bool = false,
}
  claim @assignment.in_sync.has(@assignment.leader)
  claim @neglect.size == @liveness.replica_count()
  claim @assignment.leader < @liveness.replica_count()
  claim every method { @liveness.replica_count() == (old @liveness).replica_count() }

  // Only a member of the recorded set becomes leader, and only in a new epoch.
  claim every method { (old @assignment).in_sync.has(@assignment.leader) }
  claim every method {
    @assignment.leader == (old @assignment).leader or @assignment.epoch > (old @assignment).epoch
  }

  // Only a request from the leader changes the set.
  claim every pub method except [on_proposal] { @assignment.in_sync == (old @assignment).in_sync }

  // Only a tick or a handover holds an election, and only a heartbeat can count against the leader.
  claim every pub method except [tick, hand_over] { not @has_elected_since(old self) }
  claim every pub method except [tick, hand_over, on_heartbeat] { @has_no_new_complaint(old self) }

  // Only a heartbeat shows that a replica is alive, or counts against a silent follower.
  claim every pub method except [restart, on_heartbeat] { @liveness == old @liveness }

  // Apart from what `tick` and `hand_over` say, only a restart gives any tries back.
  claim every pub method except [tick, hand_over, restart] {
    @tries_left() == (old self).tries_left() and @watching_since == old @watching_since
  }

  // Neglect is measured from the latest election or restart, and only a heartbeat adds to it.
  claim every id, neglect in @neglect {
    neglect.is_current(@watching_since, @liveness.last_heard[id])
  }
  claim every pub method {
    every id, neglect in @neglect {
      neglect.is_fairly_noted((old @neglect)[id], @liveness.last_heard[id])
    }
  }
  claim every pub method except [on_heartbeat] {
    @neglect == old @neglect or every neglect in @neglect { neglect.unserved_pings.is_empty() }
  }

  // A leader is only taken to be short if its set is, or if it has asked for one that is.
  claim every pub method except [on_proposal] {
    if @is_leader_short() {
      (old self).is_leader_short() or @assignment.in_sync.size < @minimum
    }
  }

// The claims about a healthy leader use these terms. They give the limits as README.md does, and
// share nothing with the code that decides.
pub spec fn Controller.has_elected_since(self, earlier: Controller) -> Bool {
  @assignment.epoch != earlier.assignment.epoch
}

pub spec fn Controller.is_leader_up(self, now: Time) -> Bool {
  not @has_leader_resigned and @liveness.hears_from(@assignment.leader, now)
}

spec fn Controller.live_follower_count(self, now: Time) -> Int {
  range_list(0, @liveness.replica_count()).count(
    id => id >= 0 and id != @assignment.leader and @liveness.may_be_alive(ReplicaId(id), now)
  )
}

// Whether the followers that may be alive make up the minimum, and this set drops one of them.
pub spec fn Controller.loses_a_standby(self, members: Set<ReplicaId>, now: Time) -> Bool {
  @live_follower_count(now) >= @minimum
    and any id in @assignment.in_sync { not members.has(id) and @liveness.may_be_alive(id, now) }
}

pub spec fn Controller.is_neglected(self, id: ReplicaId) -> Bool {
  id != @assignment.leader
    and id < @liveness.replica_count()
    and @neglect[id].counts_against_leader(@liveness.last_heard[id])
}

// Whether the heartbeat is from a leader that still leads, or from a follower that it has answered
// and that's no quicker than it, or from a follower that has been away.
pub spec fn Controller.is_good_news(self, heartbeat: Heartbeat) -> Bool {
  (id, leader) = (heartbeat.replica, @assignment.leader)
  if id == leader {
    return heartbeat.is_leading or heartbeat.epoch != @assignment.epoch
  }

  not @liveness.hears_from(id, heartbeat.ping_sent_at)
    or (heartbeat.has_reply and @liveness.last_heard[leader] >= @liveness.last_heard[id])
}

pub spec fn Controller.has_no_new_complaint(self, earlier: Controller) -> Bool {
  (earlier.has_leader_resigned or not @has_leader_resigned) and every id: ReplicaId {
    if @is_neglected(id) { earlier.is_neglected(id) }
  }
}

// The first reason for a running controller not to hand over to this replica.
pub spec fn Controller.obstacle_to(self, id: ReplicaId, now: Time) -> Obstacle? {
  if id == @assignment.leader { return :already_leader }
  if not @liveness.hears_from(id, now) { return :not_answering }
  if not @assignment.in_sync.has(id) { return :not_in_sync }
  none
}

// How many replicas could still have a try at taking over from a leader that's up.
pub spec fn Controller.tries_left(self) -> Int {
  range_list(0, @liveness.replica_count()).count(id => @has_try_left(id))
}

spec fn Controller.has_try_left(self, id: Int) -> Bool {
  0 <= id < @liveness.replica_count() and id != @assignment.leader and not @tried.has(ReplicaId(id))
}

pub proof fn tries_are_limited(controller: Controller) {
  claim 0 <= controller.tries_left() < controller.liveness.replica_count()

  ids = range_list(0, controller.liveness.replica_count())
  count_differs_at(
    ids,
    controller.assignment.leader,
    id => controller.has_try_left(id),
    id => id == controller.assignment.leader or controller.has_try_left(id),
  )
}

// Every log starts empty, so every replica is in sync. Nobody leads until the first tick.
pub fn Controller.new(replica_count: Size, minimum: Size) -> Controller {
  require replica_count >= 1

  var in_sync = Set<ReplicaId>()
  for id in 0..replica_count { in_sync.add(id) }
  Controller {
    assignment: Assignment { epoch: 0, leader: 0, version: 0, in_sync },
    minimum,
    liveness: Liveness(replica_count, 0s),
    neglect: List.filled(replica_count, Neglect(0s)),
    has_leader_resigned: true,
  }
}

pub fn Controller.restart(edit self, now: Time) {
  claim @is_leader_up(now) and @watching_since == now and @tried.is_empty()
  claim @liveness.leader_pings.is_empty()

  @watch_afresh(now)
  @liveness = Liveness(@liveness.replica_count(), now)
  @has_reported_no_candidate = false
  @tried.clear()
}

// Holds an election if one is needed, and returns the ping to send to every replica.
pub fn Controller.tick(edit self, now: Time, edit events: List<Event>) -> Ping {
  spec before = old self
  spec outgoing = before.assignment.leader

  // A leader that's up keeps its place, unless it's short of the minimum and neglects a follower
  // that's up too. Followers that are dead, or that are answered but far behind, don't count.
  claim if @has_elected_since(before) and before.is_leader_up(now) {
    before.is_leader_short() and any id: ReplicaId {
      before.liveness.hears_from(id, now) and before.is_neglected(id)
    }
  }

  // One that isn't up is replaced if a member can take over. If none can, the stream waits.
  claim if @has_elected_since(before) { before.liveness.hears_from(@assignment.leader, now) }
  claim if not @has_elected_since(before) and not before.is_leader_up(now) {
    every id in @assignment.in_sync { not before.liveness.hears_from(id, now) }
  }

  // A leader that has failed doesn't get its place back while another member is doing as well.
  claim if @has_elected_since(before) and before.assignment.epoch > 0 {
    @assignment.leader != outgoing or every id in @assignment.in_sync {
      id == outgoing
        or id >= @liveness.replica_count()
        or @liveness.last_heard[id] < @liveness.last_heard[outgoing]
    }
  }

  // Replacing a leader that's up uses a try, so such elections come to an end. No try comes back
  // until the leader is lost, or has led for 2 s and isn't short.
  claim if before.is_leader_up(now) {
    if @has_elected_since(before) {
      @tries_left() == before.tries_left() - 1
    } else {
      @tries_left() == before.tries_left()
        or (not @is_leader_short() and now - @watching_since > 2s)
    }
  }

  claim if before.is_leader_up(now)
      and not before.is_leader_short()
      and now - @watching_since > 2s {
    @tried.is_empty()
  }

  claim @watching_since == if @has_elected_since(before) { now } else { before.watching_since }

  // A tick adds no complaint, and a new leader isn't blamed for the last one.
  claim if @has_elected_since(before) {
    @is_leader_up(now)
      and every id, heard in @liveness.last_heard { heard > now or not @is_neglected(id) }
  } else {
    @has_no_new_complaint(before)
  }

  claim if @has_elected_since(before) {
    @is_leader_short() == (@assignment.in_sync.size < @minimum)
  }

  claim identical(@assignment.in_sync, before.assignment.in_sync)

  if not @has_leader_resigned and @liveness.is_responsive(@assignment.leader, now) {
    @has_reported_no_candidate = false
    @review_leader(now, edit events)
  } else if @replacement_for_lost_leader(now) is some(leader) {
    @elect(leader, now, edit events)
  } else if not @has_reported_no_candidate {
    @has_reported_no_candidate = true
    events.push(:no_candidate(@assignment))
  }

  Ping { assignment: @assignment, sent_at: now }
}

// Elects the replica that the operator names. The replicas hear of it from the next tick's ping.
pub fn Controller.hand_over(edit self, id: ReplicaId, now: Time, edit events: List<Event>) {
  require id < @liveness.replica_count()

  spec before = old self
  spec was = before.assignment

  claim match before.obstacle_to(id, now) {
    some(:controller_down) => false
    some(:already_leader) => fails Obstacle.already_leader
    some(:not_answering) => fails Obstacle.not_answering
    some(:not_in_sync) => fails Obstacle.not_in_sync
    none => succeeds
  }

  claim if fails { identical(self, before) and identical(events, old events) }
  claim if succeeds {
    identical(@assignment, Assignment { ..was, epoch: was.epoch + 1, leader: id, version: 0 })
      and events == old events + [:elected(@assignment)]
  }

  // The new leader isn't blamed for the last one, and the last one hasn't given way.
  claim if succeeds {
    @watching_since == now
      and @is_leader_short() == (@assignment.in_sync.size < @minimum)
      and @is_leader_up(now)
      and every other, heard in @liveness.last_heard { heard > now or not @is_neglected(other) }
  }

  claim @tried == before.tried

  if id == @assignment.leader { fail Obstacle.already_leader }
  if not @liveness.is_responsive(id, now) { fail Obstacle.not_answering }

  // An outsider may lack records that have been read.
  if not @assignment.in_sync.has(id) { fail Obstacle.not_in_sync }
  @elect(id, now, edit events)
}

pub fn Controller.on_heartbeat(edit self, heartbeat: Heartbeat) {
  claim if (old self).is_good_news(heartbeat) { @has_no_new_complaint(old self) }
  claim every id, heard in old @liveness.last_heard {
    @liveness.last_heard[id]
      == if id == heartbeat.replica { max(heard, heartbeat.ping_sent_at) } else { heard }
  }

  // It adds just the ping that it answers, to its sender's total, and only if that's bad news. A
  // follower that has only now come back from a crash had no fetch for the leader to answer.
  claim every id, neglect in @neglect {
    every ping in neglect.unserved_pings {
      (old @neglect)[id].unserved_pings.has(ping)
        or (id == heartbeat.replica
          and ping == heartbeat.ping_sent_at
          and not (old self).is_good_news(heartbeat)
          and not heartbeat.was_idle)
    }
  }

  claim every ping in @liveness.leader_pings {
    (old @liveness.leader_pings).has(ping)
      or (heartbeat.replica == @assignment.leader and ping == heartbeat.ping_sent_at)
  }

  (id, verdict) = (heartbeat.replica, @verdict_of(heartbeat))
  if @is_resignation(heartbeat) { @has_leader_resigned = true }
  @liveness.note(heartbeat, @assignment.leader)
  @neglect[id].note(verdict, heartbeat.ping_sent_at, @liveness.last_heard[id])
}

// A follower is served if the leader answers it, and is about as quick to answer pings. A burst
// affects neither. Nor is the leader blamed for a follower that has been away itself.
fn Controller.verdict_of(self, heartbeat: Heartbeat) -> Verdict {
  (id, leader) = (heartbeat.replica, @assignment.leader)
  is_served = heartbeat.has_reply and @liveness.last_heard[leader] >= @liveness.last_heard[id]
  if is_served or not @liveness.is_responsive(id, heartbeat.ping_sent_at) { return :excused }
  if id == leader or heartbeat.was_idle { :neither } else { :complaint }
}

// A leader that restarts has forgotten what it proposed, so it never resumes its epoch.
fn Controller.is_resignation(self, heartbeat: Heartbeat) -> Bool {
  heartbeat.replica == @assignment.leader
    and heartbeat.epoch == @assignment.epoch
    and not heartbeat.is_leading
}

// There's no reply, since the next ping carries the outcome.
pub fn Controller.on_proposal(edit self, proposal: Proposal, now: Time, edit events: List<Event>) {
  spec was = old @assignment
  spec is_up_to_date = proposal.epoch == was.epoch
    and proposal.version == was.version
    and proposal.in_sync.has(was.leader)

  // The controller never keeps a leader waiting for a follower that it can do without.
  claim if is_up_to_date and proposal.in_sync.size >= @minimum {
    @assignment.in_sync == proposal.in_sync
  }

  // While the followers could go on without the leader, a set below the minimum costs none of them
  // its chance to take over. No other request is held back.
  claim @assignment.in_sync.size >= @minimum
    or not (old self).loses_a_standby(@assignment.in_sync, now)
  claim if is_up_to_date and not (old self).loses_a_standby(proposal.in_sync, now) {
    @assignment.in_sync == proposal.in_sync
  }

  // A request that's withdrawn is settled, unless the leader has neglected a follower that's up.
  claim if is_up_to_date and proposal.is_withdrawn {
    @assignment.version == was.version + 1
      or any id: ReplicaId { @liveness.hears_from(id, now) and @is_neglected(id) }
  }

  claim @is_leader_short()
    == if not is_up_to_date {
      (old self).is_leader_short()
    } else if @assignment.version == was.version {
      proposal.in_sync.size < @minimum
    } else {
      @assignment.in_sync.size < @minimum
    }

  if not accepts(@assignment, proposal) { return }

  if proposal.in_sync.size < @minimum and @drops_a_standby(proposal, now) {
    @hold_back(proposal, now)
  } else {
    events.push(:set_changed(@assignment.in_sync, proposal.in_sync))
    @assignment.in_sync = proposal.in_sync
    @settle_request()
  }
}

// A proposal from a replaced leader, or about an earlier version of the set, is out of date.
pub fn accepts(assignment: Assignment, proposal: Proposal) -> Bool {
  proposal.epoch == assignment.epoch
    and proposal.version == assignment.version
    and proposal.in_sync.has(assignment.leader)
}

// A standby is a live follower in the set, while the live followers could go on without the leader.
// However healthy the leader is now, it may fail before one that's dropped is readmitted.
fn Controller.drops_a_standby(self, proposal: Proposal, now: Time) -> Bool {
  proved require proposal.in_sync.has(@assignment.leader)
  claim result == @loses_a_standby(proposal.in_sync, now)

  var live_count = 0, drops_one = false
  for id in 0..@liveness.replica_count() {
    invariant drops_one == any other in @assignment.in_sync {
      other < id and not proposal.in_sync.has(other) and @liveness.may_be_alive(other, now)
    }

    if id == @assignment.leader or @liveness.is_presumed_dead(id, now) { continue }
    live_count += 1
    if @assignment.in_sync.has(id) and not proposal.in_sync.has(id) { drops_one = true }
  }

  live_count >= @minimum and drops_one
}

// The leader may withdraw its request, unless it has to give way at the next tick.
fn Controller.hold_back(edit self, proposal: Proposal, now: Time) {
  @is_holding_back = true
  if proposal.is_withdrawn and @replacement_for_neglectful_leader(now) is none { @settle_request() }
}

// The new version tells the leader that no copy of its proposal can be recorded any more.
fn Controller.settle_request(edit self) {
  @assignment.version += 1
  @is_holding_back = false
}

// Whether the leader has a set below the minimum, or has asked for one.
fn Controller.is_leader_short(self) -> Bool {
  @is_holding_back or @assignment.in_sync.size < @minimum
}

// Each member gets one try, so that elections end if none of them can do better.
fn Controller.review_leader(edit self, now: Time, edit events: List<Event>) {
  claim if @has_elected_since(old self) { @tries_left() == (old self).tries_left() - 1 }

  if not @is_leader_short() {
    if now - @watching_since > trial_period { @tried.clear() }
  } else if @replacement_for_neglectful_leader(now) is some(leader) {
    spec before = self
    @tried.add(@assignment.leader)
    @elect(leader, now, edit events)
    proof count_differs_at(
      range_list(0, @liveness.replica_count()),
      leader,
      id => before.has_try_left(id),
      id => @has_try_left(id),
    )
  }
}

// The old leader stays in the set until the new one finds it lagging.
fn Controller.elect(edit self, leader: ReplicaId, now: Time, edit events: List<Event>) {
  proved require @assignment.in_sync.has(leader), leader < @liveness.replica_count()

  @assignment = Assignment { ..@assignment, epoch: @assignment.epoch + 1, leader, version: 0 }
  @watch_afresh(now)
  events.push(:elected(@assignment))
}

fn Controller.watch_afresh(edit self, now: Time) {
  @watching_since = now
  @neglect = List.filled(@neglect.size, Neglect(now))
  @has_leader_resigned = false
  @is_holding_back = false
}

// The member that a leader that's short of the minimum has to give way to, if any. The followers
// have to make up the minimum without it, and it has to serve too few of them to do so itself.
fn Controller.replacement_for_neglectful_leader(self, now: Time) -> ReplicaId? {
  claim result is none or any id: ReplicaId { @liveness.hears_from(id, now) and @is_neglected(id) }
  claim if result is some(id) { @assignment.in_sync.has(id) and @has_try_left(id) }

  followers = @responsive_followers(now)
  served_count = followers.count(id => not @neglect[id].is_recent(@liveness.last_heard[id]))
  if followers.size < @minimum or 1 + served_count >= @minimum { return none }
  except = @tried.union(Set.of([@assignment.leader]))
  @liveness.latest_to_answer(@assignment.in_sync, except, now)
}

// Who follows a leader that isn't up. One that has restarted may well do so again, so it loses a
// tie. Before the first election, nobody has led.
fn Controller.replacement_for_lost_leader(self, now: Time) -> ReplicaId? {
  best = try @liveness.latest_to_answer(@assignment.in_sync, Set(), now)
  if best != @assignment.leader or @assignment.epoch == 0 { return best }
  other = @liveness.latest_to_answer(@assignment.in_sync, Set.of([best]), now) else return best
  if @liveness.last_heard[other] == @liveness.last_heard[best] { other } else { best }
}

// These needn't be in the set.
fn Controller.responsive_followers(self, now: Time) -> List<ReplicaId> {
  ids = List.filled_by(@liveness.replica_count(), id => ReplicaId(id))
  ids.filter(id => id != @assignment.leader and @liveness.is_responsive(id, now))
}
