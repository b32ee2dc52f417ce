// What a leader knows of its followers during one epoch, and what it decides from that. All of it
// is lost in a crash.
import ./log { Offset }
import ./protocol { Assignment, Event, Proposal, ReplicaId, Time }

// A follower is keeping up if it holds all that the leader had this long ago. Measuring that can
// take two round trips, so this is several of the controller's sessions. Otherwise a slow leader
// could blame its followers before the controller replaced it.
pub const max_lag = 1s

pub data Progress {
  held: Offset,         // How many of the leader's records the follower is known to hold.
  caught_up_at: Time?,  // The latest time whose whole log it's known to hold.
}

// A size that the leader's log has had, and the latest time that a fetch found it so.
data Mark { size: Offset, at: Time }

pub type Leader {
  pub readonly assignment: Assignment,  // The latest that it has heard from the controller.
  pub readonly start: Offset,           // The size of its log when it began to lead.
  started_at: Time,
  pub readonly proposed: Set<ReplicaId>? = none,  // A set that may or may not be recorded yet.
  pub readonly progress: List<Progress>,          // By replica. Its own entry isn't used.
  marks: List<Mark>,                              // Those of the last `max_lag`, oldest first.
}

pub fn Leader.new(assignment: Assignment, replica_count: Size, start: Offset, now: Time) -> Leader {
  progress = List.filled(replica_count, Progress { held: 0, caught_up_at: none })
  Leader { assignment, start, started_at: now, progress, marks: [Mark { size: start, at: now }] }
}

// Takes the controller's record for this epoch. A newer version settles the open proposal.
pub fn Leader.learn(edit self, assignment: Assignment) {
  if assignment.version <= @assignment.version { return }
  @assignment = assignment
  @proposed = none
}

// Notes that a follower holds the first `held` records. Under steady writes it may never be level
// with the log, so it's also credited for reaching where the log ended earlier.
pub fn Leader.note_fetch(
  edit self,
  follower: ReplicaId,
  held: Offset,
  log_size: Offset,
  now: Time,
) {
  @marks.retain(mark => mark.size < log_size and now - mark.at <= max_lag)
  @marks.push(Mark { size: log_size, at: now })

  edit progress = @progress[follower]
  progress.held = max(progress.held, held)
  if @marks.last_where(mark => mark.size <= progress.held) is some(reached) {
    progress.caught_up_at = reached.at
  }
}

// The controller may have recorded either set, so both have to be large enough.
pub fn Leader.takes_writes(self, minimum: Size) -> Bool {
  if @proposed is some(members) and members.size < minimum { return false }
  @assignment.in_sync.size >= minimum
}

// Whether the controller's set may have this replica in it.
pub fn Leader.may_be_member(self, id: ReplicaId) -> Bool {
  @assignment.in_sync.has(id) or (@proposed is some(members) and members.has(id))
}

// Whether too few members are well within the limit on lag, so that it needs an outsider, or soon
// may.
pub fn Leader.is_running_short(self, minimum: Size, now: Time) -> Bool {
  safe_count = @assignment.in_sync.count(
    id => id == @assignment.leader or is_within(@progress[id], max_lag / 2, now)
  )
  safe_count < minimum
}

// How many records can be shown to consumers. It also waits for an outsider that's keeping up,
// which under steady writes might otherwise never reach the watermark and get back in.
pub fn Leader.committable(self, log_size: Offset, minimum: Size, now: Time) -> Offset {
  claim result <= log_size
  claim result == 0 or @assignment.in_sync.size >= minimum
  claim every id, progress in @progress {
    if id != @assignment.leader and @may_be_member(id) { result <= progress.held }
  }

  if @assignment.in_sync.size < minimum { return 0 }
  var size = log_size
  for id, progress in @progress {
    is_awaited = @may_be_member(id) or is_keeping_up(progress, now)
    if id != @assignment.leader and is_awaited { size = min(size, progress.held) }
  }

  size
}

// Returns the proposal to send, if the set should change. One proposal is repeated until it's
// settled, even if it's withdrawn, since a copy of it may still be on its way.
pub fn Leader.review(
  edit self,
  watermark: Offset,
  minimum: Size,
  now: Time,
  edit events: List<Event>,
) -> Proposal? {
  if @proposed is none {
    wanted = @wanted_set(watermark, now)
    if wanted == @assignment.in_sync { return none }
    events.push(:proposed(@assignment.leader, wanted))
    @proposed = wanted
  }

  in_sync = try @proposed
  is_withdrawn = in_sync.size < minimum and @wanted_set(watermark, now).size >= minimum
  Proposal { epoch: @assignment.epoch, version: @assignment.version, in_sync, is_withdrawn }
}

// Whether it has ever caught up with this leader, which takes a fetch from a log that matches.
pub spec fn Leader.has_caught_up(self, id: ReplicaId) -> Bool {
  id < @progress.size and @progress[id].caught_up_at is not none
}

// A replica that joins must hold all that consumers may have read. That's everything below the
// watermark, and whatever earlier leaders showed them, which is below `start`.
//
// A set that loses anyone also loses each member that has never caught up. One of those may be a
// replaced leader that hasn't heard the news, and is still taking writes.
pub spec fn Leader.may_ask_for(self, members: Set<ReplicaId>, watermark: Offset) -> Bool {
  keeps_everyone = every id: ReplicaId {
    if id < @progress.size and @assignment.in_sync.has(id) { members.has(id) }
  }

  every id: ReplicaId {
    if members.has(id) and id != @assignment.leader {
      if @assignment.in_sync.has(id) {
        keeps_everyone or @has_caught_up(id)
      } else {
        @has_caught_up(id) and @progress[id].held >= max(watermark, @start)
      }
    }
  }
}

// Members all get the same time to show that they're keeping up.
fn Leader.wanted_set(self, watermark: Offset, now: Time) -> Set<ReplicaId> {
  claim @may_ask_for(result, watermark)

  is_early = now - @started_at <= max_lag
  var wanted = Set<ReplicaId>()
  for id, progress in @progress {
    invariant if is_early {
      every other in 0..id { not @assignment.in_sync.has(other) or wanted.has(other) }
    } else {
      every other in wanted { other == @assignment.leader or @has_caught_up(other) }
    }

    is_wanted = if @assignment.in_sync.has(id) {
      is_early or is_keeping_up(progress, now)
    } else {
      progress.held >= max(watermark, @start) and is_keeping_up(progress, now)
    }

    if id == @assignment.leader or is_wanted { wanted.add(id) }
  }

  wanted
}

fn is_keeping_up(progress: Progress, now: Time) -> Bool { is_within(progress, max_lag, now) }

fn is_within(progress: Progress, lag: Duration, now: Time) -> Bool {
  progress.caught_up_at is some(time) and now - time <= lag
}
