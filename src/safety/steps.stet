// What each of a node's methods does to the History. A function's `require` lines say what the
// method may have done, and cluster.stet has to prove them of the real code.
//
// Each move in a body is argued in the same way: that it keeps the History safe, that the packets
// and the other nodes are still true, and that what the replicas knew before it still holds.
import /src/leader { Leader }
import /src/log { Epoch, Offset, Record, Tip }
import /src/protocol { Assignment, Fetch, FetchReply, Message, Proposal, ReplicaId }
import /src/replica { Replica }
import ./fence { has_matched, is_stray, larger_sets_are_fenced_off }
import ./history { History, Placed, holds, leaders_hold_committed }
import ./moves {
  appended, appending_is_safe, committed, committing_is_safe, elected, electing_is_safe, entered,
  entering_is_safe, followed, following_is_safe, grows, proposed, proposing_is_safe, recorded,
  recording_is_safe, started, starting_is_safe,
}
import ./nodes {
  bystander_stays_true, is_move_by, is_settled, is_true, is_true_assignment, is_true_fetch,
  is_true_proposal, is_true_replica, is_true_reply, known_facts_last, message_stays_true, reaches,
}
import ./sequence { count_below, follows_on, is_in_sequence, sending_keeps_sequence }

pub spec fn is_recorded(history: History, assignment: Assignment) -> Bool {
  assignment.epoch == history.current
    and assignment.version == history.term(history.current).version
    and is_true_assignment(history, assignment)
}

pub spec fn keeps_commits(before: History, after: History) -> Bool {
  every placed: Placed {
    if before.is_committed(before.current, placed) { after.is_committed(after.current, placed) }
  }
}

// Whatever a leader has had in its log stays in the history of its epoch.
pub spec fn keeps_writes(before: History, after: History) -> Bool {
  every epoch: Epoch {
    every placed: Placed {
      if holds(before.term(epoch).log, placed) { holds(after.term(epoch).log, placed) }
    }
  }
}

pub spec fn keeps_strays(before: History, after: History) -> Bool {
  every placed: Placed {
    if is_stray(before, placed) { is_stray(after, placed) }
  }
}

// The history is still safe, and every packet is still true.
pub spec fn carries_on(before: History, after: History) -> Bool {
  after.is_safe()
    and after.trails.size == before.trails.size
    and after.minimum == before.minimum
    and keeps_commits(before, after)
    and keeps_writes(before, after)
    and keeps_strays(before, after)
    and every message: Message {
      if is_true(before, message) { is_true(after, message) }
    }
}

pub spec fn is_replica_step(before: History, after: History, mover: ReplicaId) -> Bool {
  carries_on(before, after)
    and after.sent == before.sent
    and (every assignment: Assignment {
      if is_recorded(before, assignment) { is_recorded(after, assignment) }
    })
    and every other: Replica {
      if other.id != mover and is_true_replica(before, other) { is_true_replica(after, other) }
    }
}

pub spec fn is_controller_step(before: History, after: History) -> Bool {
  carries_on(before, after) and after.sent == before.sent and every replica: Replica {
    if is_true_replica(before, replica) { is_true_replica(after, replica) }
  }
}

proof fn growth_carries_on(before: History, after: History) {
  require before.is_safe(), after.is_safe(), grows(before, after)
  claim carries_on(before, after)

  prove every message: Message {
    if is_true(before, message) { is_true(after, message) }
  } by {
    message_stays_true(before, after, message)
  }
}

proof fn move_is_step(before: History, after: History, mover: ReplicaId) {
  require before.is_safe(), after.is_safe(), grows(before, after), is_move_by(before, after, mover)
  require after.sent == before.sent
  claim is_replica_step(before, after, mover)

  growth_carries_on(before, after)
  prove every other: Replica {
    if other.id != mover and is_true_replica(before, other) { is_true_replica(after, other) }
  } by {
    bystander_stays_true(before, after, mover, other)
  }
}

pub spec fn after_election(history: History, before: Assignment, after: Assignment) -> History {
  opaque

  require history.is_safe(), is_recorded(history, before)
  require identical(after, before)
    or (after.epoch == before.epoch + 1
      and after.version == 0
      and before.in_sync.has(after.leader)
      and identical(after.in_sync, before.in_sync))
  claim is_controller_step(history, result), is_recorded(result, after)

  if after.epoch == before.epoch { return history }
  next = elected(history, after.epoch, after.leader)
  electing_is_safe(history, after.epoch, after.leader)
  growth_carries_on(history, next)
  known_facts_last(history, next)
  next
}

pub spec fn after_proposal(
  history: History,
  before: Assignment,
  proposal: Proposal,
  after: Assignment,
) -> History {
  opaque

  require history.is_safe(), is_recorded(history, before), is_true_proposal(history, proposal)
  require identical(after, before)
    or (proposal.epoch == before.epoch
      and proposal.version == before.version
      and after.epoch == before.epoch
      and after.leader == before.leader
      and after.version == before.version + 1
      and (identical(after.in_sync, proposal.in_sync) or identical(after.in_sync, before.in_sync))
      and after.in_sync.has(after.leader))
  claim is_controller_step(history, result), is_recorded(result, after)

  if after.version == before.version { return history }
  next = recorded(history, after.in_sync)
  recording_is_safe(history, after.in_sync)
  growth_carries_on(history, next)
  known_facts_last(history, next)
  next
}

// The producer is handed a send. No node knows of it yet.
pub spec fn after_send(history: History, values: [Text]) -> History {
  opaque

  require history.is_safe()
  claim carries_on(history, result), result.sent == history.sent + values
  claim every assignment: Assignment {
    if is_recorded(history, assignment) { is_recorded(result, assignment) }
  }

  claim every replica: Replica {
    if is_true_replica(history, replica) { is_true_replica(result, replica) }
  }

  next = History { ..history, sent: history.sent + values }
  prove every epoch: Epoch { identical(next.term(epoch), history.term(epoch)) }
  prove every id: ReplicaId { identical(next.trail(id), history.trail(id)) }
  prove every epoch: Epoch { is_in_sequence(next.term(epoch).log, next.sent) } by {
    sending_keeps_sequence(history.term(epoch).log, history.sent, values)
  }

  growth_carries_on(history, next)
  known_facts_last(history, next)
  next
}

spec fn is_same_replica(before: Replica, after: Replica) -> Bool {
  after.id == before.id and after.config == before.config
}

pub spec fn after_write(
  history: History,
  before: Replica,
  record: Record,
  after: Replica,
) -> History {
  opaque

  require history.is_safe(), is_true_replica(history, before), is_same_replica(before, after)
  require before.role is :leader(_), identical(after.role, before.role)
  require after.epoch == before.epoch, after.watermark == before.watermark
  require after.log == before.log + [record], record.epoch == before.epoch
  require follows_on(record, count_below(before.log, before.log.size), history.sent)
  claim is_replica_step(history, result, after.id), is_true_replica(result, after)
  claim if history.term(history.current).in_sync.size < history.term(after.epoch).in_sync.size {
    is_stray(result, Placed { offset: before.log.size, record })
  }

  larger_sets_are_fenced_off(history, after.epoch)
  next = appended(history, after.epoch, record)
  appending_is_safe(history, after.epoch, record)
  move_is_step(history, next, after.id)
  known_facts_last(history, next)
  next
}

// A new leader knows nothing yet of what its followers hold.
spec fn is_new_leader(leader: Leader, assignment: Assignment, replica: Replica) -> Bool {
  identical(leader.assignment, assignment)
    and assignment.leader == replica.id
    and leader.start == replica.log.size
    and leader.proposed is none
    and leader.progress.size == replica.config.replica_count
    and every progress in leader.progress { progress.held == 0 and progress.caught_up_at is none }
}

spec fn has_learned(before: Leader, assignment: Assignment, after: Leader) -> Bool {
  after.start == before.start
    and after.progress == before.progress
    and if assignment.version > before.assignment.version {
      identical(after.assignment, assignment) and after.proposed is none
    } else {
      identical(after, before)
    }
}

pub spec fn after_ping(
  history: History,
  before: Replica,
  assignment: Assignment,
  after: Replica,
) -> History {
  opaque

  require history.is_safe(), is_true_replica(history, before), is_same_replica(before, after)
  require is_true_assignment(history, assignment),
    after.epoch == max(before.epoch, assignment.epoch)
  require after.log == before.log, after.watermark == before.watermark
  require if after.role is :leader(leader) {
    if assignment.epoch > before.epoch {
      is_new_leader(leader, assignment, after)
    } else if assignment.epoch < before.epoch {
      identical(after.role, before.role)
    } else {
      before.role is :leader(earlier) and has_learned(earlier, assignment, leader)
    }
  }

  claim is_replica_step(history, result, after.id), is_true_replica(result, after)

  if after.epoch == before.epoch { return history }
  moved = entered(history, after.id, after.epoch)
  entering_is_safe(history, after.id, after.epoch)
  move_is_step(history, moved, after.id)
  known_facts_last(history, moved)
  if after.role is not :leader(_) { return moved }

  next = started(moved, after.epoch)
  starting_is_safe(moved, after.epoch)
  move_is_step(moved, next, after.id)
  known_facts_last(moved, next)
  next
}

// The watermark only passes what every possible member holds, and only if there are enough.
spec fn may_commit(leader: Leader, before: Replica, watermark: Offset) -> Bool {
  watermark == before.watermark
    or (before.watermark < watermark <= before.log.size
      and leader.assignment.in_sync.size >= before.config.minimum
      and every id: ReplicaId {
        if id < leader.progress.size and id != before.id and leader.may_be_member(id) {
          watermark <= leader.progress[id].held
        }
      })
}

spec fn may_propose(before: Leader, replica: Replica, after: Leader) -> Bool {
  identical(after.assignment, before.assignment)
    and after.start == before.start
    and after.progress == before.progress
    and if before.proposed is none and after.proposed is some(members) {
      before.may_ask_for(members, replica.watermark)
    } else {
      identical(after.proposed, before.proposed)
    }
}

pub spec fn after_tick(history: History, before: Replica, after: Replica) -> History {
  opaque

  require history.is_safe(), is_true_replica(history, before), is_same_replica(before, after)
  require after.epoch == before.epoch, after.log == before.log
  require if before.role is :leader(earlier) {
    after.role is :leader(leader)
      and may_commit(earlier, before, after.watermark)
      and may_propose(earlier, after, leader)
  } else {
    identical(after, before)
  }

  claim is_replica_step(history, result, after.id), is_true_replica(result, after)

  (:leader(earlier), :leader(leader)) = (before.role, after.role) else return history
  (size, witnesses) = if after.watermark > before.watermark {
    (after.watermark, earlier.assignment.in_sync)
  } else {
    (history.term(after.epoch).committed, history.term(after.epoch).witnesses)
  }

  moved = committed(history, after.epoch, size, witnesses)
  committing_is_safe(history, after.epoch, size, witnesses)
  move_is_step(history, moved, after.id)
  known_facts_last(history, moved)
  prove every placed: Placed {
    if placed.offset < size and holds(after.log, placed) {
      moved.is_committed_in(after.epoch, placed)
    }
  }

  prove is_settled(moved, after.epoch, after.log, after.watermark)
  (none, some(members)) = (earlier.proposed, leader.proposed) else return moved

  next = proposed(moved, after.epoch, members)
  proposing_is_safe(moved, after.epoch, members)
  move_is_step(moved, next, after.id)
  known_facts_last(moved, next)
  next
}

spec fn is_tip_of(log: [Record], tip: Tip) -> Bool {
  tip.size == log.size and tip.epoch == if log.size == 0 { 0 } else { log[log.size - 1].epoch }
}

// Whether this is the answer that a follower is waiting for.
pub spec fn is_answer_to(reply: FetchReply, replica: Replica) -> Bool {
  replica.role is :follower(_, _)
    and reply.epoch == replica.epoch
    and is_tip_of(replica.log, reply.tip)
}

// What a fetch tells the leader: either how much the follower holds, or that it has diverged.
pub proof fn fetch_is_understood(history: History, fetch: Fetch) {
  spec log = history.term(fetch.epoch).log

  require history.is_safe(), is_true_fetch(history, fetch)

  claim if reaches(log, fetch.tip) {
    history.has_copied(fetch.follower, fetch.epoch, fetch.tip.size)
      and has_matched(history, fetch.follower, fetch.epoch)
  } else {
    fetch.tip.epoch < fetch.epoch and every i in 0..log.size {
      if log[i].epoch == fetch.tip.epoch { i + 1 < fetch.tip.size }
    }
  }
}

spec fn has_applied(before: Replica, reply: FetchReply, after: Replica) -> Bool {
  reply.epoch == before.epoch and is_tip_of(before.log, reply.tip) and match reply.outcome {
    :records(records, watermark) => after.log == before.log + records
      and after.watermark <= max(before.watermark, min(watermark, after.log.size))
    :diverged(leader_tip) => after.watermark == before.watermark
      and after.log.is_prefix_of(before.log)
      and every i in 0..before.log.size {
        if i < leader_tip.size and before.log[i].epoch <= leader_tip.epoch { i < after.log.size }
      }
  }
}

spec fn keeps_its_records(before: Replica, after: Replica) -> Bool {
  after.log == before.log and after.watermark == before.watermark
}

pub spec fn after_reply(
  history: History,
  before: Replica,
  reply: FetchReply,
  after: Replica,
) -> History {
  opaque

  require history.is_safe(), is_true_replica(history, before), is_same_replica(before, after)
  require is_true_reply(history, reply), after.epoch == before.epoch
  require identical(after, before) or after.role is :follower(_, _)
  require keeps_its_records(before, after) or has_applied(before, reply, after)
  claim is_replica_step(history, result, after.id), is_true_replica(result, after)
  claim identical(result.terms, history.terms)
  claim every placed: Placed {
    if holds(before.log, placed) and not holds(after.log, placed) {
      not holds(history.term(after.epoch).log, placed) and placed.record.epoch < after.epoch
    }
  }

  if keeps_its_records(before, after) { return history }
  leader_log = history.term(after.epoch).log
  if reply.outcome is :records(_, _) { prove after.log.is_prefix_of(leader_log) }
  prove every placed: Placed {
    if holds(before.log, placed) and holds(leader_log, placed) { holds(after.log, placed) }
  }

  prove history.is_genuine(after.log, after.epoch)
  prove every placed: Placed {
    if history.is_committed(after.epoch, placed) { holds(leader_log, placed) }
  } by {
    leaders_hold_committed(history, after.epoch, placed)
  }

  if before.watermark > 0 {
    last = Placed { offset: before.watermark - 1, record: before.log[before.watermark - 1] }
    prove holds(before.log, last)
    prove holds(after.log, last)
  }

  prove is_settled(history, after.epoch, after.log, after.watermark)

  next = followed(history, after.id, after.log)
  following_is_safe(history, after.id, after.log)
  move_is_step(history, next, after.id)
  known_facts_last(history, next)
  next
}
