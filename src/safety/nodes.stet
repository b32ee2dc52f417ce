// Ties the real nodes and packets to a History: what each one says is true of it, and stays true.
import /src/leader { Leader }
import /src/log { Epoch, Offset, Record, Tip }
import /src/protocol { Assignment, Fetch, FetchReply, Message, Proposal, ReplicaId }
import /src/replica { Replica }
import ./fence { has_matched }
import ./history { History, Placed, Term, holds }
import ./moves { grows, is_wanted }

pub spec fn reaches(log: [Record], tip: Tip) -> Bool {
  tip.size == 0 or (tip.size <= log.size and log[tip.size - 1].epoch == tip.epoch)
}

// Whether the first `size` records of this log were committed by that epoch.
pub spec fn is_settled(history: History, epoch: Epoch, log: [Record], size: Int) -> Bool {
  size <= log.size and every placed: Placed {
    if placed.offset < size and holds(log, placed) { history.is_committed(epoch, placed) }
  }
}

// The controller's record, as it is now or as it once was.
pub spec fn is_true_assignment(history: History, assignment: Assignment) -> Bool {
  term = history.term(assignment.epoch)
  assignment.epoch <= history.current
    and assignment.leader == term.leader
    and assignment.version <= term.version
    and (assignment.version < term.version or identical(assignment.in_sync, term.in_sync))
}

pub spec fn is_true_proposal(history: History, proposal: Proposal) -> Bool {
  term = history.term(proposal.epoch)
  proposal.epoch <= history.current
    and proposal.version <= term.version
    and (proposal.version < term.version
      or (term.proposed is some(members) and identical(members, proposal.in_sync)))
}

// A tip stands for a prefix of the log of the leader who wrote its last record. The follower keeps
// what it can of that prefix for the rest of the epoch, and has nothing else but its leader's.
pub spec fn is_true_fetch(history: History, fetch: Fetch) -> Bool {
  source = history.term(fetch.tip.epoch).log
  trail = history.trail(fetch.follower)
  fetch.tip.epoch <= fetch.epoch <= trail.epoch
    and reaches(source, fetch.tip)
    and (every placed: Placed {
      if trail.epoch == fetch.epoch and holds(trail.log, placed) {
        (placed.offset < fetch.tip.size and holds(source, placed))
          or holds(history.term(fetch.epoch).log, placed)
      }
    })
    and every placed: Placed {
      if placed.offset < fetch.tip.size
          and holds(source, placed)
          and is_wanted(history.term(fetch.epoch), placed) {
        history.held(fetch.follower, fetch.epoch, placed)
      }
    }
}

pub spec fn is_true_reply(history: History, reply: FetchReply) -> Bool {
  log = history.term(reply.epoch).log
  history.term(reply.epoch).is_started and match reply.outcome {
    :records(records, watermark) => reaches(log, reply.tip)
      and reply.tip.size + records.size <= log.size
      and (every i in 0..records.size { records[i] == log[reply.tip.size + i] })
      and is_settled(history, reply.epoch, log, watermark)
    :diverged(leader_tip) => reply.tip.epoch < reply.epoch
      and (leader_tip.size < reply.tip.size or leader_tip.epoch < reply.tip.epoch)
      and reply.tip.size > 0
      and every i in 0..log.size {
        if log[i].epoch <= reply.tip.epoch {
          i < leader_tip.size and log[i].epoch <= leader_tip.epoch
        }
      }
  }
}

// A heartbeat only decides when there's an election, so it may say anything.
pub spec fn is_true(history: History, message: Message) -> Bool {
  match message {
    :ping(ping) => is_true_assignment(history, ping.assignment)
    :heartbeat(_) => true
    :proposal(proposal) => is_true_proposal(history, proposal)
    :fetch(fetch) => is_true_fetch(history, fetch)
    :fetch_reply(reply) => is_true_reply(history, reply)
  }
}

// A leader knows the recorded set, or else its own proposal has just been settled, which either
// replaced the set that it knows or left it as it was.
pub spec fn knows_the_set(leader: Leader, term: Term) -> Bool {
  if leader.assignment.version == term.version {
    identical(leader.assignment.in_sync, term.in_sync) and identical(leader.proposed, term.proposed)
  } else {
    leader.assignment.version + 1 == term.version
      and term.proposed is none
      and leader.proposed is some(members)
      and (identical(members, term.in_sync) or identical(leader.assignment.in_sync, term.in_sync))
  }
}

pub spec fn is_true_leader(history: History, replica: Replica, leader: Leader) -> Bool {
  term = history.term(replica.epoch)
  leader.assignment.epoch == replica.epoch
    and leader.assignment.leader == replica.id
    and term.leader == replica.id
    and term.is_started
    and term.log == replica.log
    and term.start == leader.start
    and term.committed <= replica.watermark
    and knows_the_set(leader, term)
    and leader.progress.size == history.trails.size
    and (every id in leader.assignment.in_sync { id < history.trails.size })
    and every id: ReplicaId {
      if id < leader.progress.size {
        history.has_copied(id, replica.epoch, leader.progress[id].held)
          and (leader.progress[id].caught_up_at is none or has_matched(history, id, replica.epoch))
      }
    }
}

pub spec fn is_true_replica(history: History, replica: Replica) -> Bool {
  trail = history.trail(replica.id)
  replica.id < history.trails.size
    and replica.config.replica_count == history.trails.size
    and replica.config.minimum == history.minimum
    and trail.epoch == replica.epoch
    and trail.log == replica.log
    and is_settled(history, replica.epoch, replica.log, replica.watermark)
    and if replica.role is :leader(leader) {
      is_true_leader(history, replica, leader)
    } else {
      true
    }
}

// What a replica knows of the others rests on three kinds of fact: that a record is committed, that
// a follower has copied so much, and that it has matched its leader. No move undoes any of them, so
// to show that a replica is still true, a step only has to deal with what it has changed.
pub proof fn known_facts_last(before: History, after: History) {
  require grows(before, after)
  claim every epoch: Epoch {
    every placed: Placed {
      if before.is_committed(epoch, placed) { after.is_committed(epoch, placed) }
    }
  }

  claim every id: ReplicaId {
    every epoch: Epoch {
      every size: Offset {
        if before.has_copied(id, epoch, size) { after.has_copied(id, epoch, size) }
      }
    }
  }

  claim every id: ReplicaId {
    every epoch: Epoch {
      if has_matched(before, id, epoch) { has_matched(after, id, epoch) }
    }
  }
}

proof fn reply_stays_true(before: History, after: History, reply: FetchReply) {
  require grows(before, after), is_true_reply(before, reply)
  claim is_true_reply(after, reply)
}

pub proof fn message_stays_true(before: History, after: History, message: Message) {
  require before.is_safe(), grows(before, after), is_true(before, message)
  claim is_true(after, message)

  if message is :fetch_reply(reply) { reply_stays_true(before, after, reply) }
}

// Whether only this replica, and the epochs that it leads, have changed.
pub spec fn is_move_by(before: History, after: History, mover: ReplicaId) -> Bool {
  before.current == after.current
    and (every id: ReplicaId { id == mover or identical(after.trail(id), before.trail(id)) })
    and every epoch: Epoch {
      term = before.term(epoch)
      identical(after.term(epoch), term)
        or (term.leader == mover and after.term(epoch).version == term.version)
    }
}

pub proof fn bystander_stays_true(
  before: History,
  after: History,
  mover: ReplicaId,
  replica: Replica,
) {
  require grows(before, after), is_move_by(before, after, mover)
  require replica.id != mover, is_true_replica(before, replica)
  claim is_true_replica(after, replica)
}
