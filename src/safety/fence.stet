// Why a record that a replaced leader takes below the minimum is never committed, by any leader.
//
// The set can only have fallen below the minimum by shrinking in a later epoch. A set that shrinks
// keeps only replicas that match their leader, and so does each set after it. The latest epoch in
// which that happened is the history's `fence`, and no record from an earlier one gets past it.
import /src/log { Epoch, Record }
import /src/protocol { ReplicaId }
import ./history { History, Placed, holds }

// A record from before the fence that the leader there doesn't have.
pub spec fn is_stray(history: History, placed: Placed) -> Bool {
  placed.record.epoch < history.fence and not holds(history.term(history.fence).log, placed)
}

// Whether the replica has nothing that this epoch's leader lacks, or else has moved on.
pub spec fn has_matched(history: History, id: ReplicaId, epoch: Epoch) -> Bool {
  trail = history.trail(id)
  trail.epoch > epoch
    or (trail.epoch == epoch and every placed: Placed {
      if holds(trail.log, placed) { holds(history.term(epoch).log, placed) }
    })
}

// A replica that hasn't matched its leader may only be in a new set that keeps every member.
pub spec fn keeps_strays_out(history: History, epoch: Epoch, members: Set<ReplicaId>) -> Bool {
  in_sync = history.term(epoch).in_sync
  every id: ReplicaId {
    if members.has(id) {
      has_matched(history, id, epoch) or (in_sync.has(id) and members.has_all(in_sync))
    }
  }
}

spec fn has_no_strays(history: History, log: [Record]) -> Bool {
  every placed: Placed {
    if holds(log, placed) { not is_stray(history, placed) }
  }
}

spec fn is_past_fence(history: History, id: ReplicaId) -> Bool {
  history.trail(id).epoch >= history.fence and has_no_strays(history, history.trail(id).log)
}

pub spec fn is_fenced(history: History) -> Bool {
  latest = history.term(history.current)
  history.fence <= history.current
    and (history.fence == 0 or history.term(history.fence).is_started)
    and (if latest.proposed is some(members) {
      keeps_strays_out(history, history.current, members)
    } else {
      true
    })
    and (every id: ReplicaId {
      if latest.in_sync.has(id) { is_past_fence(history, id) }
    })
    and every epoch: Epoch {
      term = history.term(epoch)
      if history.fence <= epoch <= history.current {
        has_no_strays(history, term.log)
          and is_past_fence(history, term.leader)
          and latest.in_sync.has_all(term.in_sync)
      }
    }
}

// An epoch whose set was larger than the latest is behind the fence.
pub proof fn larger_sets_are_fenced_off(history: History, epoch: Epoch) {
  spec (earlier, latest) = (history.term(epoch).in_sync, history.term(history.current).in_sync)

  require history.is_safe(), epoch <= history.current

  claim epoch < history.fence or earlier.size <= latest.size
}

pub proof fn strays_are_uncommitted(history: History, placed: Placed) {
  require history.is_safe(), is_stray(history, placed)
  claim not history.is_committed(history.current, placed)

  // The leader at the fence began with all that an earlier one could commit.
  prove every epoch: Epoch {
    if history.is_committed_in(epoch, placed) { history.could_commit(epoch, placed) }
  }
}
