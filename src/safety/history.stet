// Why a committed record is never lost. None of this runs.
//
// A History is what an all-seeing observer would know: each epoch's leader, set and log, and what
// each replica held in each epoch. `is_safe` says what's always true of it, and moves.stet shows
// that each thing a node can do keeps that so.
import /src/log { Epoch, Record, is_in_epoch_order }
import /src/protocol { ReplicaId }
import ./fence { is_fenced }
import ./sequence { is_in_sequence, prefix_is_in_sequence }

// A record at its position.
pub spec data Placed { offset: Int, record: Record }

// One epoch. Once the next has been elected, its set stays as it was.
pub spec data Term {
  leader: ReplicaId,
  in_sync: Set<ReplicaId>,
  version: Int = 0,
  proposed: Set<ReplicaId>? = none,   // What the leader has proposed in place of this version.
  is_started: Bool = false,           // Whether the leader has heard of its election.
  start: Int = 0,                     // The size of its log then.
  log: List<Record> = [],             // Its log, as of the last time that it led in this epoch.
  committed: Int = 0,                 // How far it has moved the watermark itself.
  witnesses: Set<ReplicaId> = Set(),  // The set that it knew of when it last did so.
}

// One replica. `past[e]` is the log that it had as it moved on beyond epoch e.
pub spec data Trail { epoch: Epoch = 0, log: List<Record> = [], past: List<List<Record>> = [] }

pub spec data History {
  minimum: Int,
  current: Epoch,
  fence: Epoch = 0,  // The latest epoch in which the set lost a member.
  terms: List<Term>,
  trails: List<Trail>,
  sent: List<Text> = [],  // The values of every send so far, in order.
}

pub spec fn History.term(self, epoch: Epoch) -> Term {
  @terms.get(epoch) else Term { leader: 0, in_sync: Set() }
}

pub spec fn History.trail(self, id: ReplicaId) -> Trail { @trails.get(id) else Trail {} }

pub spec fn holds(log: [Record], placed: Placed) -> Bool {
  0 <= placed.offset < log.size and log[placed.offset] == placed.record
}

// Whether the replica held this record in that epoch, when it was last in it or before it.
pub spec fn History.held(self, id: ReplicaId, epoch: Epoch, placed: Placed) -> Bool {
  trail = @trail(id)
  trail.epoch >= epoch and holds(trail.past.get(epoch) else trail.log, placed)
}

// Whether the replica held the first `size` records of that epoch's leader, in that epoch.
pub spec fn History.has_copied(self, id: ReplicaId, epoch: Epoch, size: Int) -> Bool {
  size <= @term(epoch).log.size and every placed: Placed {
    if placed.offset < size and holds(@term(epoch).log, placed) { @held(id, epoch, placed) }
  }
}

// Up to each of its records, a log is a copy of the log of the leader who wrote that record.
pub spec fn History.is_genuine(self, log: [Record], epoch: Epoch) -> Bool {
  is_in_epoch_order(log) and every j in 0..log.size {
    source = @term(log[j].epoch).log
    log[j].epoch <= epoch and j < source.size and every i in 0..=j { source[i] == log[i] }
  }
}

pub spec fn Term.may_have(self, id: ReplicaId) -> Bool {
  @in_sync.has(id) or (@proposed is some(members) and members.has(id))
}

// A replaced leader doesn't know it, and can still commit a record, unless one of its members has
// moved on without that record.
pub spec fn History.could_commit(self, epoch: Epoch, placed: Placed) -> Bool {
  every id: ReplicaId {
    if @term(epoch).in_sync.has(id) and @trail(id).epoch > epoch { @held(id, epoch, placed) }
  }
}

pub spec fn History.is_well_formed(self) -> Bool {
  @terms.size == @current + 1
    and every id: ReplicaId {
      @trail(id).epoch <= @current and @trail(id).past.size == @trail(id).epoch
    }
    and every epoch: Epoch {
      term = @term(epoch)
      (epoch > @current or term.in_sync.has(term.leader))
        and 0 <= term.start <= term.log.size
        and 0 <= term.committed <= term.log.size
        and if term.is_started {
          @trail(term.leader).epoch >= epoch
        } else {
          term.log.size == 0 and term.version == 0 and term.proposed is none
        }
    }
    and every epoch: Epoch {
      every id: ReplicaId {
        if @term(epoch).may_have(id) { id < @trails.size }
      }
    }
}

pub spec fn History.logs_are_genuine(self) -> Bool {
  every id: ReplicaId { @is_genuine(@trail(id).log, @trail(id).epoch) }
    and every epoch: Epoch { @is_genuine(@term(epoch).log, epoch) }
}

pub spec fn History.logs_are_in_sequence(self) -> Bool {
  every epoch: Epoch { is_in_sequence(@term(epoch).log, @sent) }
}

// Whoever may be in an epoch's set has copied what that epoch committed. One that's waiting to join
// has also copied all that the leader began with.
pub spec fn History.commits_are_copied(self) -> Bool {
  every epoch: Epoch {
    every id: ReplicaId {
      term = @term(epoch)
      if term.may_have(id) {
        @has_copied(id, epoch, term.committed)
          and (term.in_sync.has(id) or @has_copied(id, epoch, term.start))
      }
    }
  }
}

// Each leader began with all that an earlier one could commit.
pub spec fn History.leaders_inherit(self) -> Bool {
  every earlier: Epoch {
    every later: Epoch {
      every placed: Placed {
        if earlier < later and @term(later).is_started and @could_commit(earlier, placed) {
          placed.offset < @term(later).start and holds(@term(later).log, placed)
        }
      }
    }
  }
}

// Each member of a later set holds all that an earlier leader could commit, or else that leader
// would have to wait for it.
pub spec fn History.members_inherit(self) -> Bool {
  every earlier: Epoch {
    every later: Epoch {
      every id: ReplicaId {
        every placed: Placed {
          if earlier < later and @term(later).in_sync.has(id) and @could_commit(earlier, placed) {
            if @trail(id).epoch > earlier {
              holds(@trail(id).log, placed)
            } else {
              @term(earlier).in_sync.has(id)
            }
          }
        }
      }
    }
  }
}

// At least the minimum of replicas have copied what each epoch committed.
pub spec fn History.commits_have_witnesses(self) -> Bool {
  every epoch: Epoch {
    term = @term(epoch)
    term.committed == 0
      or (term.witnesses.size >= @minimum
        and every id in term.witnesses { @has_copied(id, epoch, term.committed) })
  }
}

// Even a replica that has left the set keeps its copy of a record that could be committed.
pub spec fn History.copies_last(self) -> Bool {
  every epoch: Epoch {
    every id: ReplicaId {
      every placed: Placed {
        if @held(id, epoch, placed) and @could_commit(epoch, placed) {
          holds(@trail(id).log, placed)
        }
      }
    }
  }
}

pub spec fn History.is_safe(self) -> Bool {
  @is_well_formed()
    and @logs_are_genuine()
    and @logs_are_in_sequence()
    and @commits_are_copied()
    and @leaders_inherit()
    and @members_inherit()
    and @commits_have_witnesses()
    and @copies_last()
    and is_fenced(self)
}

pub spec fn History.is_committed_in(self, epoch: Epoch, placed: Placed) -> Bool {
  placed.offset < @term(epoch).committed and holds(@term(epoch).log, placed)
}

// Whether the leader of this epoch, or an earlier one, has committed the record.
pub spec fn History.is_committed(self, latest: Epoch, placed: Placed) -> Bool {
  any epoch: Epoch { epoch <= latest and @is_committed_in(epoch, placed) }
}

// The point of it all: each member of the recorded set holds every committed record.
pub proof fn members_hold_committed(
  history: History,
  latest: Epoch,
  placed: Placed,
  id: ReplicaId,
) {
  require history.is_safe(), history.is_committed(latest, placed)
  require history.term(history.current).in_sync.has(id)
  claim holds(history.trail(id).log, placed)

  // Every member of that epoch's set copied the record, so `members_inherit` applies to it.
  prove every epoch: Epoch {
    if history.is_committed_in(epoch, placed) { history.could_commit(epoch, placed) }
  }
}

// So does each leader from then on, which is why trimming to match one is harmless.
pub proof fn leaders_hold_committed(history: History, latest: Epoch, placed: Placed) {
  require history.is_safe(), history.is_committed(latest, placed), history.term(latest).is_started
  claim holds(history.term(latest).log, placed)

  // Likewise, `leaders_inherit` applies to it.
  prove every epoch: Epoch {
    if history.is_committed_in(epoch, placed) { history.could_commit(epoch, placed) }
  }
}

// And so do at least the minimum of replicas, however small the set has become.
pub proof fn enough_hold_committed(history: History, epoch: Epoch, placed: Placed) {
  spec holders =
    range_list(0, history.trails.size).filter(id => holds(history.trails[id].log, placed))

  require history.is_safe(), history.is_committed_in(epoch, placed)

  claim holders.size >= history.minimum

  prove history.could_commit(epoch, placed)
  witnesses = history.term(epoch).witnesses
  prove every id in witnesses { holds(history.trail(id).log, placed) }
  prove every id in witnesses { id < history.trails.size }
  prove every id in witnesses { range_list(0, history.trails.size)[id] == id }
  prove every id in witnesses { holders.has(id) }
  pigeonhole(witnesses.keys(), id => Int(id), holders)
}

// A replica's log is a copy of the start of a leader's, so its sent values are in order too.
pub proof fn trail_is_in_sequence(history: History, id: ReplicaId) {
  spec log = history.trail(id).log

  require history.logs_are_genuine(), history.logs_are_in_sequence()

  claim is_in_sequence(log, history.sent)

  // That leader is the one who wrote its last record.
  if log.size > 0 {
    prefix_is_in_sequence(log, history.term(log[log.size - 1].epoch).log, history.sent)
  }
}
