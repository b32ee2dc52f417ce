// Each way in which a History can change, with a proof that it stays safe.
import /src/log { Epoch, Record }
import /src/protocol { ReplicaId }
import ./fence { is_fenced, is_stray, keeps_strays_out }
import ./history { History, Placed, Term, Trail, holds, trail_is_in_sequence }
import ./sequence { count_below, follows_on, next_keeps_sequence }

// What no move undoes. It's why a packet that was true when it was sent is still true when it
// arrives.
pub spec fn grows(before: History, after: History) -> Bool {
  before.current <= after.current
    and before.minimum == after.minimum
    and (after.fence == before.fence
      or (after.fence == before.current
        and after.term(after.fence).log == before.term(after.fence).log))
    and only_copies(before, after)
    and before.trails.size == after.trails.size
    and (every epoch: Epoch { term_grows(before.term(epoch), after.term(epoch), epoch) })
    and (every epoch: Epoch {
      if epoch <= before.current { keeps_its_record(before.term(epoch), after.term(epoch)) }
    })
    and (every id: ReplicaId { before.trail(id).epoch <= after.trail(id).epoch })
    and every id: ReplicaId {
      every epoch: Epoch {
        every placed: Placed {
          if before.held(id, epoch, placed) and is_wanted(before.term(epoch), placed) {
            after.held(id, epoch, placed)
          }
        }
      }
    }
}

// Within an epoch, a replica only gains records that its leader has.
spec fn only_copies(before: History, after: History) -> Bool {
  every id: ReplicaId {
    every placed: Placed {
      trail = after.trail(id)
      if trail.epoch == before.trail(id).epoch and holds(trail.log, placed) {
        holds(before.trail(id).log, placed) or holds(after.term(trail.epoch).log, placed)
      }
    }
  }
}

// A follower only gives up a record that its leader is known not to have.
pub spec fn is_wanted(term: Term, placed: Placed) -> Bool {
  not term.is_started or holds(term.log, placed)
}

spec fn term_grows(before: Term, after: Term, epoch: Epoch) -> Bool {
  before.committed <= after.committed
    and before.log.size <= after.log.size
    and (every i in 0..before.log.size { after.log[i] == before.log[i] })
    and if before.is_started {
      after.is_started
        and every i in before.log.size..after.log.size { after.log[i].epoch == epoch }
    } else {
      true
    }
}

spec fn keeps_its_record(before: Term, after: Term) -> Bool {
  before.leader == after.leader
    and before.version <= after.version
    and if before.version == after.version {
      identical(before.in_sync, after.in_sync)
        and (before.proposed is none or identical(before.proposed, after.proposed))
    } else {
      true
    }
}

pub spec fn with_term(history: History, epoch: Epoch, term: Term) -> History {
  opaque

  require epoch < history.terms.size
  claim result.current == history.current and result.terms.size == history.terms.size
  claim result.minimum == history.minimum,
    result.fence == history.fence,
    identical(result.sent, history.sent),
    identical(result.trails, history.trails)
  claim every id: ReplicaId { identical(result.trail(id), history.trail(id)) }
  claim every other: Epoch {
    identical(result.term(other), if other == epoch { term } else { history.term(other) })
  }

  History { ..history, terms: history.terms.with_item_at(epoch, term) }
}

pub spec fn with_trail(history: History, id: ReplicaId, trail: Trail) -> History {
  opaque

  require id < history.trails.size
  claim result.current == history.current and result.trails.size == history.trails.size
  claim result.minimum == history.minimum,
    result.fence == history.fence,
    identical(result.sent, history.sent),
    identical(result.terms, history.terms)
  claim every epoch: Epoch { identical(result.term(epoch), history.term(epoch)) }
  claim every other: ReplicaId {
    identical(result.trail(other), if other == id { trail } else { history.trail(other) })
  }

  History { ..history, trails: history.trails.with_item_at(id, trail) }
}

pub spec fn beginning(replica_count: Int, minimum: Int, in_sync: Set<ReplicaId>) -> History {
  History {
    minimum,
    current: 0,
    terms: [Term { leader: 0, in_sync }],
    trails: range_list(0, replica_count).map(_ => Trail {}),
  }
}

pub proof fn beginning_is_safe(replica_count: Int, minimum: Int, in_sync: Set<ReplicaId>) {
  require in_sync.has(0), every id in in_sync { id < replica_count }
  claim beginning(replica_count, minimum, in_sync).is_safe()
}

// The controller elects a member for the next epoch.
pub spec fn elected(history: History, epoch: Epoch, leader: ReplicaId) -> History {
  term = Term { leader, in_sync: history.term(history.current).in_sync }
  History { ..history, current: epoch, terms: history.terms + [term] }
}

pub proof fn electing_is_safe(history: History, epoch: Epoch, leader: ReplicaId) {
  require history.is_safe(), epoch == history.current + 1
  require history.term(history.current).in_sync.has(leader)

  spec after = elected(history, epoch, leader)
  claim grows(history, after), after.is_safe()
}

// The controller records the set that the current leader proposed, or keeps the one that it has.
pub spec fn recorded(history: History, in_sync: Set<ReplicaId>) -> History {
  require history.current < history.terms.size

  term = history.term(history.current)
  fence = if in_sync.has_all(term.in_sync) { history.fence } else { history.current }
  with_term(History { ..history, fence }, history.current, Term {
    ..term,
    in_sync,
    version: term.version + 1,
    proposed: none,
  })
}

pub proof fn recording_is_safe(history: History, in_sync: Set<ReplicaId>) {
  spec term = history.term(history.current)

  require history.is_safe(), in_sync.has(term.leader)
  require term.proposed is some(members)
    and (identical(members, in_sync) or identical(term.in_sync, in_sync))

  claim grows(history, recorded(history, in_sync)), recorded(history, in_sync).is_safe()
}

// A replica hears of a later epoch.
pub spec fn entered(history: History, id: ReplicaId, epoch: Epoch) -> History {
  require id < history.trails.size

  trail = history.trail(id)
  past = trail.past + range_list(trail.epoch, epoch).map(_ => trail.log)
  with_trail(history, id, Trail { ..trail, epoch, past })
}

pub proof fn entering_is_safe(history: History, id: ReplicaId, epoch: Epoch) {
  require history.is_safe(), id < history.trails.size
  require history.trail(id).epoch < epoch <= history.current
  claim grows(history, entered(history, id, epoch)), entered(history, id, epoch).is_safe()
}

// An epoch's leader begins to lead, with the log that it has.
pub spec fn started(history: History, epoch: Epoch) -> History {
  require epoch < history.terms.size

  term = history.term(epoch)
  log = history.trail(term.leader).log
  with_term(history, epoch, Term { ..term, is_started: true, start: log.size, log })
}

pub proof fn starting_is_safe(history: History, epoch: Epoch) {
  spec term = history.term(epoch)

  require history.is_safe(), not term.is_started, history.trail(term.leader).epoch == epoch

  claim grows(history, started(history, epoch)), started(history, epoch).is_safe()

  after = started(history, epoch)
  trail_is_in_sequence(history, term.leader)
  prove every placed: Placed { is_stray(after, placed) == is_stray(history, placed) }
  prove is_fenced(after)
  prove after.copies_last()
}

// A leader appends a record.
pub spec fn appended(history: History, epoch: Epoch, record: Record) -> History {
  require epoch < history.terms.size, history.term(epoch).leader < history.trails.size

  term = history.term(epoch)
  log = term.log + [record]
  with_term(followed(history, term.leader, log), epoch, Term { ..term, log })
}

pub proof fn appending_is_safe(history: History, epoch: Epoch, record: Record) {
  spec term = history.term(epoch)

  require history.is_safe(), term.is_started, record.epoch == epoch
  require history.trail(term.leader).epoch == epoch, history.trail(term.leader).log == term.log
  require follows_on(record, count_below(term.log, term.log.size), history.sent)

  claim grows(history, appended(history, epoch, record)), appended(history, epoch, record).is_safe()

  next_keeps_sequence(term.log, record, history.sent)
}

// A follower copies or trims records, and keeps all those that its leader has too.
pub spec fn followed(history: History, id: ReplicaId, log: [Record]) -> History {
  require id < history.trails.size

  with_trail(history, id, Trail { ..history.trail(id), log })
}

pub proof fn following_is_safe(history: History, id: ReplicaId, log: [Record]) {
  spec trail = history.trail(id)

  require history.is_safe(), id < history.trails.size
  require history.term(trail.epoch).is_started, history.is_genuine(log, trail.epoch)
  require every placed: Placed {
    if holds(trail.log, placed) and holds(history.term(trail.epoch).log, placed) {
      holds(log, placed)
    }
  }

  require every placed: Placed {
    if holds(log, placed) {
      holds(trail.log, placed) or holds(history.term(trail.epoch).log, placed)
    }
  }

  claim grows(history, followed(history, id, log)), followed(history, id, log).is_safe()
}

// A leader moves its watermark.
pub spec fn committed(
  history: History,
  epoch: Epoch,
  size: Int,
  witnesses: Set<ReplicaId>,
) -> History {
  require epoch < history.terms.size

  with_term(history, epoch, Term { ..history.term(epoch), committed: size, witnesses })
}

pub proof fn committing_is_safe(
  history: History,
  epoch: Epoch,
  size: Int,
  witnesses: Set<ReplicaId>,
) {
  spec term = history.term(epoch)

  require history.is_safe(), term.is_started, term.committed <= size <= term.log.size
  require size == 0 or witnesses.size >= history.minimum
  require every id: ReplicaId {
    if term.may_have(id) or (size > 0 and witnesses.has(id)) { history.has_copied(id, epoch, size) }
  }

  spec after = committed(history, epoch, size, witnesses)
  claim grows(history, after), after.is_safe()
}

// A leader proposes a set.
pub spec fn proposed(history: History, epoch: Epoch, members: Set<ReplicaId>) -> History {
  require epoch < history.terms.size

  with_term(history, epoch, Term { ..history.term(epoch), proposed: members })
}

pub proof fn proposing_is_safe(history: History, epoch: Epoch, members: Set<ReplicaId>) {
  spec term = history.term(epoch)

  require history.is_safe(), term.is_started, term.proposed is none
  require keeps_strays_out(history, epoch, members)
  require every id: ReplicaId {
    if members.has(id) and not term.in_sync.has(id) {
      id < history.trails.size and history.has_copied(id, epoch, max(term.committed, term.start))
    }
  }

  claim grows(history, proposed(history, epoch, members)),
    proposed(history, epoch, members).is_safe()
}
