// The producer writes batches of records, and hears once what became of each.
import ./cluster { Cluster, leaders_keep_their_logs, watermarks_are_true }
import ./log { Epoch, Offset, Record }
import ./protocol { ReplicaId, Time }
import ./safety/history { Placed }

// How long after a write the producer still waits for it, if its leader has been replaced.
const timeout = 3s

// The records that one step wrote or read, from offset `from` on.
pub data Batch { replica: ReplicaId, from: Offset, records: List<Record> }

pub spec fn Batch.has(self, placed: Placed) -> Bool {
  @from <= placed.offset < @from + @records.size
    and @records[placed.offset - @from] == placed.record
}

pub spec fn Batch.is_committed(self, cluster: Cluster) -> Bool {
  every placed: Placed {
    if @has(placed) { cluster.has_committed(placed) }
  }
}

// What became of an unconfirmed write's leader. One that was replaced still thinks that it leads.
pub type Doubt = stopped_leading | replaced

pub type Answer =
  | acknowledged(Batch)
  | unconfirmed(Batch, Doubt)  // It may or may not survive.

data Awaited { batch: Batch, epoch: Epoch, written_at: Time }

pub type Producer {
  awaited: List<Deque<Awaited>>,  // By replica, the writes that have no answer yet.
}

spec fn Awaited.was_logged(self, cluster: Cluster) -> Bool {
  every placed: Placed {
    if @batch.has(placed) { cluster.has_logged(@epoch, placed) }
  }
}

// Each write that's waiting was logged by this cluster, in the epoch that the producer noted.
pub spec fn Producer.writes_to(self, cluster: Cluster) -> Bool {
  every queue in @awaited {
    every write in queue { write.was_logged(cluster) }
  }
}

pub fn Producer.new(replica_count: Size) -> Producer {
  Producer { awaited: List.filled(replica_count, Deque()) }
}

// No time passes between the values, so a replica that refuses one refuses the first.
pub fn Producer.write(
  edit self,
  edit cluster: Cluster,
  id: ReplicaId,
  values: [Text],
  now: Time,
) -> Batch {
  proved require @writes_to(cluster)
  claim @writes_to(cluster), cluster.continues(old cluster), cluster.sent() == (old cluster).sent()

  // The batch is just what was asked for, and no part of one that's refused is stored.
  claim if fails { identical(cluster, old cluster) }
  claim if succeeds {
    result.records.size == values.size
      and every i, value in values { result.records[i].value == value }
  }

  from = cluster.replicas[id].log.size
  for at, value in values {
    invariant cluster.continues(old cluster) and id < cluster.replicas.size
    invariant if at == 0 {
      identical(cluster, old cluster)
    } else {
      cluster.replicas[id].role is :leader(leader) and leader.takes_writes(cluster.config.minimum)
    }

    invariant cluster.replicas[id].log.size == from + at

    _ = cluster.write(id, value)
  }

  batch = Batch { replica: id, from, records: cluster.replicas[id].log[from..] }
  @awaited[id].push_back(Awaited { batch, epoch: cluster.replicas[id].epoch, written_at: now })
  batch
}

// The answer to the oldest write that's waiting at this replica, if it has one by now.
pub fn Producer.next_answer(
  edit self,
  cluster: Cluster,
  id: ReplicaId,
  is_down: Bool,
  now: Time,
) -> Answer? {
  proved require @writes_to(cluster)
  claim @writes_to(cluster)
  claim if result is some(:acknowledged(batch)) { batch.is_committed(cluster) }

  write = try @awaited[id].first()
  replica = cluster.replicas[id]

  // A later epoch's watermark says nothing about the write, since it may have been trimmed.
  is_leading = not is_down and replica.role is :leader(_) and replica.epoch == write.epoch
  is_committed = is_leading and write.batch.from + write.batch.records.size <= replica.watermark

  // A leader that's slow or cut off may not hear for a long time that it was replaced.
  is_overdue =
    write.epoch < cluster.controller.assignment.epoch and now - write.written_at >= timeout
  if is_leading and not is_committed and not is_overdue { return none }

  Awaited { batch, .. } = try @awaited[id].pop_front()
  if is_committed { return :acknowledged(batch) }
  :unconfirmed(batch, if is_leading { :replaced } else { :stopped_leading })
}
