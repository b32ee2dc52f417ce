// The rules that each replica follows. It only acts when it's called, and returns what to send.
import ./leader { Leader }
import ./log {
  Epoch, Offset, Record, Serial, offset_of_sent, passes_through, sent_count_of, size_to_keep,
  tip_as_of, tip_of,
}
import ./protocol {
  Event, Fetch, FetchOutcome, FetchReply, Heartbeat, Packet, Ping, ReplicaId, Time, Trim,
}

// The most records in one reply to a fetch, except as `reply_limit` says.
const batch_size = 100

// Every ping carries the set, so memory grows with the square of the count.
pub const max_replica_count = 1000

pub data Config { replica_count: Size, minimum: Size }
  where 1 <= minimum <= replica_count <= max_replica_count

// `has_reply` says whether the leader has answered a fetch since the last ping.
pub type Role = idle | follower(leader: ReplicaId, has_reply: Bool) | leader(Leader)

// Why a replica didn't take a write, a send or a read. Only its caller can know of the first.
pub type Refusal = down | not_leader | too_few_in_sync

pub type Replica {
  pub readonly id: ReplicaId,
  pub readonly config: Config,
  pub readonly epoch: Epoch = 0,  // The latest that it has heard of.
  pub readonly log: List<Record> = [],
  pub readonly watermark: Offset = 0,  // It knows that the records below this are committed.
  pub readonly role: Role = :idle,     // The only field that's lost in a crash.
}

pub fn Replica.new(id: ReplicaId, config: Config) -> Replica { Replica { id, config } }

pub fn Replica.restart(edit self) { @role = :idle }

// Appends a record and returns its offset. It's acknowledged once the watermark passes it in this
// same epoch.
pub fn Replica.write(edit self, value: Str) -> Offset {
  claim if fails { identical(self, old self) }
  claim succeeds == (old @role is :leader(leader) and leader.takes_writes(@config.minimum))

  @check_takes_writes()
  @log.push(Record { epoch: @epoch, value, sent_count: sent_count_of(@log) })
  @log.size - 1
}

// Appends a sent value unless the log has it already, and returns its offset either way.
pub fn Replica.write_sent(edit self, serial: Serial, value: Str) -> Offset {
  proved require serial <= sent_count_of(@log)
  claim if fails { identical(self, old self) }
  claim succeeds == (old @role is :leader(leader) and leader.takes_writes(@config.minimum))

  @check_takes_writes()
  if serial < sent_count_of(@log) { return offset_of_sent(@log, serial) }
  @log.push(Record { epoch: @epoch, value, sent_count: serial + 1 })
  @log.size - 1
}

fn Replica.check_takes_writes(self) {
  claim never fails Refusal.down

  :leader(leader) = @role else fail Refusal.not_leader
  if not leader.takes_writes(@config.minimum) { fail Refusal.too_few_in_sync }
}

// The committed records from this offset on, or none if it isn't leading. A new leader's watermark
// may be behind what a consumer has already read.
pub fn Replica.read(self, from: Offset) -> [Record]? {
  if @role is not :leader(_) { return none }
  @log[min(from, @watermark)..@watermark]
}

// A follower fetches. A leader commits what it can, and then reviews the in-sync set.
pub fn Replica.tick(edit self, now: Time, edit events: List<Event>) -> Packet? {
  match edit @role {
    :idle => none
    :follower(leader, _) => {
      fetch = Fetch { follower: @id, epoch: @epoch, tip: tip_of(@log) }
      Packet { from: :replica(@id), to: :replica(leader), message: :fetch(fetch) }
    }
    :leader(leader) => {
      committable = leader.committable(@log.size, @config.minimum, now)
      if committable > @watermark {
        @watermark = committable
        events.push(:committed(@id, committable))
      }

      proposal = try leader.review(@watermark, @config.minimum, now, edit events)
      Packet { from: :replica(@id), to: :controller, message: :proposal(proposal) }
    }
  }
}

// A replica only begins to lead as it enters an epoch, so it never resumes one after a crash.
pub fn Replica.on_ping(edit self, ping: Ping, now: Time, edit events: List<Event>) -> Heartbeat {
  // The controller judges the leader by what heartbeats say.
  claim result.replica == @id and result.epoch == @epoch and result.ping_sent_at == ping.sent_at
  claim result.is_leading == (@role is :leader(_)) and result.was_idle == (old @role is :idle)
  claim if @epoch == old @epoch {
    result.is_leading == (old @role is :leader(_))
      and result.has_reply == (old @role is :follower(_, true))
  }

  (assignment, was_idle) = (ping.assignment, @role is :idle)
  if assignment.epoch > @epoch and assignment.leader == @id {
    @epoch = assignment.epoch
    @role = :leader(Leader(assignment, @config.replica_count, @log.size, now))
    events.push(:leading(@id, @epoch))
  } else if assignment.epoch > @epoch {
    @epoch = assignment.epoch
    @follow(assignment.leader, edit events)
  } else if assignment.epoch == @epoch {
    if edit @role is :leader(leader) { leader.learn(assignment) }
    if @role is :idle and assignment.leader != @id { @follow(assignment.leader, edit events) }
  }

  Heartbeat {
    replica: @id,
    epoch: @epoch,
    is_leading: @role is :leader(_),
    has_reply: @take_has_reply(),
    was_idle,
    ping_sent_at: ping.sent_at,
  }
}

fn Replica.take_has_reply(edit self) -> Bool {
  :follower(_, has_reply) = edit @role else return false
  replace(edit has_reply, false)
}

fn Replica.follow(edit self, leader: ReplicaId, edit events: List<Event>) {
  @role = :follower(leader, false)
  events.push(:following(@id, leader, @epoch))
}

// Only a leader answers, and only within its epoch. A fetch from a log that has diverged says
// nothing about which of the leader's records the follower holds.
pub fn Replica.on_fetch(edit self, fetch: Fetch, now: Time) -> FetchReply? {
  // It answers however far behind the follower is, so that a burst never looks like neglect.
  claim (result is not none) == (old @role is :leader(_) and fetch.epoch == @epoch)
  claim result is none or result?.epoch == @epoch

  if fetch.epoch != @epoch { return none }
  :leader(leader) = edit @role else return none
  outcome: FetchOutcome = if passes_through(@log, fetch.tip) {
    limit = reply_limit(leader, fetch, @watermark, @config.minimum, now)
    leader.note_fetch(fetch.follower, fetch.tip.size, @log.size, now)
    :records(@log[fetch.tip.size..].first_items(limit), @watermark)
  } else {
    :diverged(tip_as_of(@log, fetch.tip.epoch))
  }

  FetchReply { epoch: @epoch, tip: fetch.tip, outcome }
}

// A new leader may soon need a replica that its predecessor dropped, so that one gets all that it
// lacks from earlier epochs at once. A leader that's running short sends all that's committed too.
// If it always did, a slow replica would keep getting back in, and hold up commits each time. A
// repeated fetch only gets a batch, as a slow replica sends many.
fn reply_limit(leader: Leader, fetch: Fetch, watermark: Offset, minimum: Size, now: Time) -> Size {
  is_repeat = fetch.tip.size <= leader.progress[fetch.follower].held
  if is_repeat or leader.may_be_member(fetch.follower) { return batch_size }
  end = if leader.is_running_short(minimum, now) {
    max(watermark, leader.start)
  } else {
    leader.start
  }

  max(batch_size, end - fetch.tip.size)
}

// A reply only counts if it's from this epoch's leader, and is about the log as it is now.
pub fn Replica.on_fetch_reply(edit self, reply: FetchReply, edit events: List<Event>) {
  // Any reply shows that the leader is answering, even one that's of no use.
  claim if old @role is :follower(_, _) and reply.epoch == @epoch { @role is :follower(_, true) }

  if reply.epoch != @epoch { return }
  :follower(_, has_reply) = edit @role else return
  has_reply = true
  if reply.tip != tip_of(@log) { return }

  match reply.outcome {
    :records(records, watermark) => {
      @log.extend(records)
      @watermark = max(@watermark, min(watermark, @log.size))
    }
    :diverged(leader_tip) => {
      from = size_to_keep(@log, leader_tip)
      events.push(:trimmed(@id, Trim { from, removed: @log.split_off(from), leader_tip }))
    }
  }
}
