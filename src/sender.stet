// The part of the producer that plays `send`. It offers each send to the recorded leader, as often
// as it takes, until that leader has committed it.
import ./cluster {
  Cluster, leaders_keep_their_logs, members_hold_what_was_committed, sent_counts_never_fall,
  watermarks_are_true,
}
import ./log { Epoch, Offset, Record, Serial }
import ./protocol { ReplicaId, Time }
import ./replica { Refusal, Replica }
import ./safety/history { Placed, holds }
import ./safety/sequence { count_below }

// The most values that a leader has in hand, so that a backlog doesn't swamp its followers.
pub const hand_limit = 3000

// Sends are numbered from 1.
pub type SendNumber = Size

pub data Stored { offset: Offset, record: Record }

// Some or all of a send's records, in order. Writes may lie between them.
pub data Receipt { number: SendNumber, records: List<Stored> }

pub type News =
  | waits(SendNumber, ReplicaId, Refusal)
  | already_held(ReplicaId, Receipt)
  | appended(ReplicaId, Receipt)
  | acknowledged(Receipt)

data Send {
  number: SendNumber,
  first: Serial,
  values: List<Text>,
  sent_at: Time,
  refusal: (ReplicaId, Refusal)? = none,  // The latest that was reported since it was last taken.
}

// What a send was, as the claims remember it after it has been acknowledged.
pub spec data Sent { first: Int, values: List<Text> }

// The sends that a leader has taken, which are the oldest that are waiting. One hand is enough:
// they fit the limit, so the next leader to take any of them takes them all in that turn.
data Hand { epoch: Epoch, receipts: Deque<Receipt>, value_count: Size }

pub type Sender {
  limit: Size,
  waiting: Deque<Send> = Deque(),
  hand: Hand = Hand { epoch: 0, receipts: Deque(), value_count: 0 },
  send_count: Size = 0,
  value_count: Size = 0,
  longest_wait: Duration = 0s,  // Of the sends that have been acknowledged.
  ever_sent: ProofOnly<List<Sent>> = proof_only([]),
}
  claim @ever_sent.size == @send_count, @hand.receipts.size <= @waiting.size <= @send_count
  claim every at, send in @waiting {
    send.number == @send_count - @waiting.size + at + 1
      and send.as_sent() == @ever_sent[send.number - 1]
      and send.values.size > 0
      and send.first + send.values.size == @serial_at(at + 1)
  }
  claim every at, receipt in @hand.receipts { receipt.is_for(@waiting[at]) }
  claim every method except [add] { identical(@ever_sent, old @ever_sent) }

// Where the values of this waiting send begin, or those of the next to be added.
spec fn Sender.serial_at(self, at: Int) -> Int {
  if 0 <= at < @waiting.size { @waiting[at].first } else { @value_count }
}

pub spec fn Stored.placed(self) -> Placed { Placed { offset: @offset, record: @record } }

// Every send so far, in order.
pub spec fn Sender.sends(self) -> [Sent] { @ever_sent }

// Whether the receipt has that send's own record for each of its values, in order.
pub spec fn Receipt.is_in_full(self, sent: Sent) -> Bool {
  @records.size == sent.values.size and every at, stored in @records {
    stored.record.value == sent.values[at] and stored.record.sent_count == sent.first + at + 1
  }
}

spec fn Send.as_sent(self) -> Sent { Sent { first: @first, values: @values } }

spec fn Receipt.is_for(self, send: Send) -> Bool {
  @number == send.number and @is_in_full(send.as_sent())
}

pub spec fn Receipt.is_committed(self, cluster: Cluster) -> Bool {
  every stored in @records { cluster.has_committed(stored.placed()) }
}

spec fn Receipt.was_logged(self, cluster: Cluster, epoch: Epoch) -> Bool {
  every stored in @records { cluster.has_logged(epoch, stored.placed()) }
}

spec fn Send.is_known_to(self, cluster: Cluster) -> Bool {
  @first + @values.size <= cluster.sent().size
    and every at, value in @values { cluster.sent()[@first + at] == value }
}

spec fn has_committed_sent(cluster: Cluster, count: Int) -> Bool {
  count == 0 or any placed: Placed {
    cluster.has_committed(placed) and placed.record.sent_count == count
  }
}

// The cluster knows of each send, has logged those in hand, and has committed those acknowledged.
pub spec fn Sender.sends_to(self, cluster: Cluster) -> Bool {
  cluster.sent().size == @value_count
    and (every send in @waiting { send.is_known_to(cluster) })
    and (every receipt in @hand.receipts { receipt.was_logged(cluster, @hand.epoch) })
    and has_committed_sent(cluster, @serial_at(0))
}

// A send is only acknowledged in full, and only once all of it is committed.
pub spec fn Sender.stands_by(self, cluster: Cluster, news: News) -> Bool {
  if news is :acknowledged(receipt) {
    1 <= receipt.number <= @sends().size
      and receipt.is_in_full(@sends()[receipt.number - 1])
      and receipt.is_committed(cluster)
  } else {
    true
  }
}

pub data Tally { acknowledged: Size, waiting: Size, longest_wait: Duration }

pub fn Sender.new(limit: Size) -> Sender { Sender { limit } }

// Nothing is offered until the next turn.
pub fn Sender.add(edit self, edit cluster: Cluster, values: [Text], now: Time) {
  require not values.is_empty()
  proved require @sends_to(cluster)
  claim @sends_to(cluster), cluster.continues(old cluster)
  claim cluster.sent() == (old cluster).sent() + values
  claim @sends() == (old self).sends() + [Sent { first: (old cluster).sent().size, values }]

  cluster.note_send(values)
  @ever_sent = proof_only(@ever_sent + [Sent { first: @value_count, values }])
  @send_count += 1
  @waiting.push_back(Send { number: @send_count, first: @value_count, values, sent_at: now })
  @value_count += values.size
}

// Returns none before the first send. One that's still waiting has waited until now.
pub fn Sender.tally(self, now: Time) -> Tally? {
  if @send_count == 0 { return none }
  oldest_sent_at = @waiting.first()?.sent_at else now
  Tally {
    acknowledged: @send_count - @waiting.size,
    waiting: @waiting.size,
    longest_wait: max(@longest_wait, now - oldest_sent_at),
  }
}

// Acknowledges what it can, and then offers what it can. `is_down` is about the recorded leader.
pub fn Sender.take_turn(edit self, edit cluster: Cluster, is_down: Bool, now: Time) -> List<News> {
  proved require @sends_to(cluster)
  claim @sends_to(cluster), cluster.continues(old cluster)
  claim @sends() == (old self).sends(), cluster.sent() == (old cluster).sent()
  claim every item in result { @stands_by(cluster, item) }

  id = cluster.controller.assignment.leader
  var news = List<News>()
  while @next_committed(cluster, id, is_down, now) is some(receipt) {
    news.push(:acknowledged(receipt))
  }

  while @offer_next(edit cluster, is_down, edit news) {
    invariant @sends_to(cluster) and cluster.continues(old cluster)
    invariant @sends() == (old self).sends() and cluster.sent() == (old cluster).sent()
    invariant every item in news { @stands_by(cluster, item) }
  }

  news
}

// An epoch has one leader, which never resumes it, so a hand that's lost doesn't come back.
fn Hand.is_with(self, replica: Replica, is_down: Bool) -> Bool {
  not is_down and replica.epoch == @epoch and replica.role is :leader(_)
}

// Finishes with the oldest send, if this leader has it in hand and has committed all of it.
fn Sender.next_committed(
  edit self,
  cluster: Cluster,
  id: ReplicaId,
  is_down: Bool,
  now: Time,
) -> Receipt? {
  proved require @sends_to(cluster)
  claim @sends_to(cluster)
  claim if result is some(receipt) { @stands_by(cluster, :acknowledged(receipt)) }

  leader = cluster.replicas[id]
  if not @hand.is_with(leader, is_down) { return none }
  records = (try @hand.receipts.first()).records
  if records[records.size - 1].offset >= leader.watermark { return none }

  // The send's last record has its highest count, so the rest lie below it.
  proof sent_counts_never_fall(cluster, id)
  prove every stored in records { holds(leader.log, stored.placed()) }
  prove every stored in records { cluster.has_committed(stored.placed()) } by {
    watermarks_are_true(cluster, id, stored.placed())
  }

  receipt = try @hand.receipts.pop_front()
  @hand.value_count -= receipt.records.size
  @longest_wait = max(@longest_wait, now - @waiting[0].sent_at)
  @waiting.pop_front()
  receipt
}

// Offers the oldest send that this leader doesn't have in hand, and returns whether it was taken.
fn Sender.offer_next(
  edit self,
  edit cluster: Cluster,
  is_down: Bool,
  edit news: List<News>,
) -> Bool {
  proved require @sends_to(cluster)
  claim @sends_to(cluster), cluster.continues(old cluster)
  claim cluster.sent() == (old cluster).sent()
  claim every item in news { item is not :acknowledged(_) or (old news).has(item) }

  id = cluster.controller.assignment.leader
  at = if @hand.is_with(cluster.replicas[id], is_down) { @hand.receipts.size } else { 0 }
  proof leader_has_earlier_sends(self, cluster, at)
  edit send = @waiting.get(at) else return false
  if at > 0 and @hand.value_count + send.values.size > @limit { return false }
  if is_down {
    send.note_refusal(id, :down, edit news)
    return false
  }

  log_size = cluster.replicas[id].log.size
  receipt = send.write_to(edit cluster, id) catch refusal {
    send.note_refusal(id, refusal, edit news)
    return false
  }

  send.refusal = none
  report_taken(receipt, id, log_size, edit news)
  if at == 0 {
    @hand = Hand { epoch: cluster.replicas[id].epoch, receipts: Deque(), value_count: 0 }
  }

  @hand.value_count += receipt.records.size
  @hand.receipts.push_back(receipt)
  true
}

// No offer leaves a gap. Each earlier send is in this leader's hand, or else was committed.
proof fn leader_has_earlier_sends(sender: Sender, cluster: Cluster, at: Int) {
  spec id = cluster.controller.assignment.leader

  require sender.sends_to(cluster)
  require at == 0
    or (at == sender.hand.receipts.size
      and id < cluster.replicas.size
      and sender.hand.is_with(cluster.replicas[id], false))

  claim id < cluster.replicas.size
    and sender.serial_at(at) <= count_below(cluster.replicas[id].log, cluster.replicas[id].log.size)

  sent_counts_never_fall(cluster, id)
  if at == 0 {
    prove every placed: Placed {
      if cluster.has_committed(placed) { holds(cluster.replicas[id].log, placed) }
    } by {
      members_hold_what_was_committed(cluster, placed, id)
    }
  } else {
    leaders_keep_their_logs(cluster, id)
    records = sender.hand.receipts[at - 1].records
    prove holds(cluster.replicas[id].log, records[records.size - 1].placed())
  }
}

// No time passes between the values, so a replica that refuses one refuses the first.
fn Send.write_to(self, edit cluster: Cluster, id: ReplicaId) -> Receipt {
  require id < cluster.replicas.size
  proved require @is_known_to(cluster), @values.size > 0
  proved require @first <= count_below(cluster.replicas[id].log, cluster.replicas[id].log.size)
  claim cluster.continues(old cluster), cluster.sent() == (old cluster).sent()
  claim if fails { identical(cluster, old cluster) }
  claim id < cluster.replicas.size
    and cluster.replicas[id].epoch == (old cluster).replicas[id].epoch
  claim if succeeds {
    result.is_for(self) and result.was_logged(cluster, cluster.replicas[id].epoch)
  }

  var records = List<Stored>()
  for at, value in @values {
    invariant cluster.continues(old cluster) and cluster.sent() == (old cluster).sent()
    invariant if at == 0 {
      identical(cluster, old cluster)
    } else {
      cluster.replicas[id].role is :leader(leader) and leader.takes_writes(cluster.config.minimum)
    }

    invariant records.size == at and every i, stored in records {
      stored.record.value == @values[i]
        and stored.record.sent_count == @first + i + 1
        and cluster.has_logged(cluster.replicas[id].epoch, stored.placed())
    }

    offset = cluster.write_sent(id, @first + at, value)
    proof sent_counts_never_fall(cluster, id)
    proof leaders_keep_their_logs(cluster, id)
    records.push(Stored { offset, record: cluster.replicas[id].log[offset] })
  }

  Receipt { number: @number, records }
}

fn Send.note_refusal(edit self, id: ReplicaId, refusal: Refusal, edit news: List<News>) {
  if @refusal == (id, refusal) { return }
  @refusal = (id, refusal)
  news.push(:waits(@number, id, refusal))
}

// `log_size` is the size of the leader's log before the offer.
fn report_taken(receipt: Receipt, id: ReplicaId, log_size: Offset, edit news: List<News>) {
  Receipt { number, records } = receipt
  held = records.partition_point(stored => stored.offset < log_size)
  if held > 0 {
    news.push(:already_held(id, Receipt { number, records: records[..held] }))
  }

  if held < records.size {
    news.push(:appended(id, Receipt { number, records: records[held..] }))
  }
}
