// The part of the producer that plays `send`. It offers each send to the recorded leader, as often
// as it takes, until that leader has committed it.
import ./cluster { Cluster }
import ./log { Epoch, Offset, Record, Serial }
import ./producer { Rejection, rejection_for }
import ./protocol { ReplicaId, Time }
import ./replica { Replica }

// The most values that a leader has in hand, so that a backlog doesn't swamp its followers.
pub const hand_limit = 3000

// Sends are numbered from 1.
pub type SendNumber = Size

pub data Stored { offset: Offset, record: Record }

// Some or all of a send's records, in order. Writes may lie between them.
pub data Receipt { number: SendNumber, records: List<Stored> }

pub type News =
  | waits(SendNumber, ReplicaId, Rejection)
  | already_held(ReplicaId, Receipt)
  | appended(ReplicaId, Receipt)
  | acknowledged(Receipt)

data Send {
  number: SendNumber,
  first: Serial,
  values: List<Text>,
  sent_at: Time,
  refusal: (ReplicaId, Rejection)? = none,  // The latest that was reported since it was last taken.
}

// The sends that a leader has taken, which are the oldest that are waiting. One hand is enough:
// they fit the limit, so the next leader to take any of them takes them all in that turn.
data Hand { epoch: Epoch, receipts: Deque<Receipt>, value_count: Size }

pub type Sender {
  limit: Size,
  waiting: Deque<Send> = Deque(),
  hand: Hand = Hand { epoch: 0, receipts: Deque(), value_count: 0 },
  send_count: Size = 0,
  value_count: Size = 0,
  longest_wait: Duration = 0s,  // Of the sends that have been acknowledged.
}

pub data Tally { acknowledged: Size, waiting: Size, longest_wait: Duration }

pub fn Sender.new(limit: Size) -> Sender { Sender { limit } }

// Nothing is offered until the next turn.
pub fn Sender.add(edit self, values: [Text], now: Time) {
  require not values.is_empty()

  @send_count += 1
  @waiting.push_back(Send { number: @send_count, first: @value_count, values, sent_at: now })
  @value_count += values.size
}

// Returns none before the first send. One that's still waiting has waited until now.
pub fn Sender.tally(self, now: Time) -> Tally? {
  if @send_count == 0 { return none }
  oldest_sent_at = @waiting.first()?.sent_at else now
  Tally {
    acknowledged: @send_count - @waiting.size,
    waiting: @waiting.size,
    longest_wait: max(@longest_wait, now - oldest_sent_at),
  }
}

// Acknowledges what it can, and then offers what it can. `is_down` is about the recorded leader.
pub fn Sender.take_turn(edit self, edit cluster: Cluster, is_down: Bool, now: Time) -> List<News> {
  id = cluster.controller.assignment.leader
  var news = List<News>()
  while @next_committed(cluster.replicas[id], is_down, now) is some(receipt) {
    news.push(:acknowledged(receipt))
  }

  while @offer_next(edit cluster, id, is_down, edit news) {}
  news
}

// An epoch has one leader, which never resumes it, so a hand that's lost doesn't come back.
fn Hand.is_with(self, replica: Replica, is_down: Bool) -> Bool {
  not is_down and replica.epoch == @epoch and replica.role is :leader(_)
}

// Finishes with the oldest send, if this leader has it in hand and has committed all of it.
fn Sender.next_committed(edit self, leader: Replica, is_down: Bool, now: Time) -> Receipt? {
  if not @hand.is_with(leader, is_down) { return none }
  records = (try @hand.receipts.first()).records
  if records[records.size - 1].offset >= leader.watermark { return none }

  receipt = try @hand.receipts.pop_front()
  @hand.value_count -= receipt.records.size
  @longest_wait = max(@longest_wait, now - @waiting[0].sent_at)
  @waiting.pop_front()
  receipt
}

// Offers the oldest send that this leader doesn't have in hand, and returns whether it was taken.
fn Sender.offer_next(
  edit self,
  edit cluster: Cluster,
  id: ReplicaId,
  is_down: Bool,
  edit news: List<News>,
) -> Bool {
  at = if @hand.is_with(cluster.replicas[id], is_down) { @hand.receipts.size } else { 0 }
  edit send = @waiting.get(at) else return false
  if at > 0 and @hand.value_count + send.values.size > @limit { return false }
  if is_down {
    send.note_refusal(id, :down, edit news)
    return false
  }

  log_size = cluster.replicas[id].log.size
  receipt = send.write_to(edit cluster, id) catch refusal {
    send.note_refusal(id, rejection_for(refusal), edit news)
    return false
  }

  send.refusal = none
  report_taken(receipt, id, log_size, edit news)
  if at == 0 {
    @hand = Hand { epoch: cluster.replicas[id].epoch, receipts: Deque(), value_count: 0 }
  }

  @hand.value_count += receipt.records.size
  @hand.receipts.push_back(receipt)
  true
}

// No time passes between the values, so a replica that refuses one refuses the first.
fn Send.write_to(self, edit cluster: Cluster, id: ReplicaId) -> Receipt {
  var records = List<Stored>()
  for at, value in @values {
    offset = cluster.write_sent(id, @first + at, value)
    records.push(Stored { offset, record: cluster.replicas[id].log[offset] })
  }

  Receipt { number: @number, records }
}

fn Send.note_refusal(edit self, id: ReplicaId, rejection: Rejection, edit news: List<News>) {
  if @refusal == (id, rejection) { return }
  @refusal = (id, rejection)
  news.push(:waits(@number, id, rejection))
}

// `log_size` is the size of the leader's log before the offer.
fn report_taken(receipt: Receipt, id: ReplicaId, log_size: Offset, edit news: List<News>) {
  Receipt { number, records } = receipt
  held = records.partition_point(stored => stored.offset < log_size)
  if held > 0 {
    news.push(:already_held(id, Receipt { number, records: records[..held] }))
  }

  if held < records.size {
    news.push(:appended(id, Receipt { number, records: records[held..] }))
  }
}
