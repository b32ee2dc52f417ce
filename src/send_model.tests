// A slow, plain model of the sender's turn, which cluster.tests holds the real one to. It keeps
// track of each send by itself, and finds a value by searching the log, so values have to differ.
import ./cluster { Cluster }
import ./protocol { ReplicaId }
import ./replica { Replica }
import ./sender { News, Receipt }

data ModelSend {
  values: List<Text>,
  taken_by: (ReplicaId, Size)? = none,  // A replica and its epoch.
  last_reason: Text = "",
  is_acknowledged: Bool = false,
}

pub type Model { limit: Size, sends: List<ModelSend> = [] }

pub fn Model.new(limit: Size) -> Model { Model { limit } }

pub fn Model.add(edit self, values: [Text]) { @sends.push(ModelSend { values }) }

pub fn Model.crash(edit self, id: ReplicaId) {
  for edit send in @sends {
    if send.taken_by?.0 == id { send.taken_by = none }
  }
}

fn ModelSend.is_in_hand(self, leader: Replica) -> Bool {
  not @is_acknowledged and leader.role is :leader(_) and @taken_by == (leader.id, leader.epoch)
}

// What the next turn has to report, in the words of `line_for`.
pub fn Model.take_turn(edit self, cluster: Cluster, is_down: Bool) -> List<Text> {
  leader = cluster.replicas[cluster.controller.assignment.leader]
  var lines = List<Text>(), log = leader.log.map(record => record.value)
  for at, edit send in @sends {
    if send.is_in_hand(leader) and send.values.all(it => log[..leader.watermark].has(it)) {
      send.is_acknowledged = true
      lines.push("{at + 1} acknowledged {found(send.values, log)}")
    }
  }

  for at in 0..@sends.size {
    if @sends[at].is_acknowledged or @sends[at].is_in_hand(leader) { continue }
    load = @sends.sum(it => if it.is_in_hand(leader) { it.values.size } else { 0 })
    edit send = @sends[at]
    if load > 0 and load + send.values.size > @limit { break }
    if refusal_by(leader, is_down) is some(refusal) {
      reason = "{leader.id} {refusal}"
      if reason != send.last_reason { lines.push("{at + 1} waits {reason}") }
      send.last_reason = reason
      break
    }

    (held, rest) =
      (send.values.filter(it => log.has(it)), send.values.filter(it => not log.has(it)))
    log += rest
    if held.size > 0 {
      lines.push("{at + 1} held by {leader.id} {found(held, log)}")
    }

    if rest.size > 0 {
      lines.push("{at + 1} appended by {leader.id} {found(rest, log)}")
    }

    send.taken_by = (leader.id, leader.epoch)
    send.last_reason = ""
  }

  lines
}

// Tries a write on a copy of the replica.
fn refusal_by(leader: Replica, is_down: Bool) -> Text? {
  if is_down { return "down" }
  var trial = copy leader
  _ = trial.write("") catch refusal { return refusal.name }
  none
}

fn found(values: [Text], log: [Text]) -> Text {
  values.map(value => "{value}@{log.find(value) else panic("it isn't in the log")}").join(" ")
}

pub fn line_for(news: News) -> Text {
  match news {
    :waits(number, id, refusal) => "{number} waits {id} {refusal.name}"
    :already_held(id, receipt) => "{receipt.number} held by {id} {listed(receipt)}"
    :appended(id, receipt) => "{receipt.number} appended by {id} {listed(receipt)}"
    :acknowledged(receipt) => "{receipt.number} acknowledged {listed(receipt)}"
  }
}

fn listed(receipt: Receipt) -> Text {
  receipt.records.map(stored => "{stored.record.value}@{stored.offset}").join(" ")
}
