// Puts what happened, and the state of the cluster, into words.
import ./controller { Obstacle }
import ./log { Offset, Record }
import ./producer { Batch }
import ./protocol { Event, ReplicaId, Time, Trim }
import ./replica { Refusal, Replica }
import ./script { Step, node_name, replica_name }
import ./sender { News, Receipt }
import ./simulation { Entry, Happening, Simulation }

const line_width = 100

// Whether this is a fault, a handover, an election, a change to the set or a truncation.
pub fn is_major(happening: Happening) -> Bool {
  happening is :step(_)
    | :handover_refused(_, _)
    | :event(:elected(_) | :no_candidate(_) | :set_changed(_, _) | :trimmed(_, _))
}

// Returns none for a step that needs no line, or whose outcome gets one.
pub fn entry_line(entry: Entry) -> Text? {
  (who, what) = try describe(entry.happening)
  "{seconds(entry.at).pad_start(9)}  {who.pad_end(10)}  {what}"
}

fn describe(happening: Happening) -> (Text, Text)? {
  match happening {
    :step(:wait(_) | :write(_, _) | :send(_) | :read(_) | :show) => none
    :step(step) => ("script", ">>> {step.line()}")
    :event(event) => describe_event(event)
    :appended(batch) => (replica_name(batch.replica), "appends {placed(batch)}")
    :acknowledged(batch) => ("producer", "{placed(batch)} acknowledged")
    :unconfirmed(batch, :stopped_leading) =>
      ("producer", "{placed(batch)} unconfirmed: {replica_name(batch.replica)} stopped leading")
    :unconfirmed(batch, :replaced) =>
      ("producer", "{placed(batch)} unconfirmed: {replica_name(batch.replica)} was replaced")
    :write_refused(id, values, refusal) =>
      ("producer", "[{values.join(" ")}] refused: {reason(id, refusal)}")
    :send(news) => describe_news(news)
    :read(batch) => ("consumer", "reads {placed(batch)} from {replica_name(batch.replica)}")
    :read_refused(id, refusal) => ("consumer", "can't read: {reason(id, refusal)}")
    :handover_refused(id, obstacle) =>
      ("operator", "can't hand over to {replica_name(id)}: {describe_obstacle(id, obstacle)}")
  }
}

fn describe_news(news: News) -> (Text, Text) {
  match news {
    :waits(number, id, refusal) => ("producer", "send {number} waits: {reason(id, refusal)}")
    :already_held(id, receipt) =>
      (replica_name(id), "already holds {pieces(receipt)} for send {receipt.number}")
    :appended(id, receipt) =>
      (replica_name(id), "appends {pieces(receipt)} for send {receipt.number}")
    :acknowledged(receipt) => ("producer", "send {receipt.number} acknowledged: {pieces(receipt)}")
  }
}

fn describe_event(event: Event) -> (Text, Text) {
  match event {
    :elected(assignment) => (
      "controller",
      "elects {replica_name(assignment.leader)} for epoch {assignment.epoch}, "
        + "from {members(assignment.in_sync)}",
    )
    :no_candidate(assignment) =>
      ("controller", "can't elect: no member of {members(assignment.in_sync)} answers")
    :set_changed(before, after) =>
      ("controller", "changes the in-sync set from {members(before)} to {members(after)}")
    :leading(id, epoch) => (replica_name(id), "leads in epoch {epoch}")
    :following(id, leader, epoch) =>
      (replica_name(id), "follows {replica_name(leader)} in epoch {epoch}")
    :proposed(id, in_sync) => (replica_name(id), "asks for the in-sync set {members(in_sync)}")
    :committed(id, watermark) => (replica_name(id), "commits through offset {watermark - 1}")
    :trimmed(id, trim) => (replica_name(id), describe_trim(trim))
  }
}

fn describe_trim(trim: Trim) -> Text {
  tip = trim.leader_tip
  last = trim.removed.last() else panic("a trim removes at least one record")
  why = if tip.epoch == last.epoch {
    "the leader's epoch {tip.epoch} ends at offset {tip.size - 1}"
  } else {
    "the leader has nothing from epoch {last.epoch}"
  }

  "truncates {records_at(trim.from, trim.removed)}: {why}"
}

fn reason(id: ReplicaId, refusal: Refusal) -> Text {
  match refusal {
    :down => "{replica_name(id)} is down"
    :not_leader => "{replica_name(id)} isn't leading"
    :too_few_in_sync => "{replica_name(id)} has too few replicas in sync"
  }
}

fn describe_obstacle(id: ReplicaId, obstacle: Obstacle) -> Text {
  match obstacle {
    :controller_down => "the controller is down"
    :already_leader => "{replica_name(id)} is already the leader"
    :not_answering => "{replica_name(id)} isn't answering"
    :not_in_sync => "{replica_name(id)} isn't in the in-sync set"
  }
}

fn placed(batch: Batch) -> Text { records_at(batch.from, batch.records) }

// Each unbroken run of the receipt's records.
fn pieces(receipt: Receipt) -> Text {
  var runs = List<Text>(), run = List<Record>()
  for at, stored in receipt.records {
    run.push(stored.record)
    if receipt.records.get(at + 1)?.offset != stored.offset + 1 {
      runs.push(records_at(Offset(stored.offset + 1 - run.size), run))
      run.clear()
    }
  }

  runs.join(", ")
}

fn records_at(from: Offset, records: [Record]) -> Text {
  values = records.map(record => record.value).join(" ")
  match records.size {
    0 => "nothing at offset {from}"
    1 => "[{values}] at offset {from}"
    else => "[{values}] at offsets {from}-{from + records.size - 1}"
  }
}

fn members(in_sync: Set<ReplicaId>) -> Text {
  "\{{in_sync.keys().sorted().map(id => replica_name(id)).join(" ")}}"
}

fn seconds(time: Time) -> Text { "{time.ms() / 1000}.{(time.ms() % 1000).zero_pad(3)}s" }

// The controller's record, every replica's log and a tally of any sends. A log that's like an
// earlier one isn't repeated.
pub fn state_lines(simulation: Simulation) -> List<Text> {
  cluster = simulation.cluster
  recorded = cluster.controller.assignment
  outage = if simulation.down.has(:controller) { " (the controller is down)" } else { "" }
  var lines: List<Text> = [
    "At {seconds(simulation.now)}: epoch {recorded.epoch}, leader {replica_name(recorded.leader)}, "
      + "in sync {members(recorded.in_sync)}, minimum {cluster.config.minimum}{outage}",
  ]
  for id, replica in cluster.replicas {
    role = if simulation.down.has(:replica(id)) { "down" } else { role_name(replica) }
    lines.push(
      "  {replica_name(id)}: {role} in epoch {replica.epoch}, {replica.log.size.with_noun("record")}"
        + ", {replica.watermark.with_commas()} committed"
    )
    if replica.log.is_empty() { continue }
    if cluster.replicas[..id].find_where(other => other.log == replica.log) is some(twin) {
      lines.push("      the same log as {replica_name(twin)}")
    } else {
      lines.append(log_lines(replica.log))
    }
  }

  if simulation.sender.tally(simulation.now) is some(tally) {
    lines.push(
      "  sends: {tally.acknowledged.with_commas()} acknowledged, "
        + "{tally.waiting.with_commas()} waiting, longest wait {seconds(tally.longest_wait)}"
    )
  }

  lines
}

fn role_name(replica: Replica) -> Text {
  match replica.role {
    :idle => "idle"
    :follower(leader, _) => "following {replica_name(leader)}"
    :leader(_) => "leading"
  }
}

// Starts a line at each new epoch, and wherever one would grow too long.
fn log_lines(log: [Record]) -> List<Text> {
  var lines = List<Text>()
  for offset, record in log {
    is_same_epoch = offset > 0 and log[offset - 1].epoch == record.epoch
    if is_same_epoch and lines[lines.size - 1].size + record.value.size < line_width {
      lines[lines.size - 1].add(" {record.value}")
    } else {
      lines.push("      offset {offset}, epoch {record.epoch}: {record.value}")
    }
  }

  lines
}
