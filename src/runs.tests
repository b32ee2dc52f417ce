// Helpers for the tests of whole runs: the steps to play, what the producer heard, and the limits
// of rules 6 and 11 in NOTES.md.
import ./configs { two_of_three }
import ./log { Epoch, Offset }
import ./network { Span }
import ./producer { Batch }
import ./protocol { Assignment, Node, Time }
import ./replica { Config }
import ./script { Step }
import ./simulation { Simulation }

pub const r1 = Node.replica(0)
pub const r2 = Node.replica(1)
pub const r3 = Node.replica(2)
pub const r4 = Node.replica(3)

pub const write_interval = 50ms

pub fn replicas_except(node: Node, config: Config) -> List<Node> {
  List.filled_by(config.replica_count, id => Node.replica(id)).filter(other => other != node)
}

pub fn write(value: Str) -> Step { :write([value], none) }

pub fn write_many(count: Size) -> Step { :write(List.filled(count, "x"), none) }

pub fn send(value: Str) -> Step { :send([value]) }

pub fn isolate(node: Node) -> Step { :fault(:isolate(node)) }

pub fn slow(node: Node, delay: Duration) -> Step { :fault(:slow(node, Span(delay))) }

pub fn cut(a: Node, b: Node) -> Step { :fault(:cut(a, b)) }

pub fn cuts(node: Node, others: [Node]) -> List<Step> { others.map(other => cut(node, other)) }

pub fn repeated(count: Int, steps: [Step]) -> List<Step> {
  var all = List<Step>()
  for _ in 0..count { all.extend(steps) }
  all
}

// This many writes, one every 50 ms, each of `load` values.
pub fn steady_writes(count: Int, load: Size = 100) -> List<Step> {
  repeated(count, [write_many(load), :wait(write_interval)])
}

pub fn as_sends(steps: [Step]) -> List<Step> {
  steps.map(step => if step is :write(values, _) { :send(values) } else { step })
}

// A write has failed if it was refused or is unconfirmed.
pub type Fate = waiting | failed | acknowledged(wait: Duration)

// A write or a send, and when it was made.
pub data Request { at: Time, fate: Fate = :waiting }

pub fn Request.is_acknowledged(self) -> Bool { @fate is :acknowledged(_) }

pub fn Request.is_acknowledged_within(self, limit: Duration) -> Bool {
  @fate is :acknowledged(wait) and wait <= limit
}

fn Request.acknowledge(edit self, now: Time) { @fate = :acknowledged(now - @at) }

pub data Outcome {
  recorded: Assignment,  // At the end.
  writes: List<Request> = [],
  sends: List<Request> = [],
  handovers: List<Time> = [],  // When each was asked for, even if it was refused.
  election_count: Size = 0,    // Not counting the first, which comes before any step.
}

pub fn outcome_of(steps: [Step], config: Config = two_of_three) -> Outcome {
  var simulation = Simulation(config, 1)
  _ = simulation.take_entries()
  for step in steps { simulation.play(step) }

  var outcome = Outcome { recorded: simulation.cluster.controller.assignment }
  var write_at = Map<(Epoch, Offset), Int>()
  for entry in simulation.take_entries() {
    latest = outcome.writes.size - 1
    match entry.happening {
      :step(:write(_, _)) => outcome.writes.push(Request { at: entry.at })
      :step(:send(_)) => outcome.sends.push(Request { at: entry.at })
      :step(:handover(_)) => outcome.handovers.push(entry.at)
      :write_refused(_, _, _) => outcome.writes[latest].fate = :failed
      :appended(batch) => write_at[place_of(batch)] = latest
      :unconfirmed(batch, _) => outcome.writes[write_at[place_of(batch)]].fate = :failed
      :acknowledged(batch) => outcome.writes[write_at[place_of(batch)]].acknowledge(entry.at)
      :send(:acknowledged(receipt)) => outcome.sends[receipt.number - 1].acknowledge(entry.at)
      :event(:elected(_)) => outcome.election_count += 1
      else => {}
    }
  }

  expect outcome.writes.size == steps.count(step => step is :write(_, _))
  expect outcome.sends.size == steps.count(step => step is :send(_))
  outcome
}

// No two writes are appended at one offset in one epoch.
fn place_of(batch: Batch) -> (Epoch, Offset) { (batch.records[0].epoch, batch.from) }

// The writes that failed were made within one stretch of 3 s, and one more for each handover. Every
// other write was acknowledged within 3 s.
pub fn Outcome.expect_writes_go_on(self) {
  var stretch_count = 0, stretch_end = 0s
  for request in @writes {
    if request.fate is not :failed {
      expect request.is_acknowledged_within(3s)
    } else if request.at > stretch_end {
      (stretch_count, stretch_end) = (stretch_count + 1, request.at + 3s)
    }
  }

  expect stretch_count <= 1 + @handovers.size
}

// Each send was acknowledged within 5 s of when it was made, or of the last handover.
pub fn Outcome.expect_sends_go_on(self) {
  last_handover = @handovers.last() else 0s
  for request in @sends {
    expect request.is_acknowledged_within(max(last_handover - request.at, 0s) + 5s)
  }
}

// One bad replica may need replacing once at first, and once after each handover.
pub fn Outcome.expect_leadership_settles(self) { expect @election_count <= 1 + 2 * @handovers.size }
