// Rule 6 in NOTES.md: one bad replica can't stall the stream. These tests only look at what the
// producer hears and at the elections.
import ./network { Span }
import ./protocol { Node, ReplicaId, Time }
import ./replica { Config }
import ./script { Step }
import ./simulation { Simulation }

const write_interval = 50ms

// A step, and how long after the first write it's played.
data Timed { after: Duration, step: Step }

data Outcome {
  waits: Map<Time, Duration?> = Map(),  // By when a write was made. It's none if the write failed.
  write_count: Size = 0,
  election_count: Size = 0,
}

// Writes `load` values every 50 ms while it plays the faults, and then waits 5 s for the answers.
// Each value is the time of its write.
fn outcome_of(config: Config, faults: [Timed], load: Size, duration: Duration) -> Outcome {
  var simulation = Simulation(config, 1), outcome = Outcome {}, plan: List<Timed> = faults
  start = simulation.now
  _ = simulation.take_entries()
  for n in 0..duration.ms() / write_interval.ms() {
    after = write_interval * n
    plan.push(Timed { after, step: :write(List.filled(load, "{(start + after).ms()}"), none) })
    outcome.write_count += 1
  }

  plan.sort_by(timed => timed.after)
  for timed in plan {
    simulation.play(:wait(Span(start + timed.after - simulation.now)))
    simulation.play(timed.step)
  }

  simulation.play(:wait(5s))
  for entry in simulation.take_entries() {
    match entry.happening {
      :acknowledged(batch) => {
        at = written_at(batch.records[0].value)
        outcome.waits[at] = entry.at - at
      }
      :unconfirmed(batch) => outcome.waits[written_at(batch.records[0].value)] = none
      :write_refused(_, _, _) => outcome.waits[entry.at] = none
      :event(:elected(_)) => outcome.election_count += 1
      else => {}
    }
  }

  outcome
}

fn written_at(value: Str) -> Time { (value.to_int() else panic("a value is a time")) * 1ms }

fn Outcome.expect_no_stall(self) {
  expect @waits.size == @write_count
  failures = @waits.filter_map((at, wait) => if wait is none { at } else { none })
  if (failures.min(), failures.max()) is (some(first), some(last)) { expect last - first <= 3s }
  for _, wait in @waits {
    if wait is some(time) { expect time <= 3s }
  }

  // With one bad replica, there's never a need for a second election.
  expect @election_count <= 1
}

type Trouble = dead | isolated

fn Trouble.steps(self, bad: ReplicaId) -> List<Step> {
  node = Node.replica(bad)
  match self {
    :dead => [:crash(node)]
    :isolated => [:fault(:isolate(node))]
  }
}

type ReplicaCount = Size where 2 <= it <= 7
type Unused = Size where it < 100  // How far each write is short of 100 values.
type OnsetMs = Int where 0 <= it <= 1000

test "no one bad replica stalls the stream" (
  replica_count: ReplicaCount,
  spare: u8,
  is_leader_bad: Bool,
  trouble: Trouble,
  onset: OnsetMs,
  unused: Unused,
) {
  set_time_limit(120s)
  minimum = Size(replica_count - 1 - spare % (replica_count - 1))
  bad: ReplicaId = if is_leader_bad { 0 } else { 1 }
  faults = trouble.steps(bad).map(step => Timed { after: onset * 1ms, step })
  outcome_of(Config { replica_count, minimum }, faults, Size(100 - unused), 10s).expect_no_stall()
}
