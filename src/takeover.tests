// A leader that dies, or stays cut from its followers, is replaced if the other replicas are
// healthy and make up the minimum, whatever came before.
import random
import ./log { Epoch, Offset }
import ./network { Span }
import ./protocol { Assignment, Node, Time }
import ./replica { Config }
import ./script { Step }
import ./sender { Tally }
import ./simulation { Simulation }

const two_of_three = Config { replica_count: 3, minimum: 2 }
const r1 = Node.replica(0)
const cuts: List<Step> = [:fault(:cut(r1, :replica(1))), :fault(:cut(r1, :replica(2)))]

fn write_of(size: Size) -> Step { :write(List.filled(size, "x"), none) }

fn repeated(count: Int, steps: [Step]) -> List<Step> {
  var all = List<Step>()
  for _ in 0..count { all.extend(steps) }
  all
}

fn writes(count: Int, size: Size = 100) -> List<Step> {
  repeated(count, [write_of(size), :wait(50ms)])
}

fn backlog(count: Int) -> List<Step> { repeated(count, [:send(["s"])]) }

// In each round, r1 is a little slow, and its links fail for some writes and come back for others.
fn flapping(rounds: Int, down: Int, up: Int) -> List<Step> {
  slow = Step.fault(:slow(r1, 9ms))
  repeated(rounds, [slow] + cuts + writes(down) + [:heal, slow] + writes(up))
}

// `wait` is none unless it was acknowledged.
data Write { at: Time, wait: Duration? = none }

data Outcome { recorded: Assignment, writes: List<Write>, sends: Tally }

fn outcome_of(steps: [Step], config: Config = two_of_three) -> Outcome {
  var simulation = Simulation(config, 1)
  for step in steps { simulation.play(step) }

  var made = List<Write>(), index_of = Map<(Epoch, Offset), Int>()
  for entry in simulation.take_entries() {
    match entry.happening {
      :step(:write(_, _)) => made.push(Write { at: entry.at })
      :appended(batch) => index_of[(batch.records[0].epoch, batch.from)] = made.size - 1
      :acknowledged(batch) => {
        edit write = made[index_of[(batch.records[0].epoch, batch.from)]]
        write.wait = entry.at - write.at
      }
      else => {}
    }
  }

  no_sends = Tally { acknowledged: 0, waiting: 0, longest_wait: 0s }
  Outcome {
    recorded: simulation.cluster.controller.assignment,
    writes: made,
    sends: simulation.sender.tally(simulation.now) else no_sends,
  }
}

// After these steps, there's a minute of writes.
fn expect_takeover(steps: [Step]) {
  outcome = outcome_of(steps + writes(1200) + [:wait(5s)])
  expect outcome.recorded.leader != 0
  failures = outcome.writes.filter(write => write.wait is none)
  expect failures.all(write => write.at - failures[0].at <= 3s)
  expect outcome.writes.all(write => (write.wait else 0s) <= 3s)
  expect outcome.sends.waiting == 0
}

test "a leader that goes bad during a backlog of sends is replaced" {
  expect_takeover(backlog(10_000) + writes(40) + each(cuts, [:fault(:slow(r1, 80ms))]))
}

test "a slow leader whose links have flapped is replaced when it dies or stays cut off" {
  expect_takeover(each(flapping(6, 4, 6) + [:crash(r1)], flapping(2, 9, 11) + cuts))
}

test "no send waits over 5 s when a slow leader's links flap and it then dies" {
  steps = flapping(6, 4, 6) + [:crash(r1)] + writes(1200) + [:wait(5s)]
  outcome =
    outcome_of(steps.map(step => if step is :write(values, _) { :send(values) } else { step }))
  expect outcome.sends.waiting == 0 and outcome.sends.longest_wait <= 5s
}

test "a leader that dies after a burst is replaced" {
  expect_takeover([write_of(6000), :wait(1100ms), :crash(r1)])
}

test "a write is acknowledged 3 s after the leader dies, however far a large burst had got" {
  crash: List<Step> = [write_of(20_000), :wait(each(1100ms, 2s, 3s)), :crash(r1)]
  expect outcome_of(crash + [:wait(3s), write_of(1), :wait(1s)]).writes[1].wait is not none
}

test "a healthy leader keeps its place and its followers after a burst, and takes writes again" {
  outcome = outcome_of([write_of(20_000), :wait(10s), write_of(1), :wait(1s)])
  expect outcome.writes.all(write => write.wait is not none)
  recorded = outcome.recorded
  expect recorded.leader == 0 and recorded.epoch == 1 and recorded.in_sync.size == 3
}

// r1 is cut from its followers throughout, and the controller is isolated for the second writes.
fn controller_cut_off(before: [Step], during: [Step]) -> List<Step> {
  cuts + before + [:fault(:isolate(:controller))] + during + [:heal] + cuts
}

test "a leader that's cut off is replaced, though the controller was briefly isolated" {
  expect_takeover(controller_cut_off(writes(16), writes(5)))
}

test "writes are acknowledged 3 s after the controller is back, whenever it was isolated" {
  (start, length) = each((800ms, 250ms), (500ms, 500ms), (600ms, 2s), (0s, 5s))
  steps = controller_cut_off(writes(start.ms() / 50, 1), writes(length.ms() / 50, 1))
  made = outcome_of(steps + writes(1200, 1) + [:wait(5s)]).writes
  healed_at = made[0].at + start + length
  expect made.all(write => write.at < healed_at + 3s or write.wait is not none)
}

fn followers_of_r1(config: Config) -> List<Node> {
  List.filled_by(config.replica_count - 1, n => Node.replica(Size(n + 1)))
}

// Up to 1.5 s of any load, while r1 may be slow, or cut from any of its followers.
fn random_stage(edit rng: random.Rng, config: Config) -> List<Step> {
  var steps = List<Step>()
  delay = random_span(edit rng, if rng.chance(0.7) { 10 } else { 100 })
  if rng.chance(0.5) { steps.push(:fault(:slow(r1, delay))) }
  share_cut = if rng.chance(0.5) { 0 } else { rng.between(50, 100) }
  for follower in followers_of_r1(config) {
    if rng.below(100) < share_cut { steps.push(:fault(:cut(r1, follower))) }
  }

  match rng.below(4) {
    0..=1 => steps.push(write_of(Size(rng.between(1, 12_000))))
    2 => steps += backlog(rng.between(1, 5000))
    else => {}
  }

  steps + writes(rng.below(30)) + [:wait(random_span(edit rng, 50))]
}

// Plays the steps while the controller may be isolated, down or both, and then ends those faults.
fn with_random_outage(edit rng: random.Rng, steps: [Step]) -> List<Step> {
  var all: List<Step> = [:heal]
  if rng.chance(0.4) { all.push(:fault(:isolate(:controller))) }
  if rng.chance(0.8) { return all + steps + [:heal] }
  all
    + [:crash(:controller)]
    + steps
    + [:restart(:controller), :wait(random_span(edit rng, 400))]
    + [:heal]
}

fn random_span(edit rng: random.Rng, most_ms: Int) -> Span { Span(rng.between(1, most_ms) * 1ms) }

test "whatever came before, the healthy replicas go on when r1 dies or stays cut off" (seed: u32) {
  set_time_limit(120s)
  var rng = random.new(seed), steps = List<Step>()
  replica_count = Size(rng.between(3, 5))
  config = Config { replica_count, minimum: Size(rng.between(2, replica_count - 1)) }
  for _ in 0..rng.between(1, 6) {
    stage = random_stage(edit rng, config)
    steps += with_random_outage(edit rng, stage)
  }

  loss: List<Step> = if rng.chance(0.5) {
    [:crash(r1)]
  } else {
    followers_of_r1(config).map(follower => Step.fault(:cut(r1, follower)))
  }

  pause = Step.wait(random_span(edit rng, 1500))
  steps += with_random_outage(edit rng, loss + [pause]) + loss

  // That's long enough to copy the most that the stages can leave.
  outcome = outcome_of(steps + [:wait(20s), write_of(1), :wait(1s)], config)
  expect outcome.recorded.leader != 0 and outcome.recorded.in_sync.size == replica_count - 1
  expect outcome.writes.last()?.wait is not none and outcome.sends.waiting == 0
}
