// Rules 6 and 11 in NOTES.md: one bad replica can't stall the stream, whether of writes or of
// sends. These tests only look at what the producer hears and at the elections.
import random
import ./network { Span }
import ./protocol { Node, Time }
import ./replica { Config }
import ./script { Step }
import ./simulation { Simulation }

const write_interval = 50ms

// A step, and how long after the first write it's played.
data Timed { after: Duration, step: Step }

type Traffic = writes | sends

data Outcome {
  waits: Map<Time, Duration?> = Map(),  // By when a write was made. It's none if the write failed.
  write_count: Size = 0,
  election_count: Size = 0,
  send_waits: List<Duration> = [],
  send_election_count: Size = 0,
}

// Writes or sends `load` values every 50 ms while it plays the faults, and then waits 5 s for the
// answers. Each value is the time of its step.
fn played(
  config: Config,
  faults: [Timed],
  load: Size,
  duration: Duration,
  traffic: Traffic,
) -> Simulation {
  var simulation = Simulation(config, 1), plan: List<Timed> = faults
  start = simulation.now
  _ = simulation.take_entries()
  for n in 0..duration.ms() / write_interval.ms() {
    after = write_interval * n
    values = List.filled(load, "{(start + after).ms()}")
    plan.push(Timed {
      after,
      step: if traffic is :sends { :send(values) } else { :write(values, none) },
    })
  }

  plan.sort_by(timed => timed.after)
  for timed in plan {
    simulation.play(:wait(Span(start + timed.after - simulation.now)))
    simulation.play(timed.step)
  }

  simulation.play(:wait(5s))
  simulation
}

// Plays the run twice: with writes, and with sends in their place.
fn outcome_of(config: Config, faults: [Timed], load: Size, duration: Duration) -> Outcome {
  var outcome = Outcome { write_count: Size(duration.ms() / write_interval.ms()) }
  var writing = played(config, faults, load, duration, :writes)
  for entry in writing.take_entries() {
    match entry.happening {
      :acknowledged(batch) => {
        at = written_at(batch.records[0].value)
        outcome.waits[at] = entry.at - at
      }
      :unconfirmed(batch, _) => outcome.waits[written_at(batch.records[0].value)] = none
      :write_refused(_, _, _) => outcome.waits[entry.at] = none
      :event(:elected(_)) => outcome.election_count += 1
      else => {}
    }
  }

  var sending = played(config, faults, load, duration, :sends)
  for entry in sending.take_entries() {
    match entry.happening {
      :send(:acknowledged(receipt)) =>
        outcome.send_waits.push(entry.at - written_at(receipt.records[0].record.value))
      :event(:elected(_)) => outcome.send_election_count += 1
      else => {}
    }
  }

  outcome
}

fn written_at(value: Str) -> Time { (value.to_int() else panic("a value is a time")) * 1ms }

fn Outcome.expect_no_stall(self) {
  expect @waits.size == @write_count
  failures = @waits.filter_map((at, wait) => if wait is none { at } else { none })
  if (failures.min(), failures.max()) is (some(first), some(last)) { expect last - first <= 3s }
  for _, wait in @waits {
    if wait is some(time) { expect time <= 3s }
  }

  expect @send_waits.size == @write_count
  for wait in @send_waits { expect wait <= 5s }

  // With one bad replica, there's never a need for a second election.
  expect @election_count <= 1 and @send_election_count <= 1
}

// Any cluster of up to five in which the others make up the minimum.
fn each_config() -> Config {
  replica_count = Size(each(2..=5))
  Config { replica_count, minimum: Size(each(1..replica_count)) }
}

// r1 leads at first, and r2 follows it.
fn each_bad_replica() -> Node { :replica(each(0, 1)) }

// Any choice of the other nodes.
fn each_set_of_cuts(bad: Node, config: Config) -> List<Step> {
  var cuts = List<Step>()
  for other in [Node.controller] + List.filled_by(config.replica_count, id => Node.replica(id)) {
    if other != bad and each(false, true) { cuts.push(:fault(:cut(bad, other))) }
  }

  cuts
}

fn all_at(after: Duration, steps: [Step]) -> List<Timed> {
  steps.map(step => Timed { after, step })
}

test "a dead or isolated replica doesn't stall the stream" {
  set_time_limit(120s)
  (config, bad) = (each_config(), each_bad_replica())
  faults = all_at(each(0ms, 510ms), [each(:crash(bad), :fault(:isolate(bad)))])
  outcome_of(config, faults, each(1, 100), 6s).expect_no_stall()
}

test "a replica that keeps restarting doesn't stall the stream" {
  set_time_limit(120s)
  (config, bad) = (each_config(), each_bad_replica())
  (downtime, uptime) = (each(0ms, 30ms, 150ms, 400ms), each(10ms, 70ms, 900ms))
  var faults = List<Timed>(), after = 510ms
  while after < 6s {
    faults += all_at(after, [:crash(bad)]) + all_at(after + downtime, [:restart(bad)])
    after += downtime + uptime
  }

  outcome_of(config, faults, 10, 6s).expect_no_stall()
}

test "a replica that's cut from any other nodes doesn't stall the stream" {
  set_time_limit(120s)
  config = each_config()
  faults = all_at(510ms, each_set_of_cuts(each_bad_replica(), config))
  outcome_of(config, faults, each(1, 100), 6s).expect_no_stall()
}

// A follower copies 100 records a round trip, and that's counted in ticks of 20 ms. So what matters
// changes at every 10 ms of delay, until the controller gives up on the replica at 99 ms.
test "a replica that's slow by any amount doesn't stall the stream" {
  set_time_limit(120s)
  delay = each(8, 9, 18, 19, 29, 49, 80, 98, 99, 250, 490, 1500, 60_000) * 1ms
  faults = all_at(510ms, [:fault(:slow(each_bad_replica(), Span(delay)))])
  outcome_of(each_config(), faults, each(1, 50, 100), 10s).expect_no_stall()
}

// Generated numbers lean toward small ones, which would seldom strain a leader, so this has a seed.
test "a slow leader doesn't stall a larger cluster, whatever the load and timing" (seed: u32) {
  set_time_limit(120s)
  var rng = random.new(seed)
  replica_count = Size(rng.between(3, 9))
  config = Config { replica_count, minimum: Size(rng.between(1, replica_count - 1)) }
  slowness = Step.fault(:slow(:replica(0), Span(rng.between(0, 120) * 1ms)))
  faults = all_at(rng.between(0, 1000) * 1ms, [slowness])
  outcome_of(config, faults, Size(rng.between(1, 100)), 20s).expect_no_stall()
}

test "a leader that has lost a follower and then gets worse doesn't stall the stream" {
  set_time_limit(120s)
  replica_count = Size(each(3, 4))
  config = Config { replica_count, minimum: Size(replica_count - 1) }
  (bad, gap) = (Node.replica(0), each(300ms, 1.5s, 10s))
  worse: Step = each(
    :crash(bad),
    :fault(:cut(bad, :controller)),
    :fault(:cut(bad, :replica(2))),
    :fault(:slow(bad, 20ms)),
    :fault(:slow(bad, 80ms)),
    :fault(:slow(bad, 5s)),
  )
  faults = all_at(0s, [:fault(:cut(bad, :replica(1)))]) + all_at(gap, [worse])
  outcome_of(config, faults, each(1, 100), gap + 15s).expect_no_stall()
}

// Each of the first three sets of cuts leaves the leader just enough followers, and the last is
// any.
test "a leader whose cuts keep moving doesn't stall the stream" (seed: u32) {
  set_time_limit(120s)
  var rng = random.new(seed), faults = List<Timed>(), after = 0s
  replica_count = Size(rng.between(3, 5))
  config = Config { replica_count, minimum: Size(rng.between(2, replica_count - 1)) }
  var followers = List.filled_by(replica_count - 1, n => Node.replica(Size(n + 1)))
  for stage in 0..4 {
    rng.shuffle(edit followers)
    count = if stage < 3 { replica_count - config.minimum } else { rng.below(replica_count) }
    cuts = followers[..count].map(follower => Step.fault(:cut(:replica(0), follower)))
    faults += all_at(after, [:heal]) + all_at(after, cuts)
    after += rng.between(2000, 10_000) * 1ms
  }

  outcome_of(config, faults, Size(rng.between(1, 100)), after).expect_no_stall()
}

// The first fault lifts at any time up to and past when the leader asks for too small a set.
test "a bad leader that recovers for a moment doesn't stall the stream" {
  set_time_limit(120s)
  bad = Node.replica(0)
  cuts: List<Step> = [:fault(:cut(bad, :replica(1))), :fault(:cut(bad, :replica(2)))]
  first: List<Step> = each(cuts, [:fault(:slow(bad, 90ms))])
  last: List<Step> = each(cuts, [:crash(bad)])
  (healed_at, respite) = (each(0..16) * 100ms + 90ms, each(30ms, 120ms, 400ms))
  faults = all_at(0s, first) + all_at(healed_at, [:heal]) + all_at(healed_at + respite, last)
  outcome = outcome_of(Config { replica_count: 3, minimum: 2 }, faults, each(1, 100), 8s)
  outcome.expect_no_stall()
}

test "a leader whose links keep failing for under 500 ms at a time is replaced, just once" {
  set_time_limit(120s)
  bad = Node.replica(0)
  cuts: List<Step> = [:fault(:cut(bad, :replica(1))), :fault(:cut(bad, :replica(2)))]
  isolation: List<Step> = [:fault(:isolate(bad))]
  (outage, length, period) = each((cuts, 400ms, 500ms), (isolation, 150ms, 200ms))
  var faults = List<Timed>(), after = 0s
  while after < 30s {
    faults += all_at(after, outage) + all_at(after + length, [:heal])
    after += period
  }

  outcome = outcome_of(Config { replica_count: 3, minimum: 2 }, faults, 100, 30s)
  outcome.expect_no_stall()
  expect outcome.election_count == 1
}

// Each link that fails has a rhythm of its own, and is mostly down for longer than it's up. The
// controller's is often spared, since a leader that loses it for long is replaced anyway.
test "a replica whose links keep failing and coming back doesn't stall the stream" (seed: u32) {
  set_time_limit(120s)
  var rng = random.new(seed), faults = List<Timed>()
  replica_count = Size(rng.between(3, 5))
  config = Config { replica_count, minimum: Size(rng.between(2, replica_count - 1)) }
  bad = Node.replica(if rng.below(4) == 0 { 1 } else { 0 })
  var peers = List.filled_by(replica_count, id => Node.replica(id)).filter(node => node != bad)
  if rng.below(4) == 0 { peers.push(:controller) }

  (longest_down, longest_up) = (rng.between(1, 700), rng.between(1, 200))
  var cut_peers = Set<Node>(), changes_at = peers.map(_ => rng.below(1000) * 1ms)
  while changes_at.find_min_by(time => time) is some(at) and changes_at[at] < 10s {
    is_cut = not cut_peers.has(peers[at])
    if is_cut { cut_peers.add(peers[at]) } else { cut_peers.swap_remove(peers[at]) }
    cuts = cut_peers.map(peer => Step.fault(:cut(bad, peer)))
    faults += all_at(changes_at[at], [:heal]) + all_at(changes_at[at], cuts)
    changes_at[at] += rng.between(1, if is_cut { longest_down } else { longest_up }) * 1ms
  }

  outcome_of(config, faults, Size(min(rng.between(1, 200), 100)), 10s).expect_no_stall()
}

// The fewest stretches of 3 s that cover all the writes that failed.
fn Outcome.failing_stretch_count(self) -> Int {
  var count = 0, end = 0s
  for at in @waits.keys().sorted() {
    if @waits[at] is none and at > end { (count, end) = (count + 1, at + 3s) }
  }

  count
}

// The handovers come before or after the fault, and half of them name the bad replica.
test "handovers don't let one bad replica stall the stream" (seed: u32) {
  set_time_limit(120s)
  var rng = random.new(seed)
  replica_count = Size(rng.between(2, 5))
  config = Config { replica_count, minimum: Size(rng.between(1, replica_count - 1)) }
  bad_id = Size(rng.below(replica_count))
  bad = Node.replica(bad_id)
  peers = List.filled_by(replica_count, id => Node.replica(id)).filter(node => node != bad)
  fault: List<Step> = match rng.below(6) {
    0 => [:crash(bad)]
    1 => [:fault(:isolate(bad))]
    2..=3 => [:fault(:slow(bad, Span(rng.between(5, 120) * 1ms)))]
    else => peers.filter(_ => rng.chance(0.7)).map(peer => Step.fault(:cut(bad, peer)))
  }

  var plan = all_at(rng.below(2000) * 1ms, fault), last = 0s
  handover_count = rng.between(1, 3)
  for _ in 0..handover_count {
    last += rng.below(2000) * 1ms
    plan += all_at(last, [
      :handover(if rng.chance(0.5) { bad_id } else { Size(rng.below(replica_count)) }),
    ])
  }

  outcome = outcome_of(config, plan, Size(min(rng.between(1, 200), 100)), last + 8s)
  expect outcome.waits.size == outcome.write_count
  expect outcome.waits.all((_, wait) => (wait else 0s) <= 3s)
  expect outcome.failing_stretch_count() <= 1 + handover_count
  expect outcome.waits.all((at, wait) => wait is not none or at <= max(last, 2s) + 5s)

  expect outcome.send_waits.size == outcome.write_count
  for n, wait in outcome.send_waits { expect wait <= max(last - write_interval * n, 0s) + 5s }

  // The bad replica may need replacing once at first, and once after each handover.
  expect max(outcome.election_count, outcome.send_election_count) <= 1 + 2 * handover_count
}
