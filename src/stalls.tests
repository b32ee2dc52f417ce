// Rules 6 and 11 in NOTES.md: one bad replica can't stall the stream, whether of writes or of
// sends. These tests only look at what the producer hears and at the elections.
import random
import ./configs { two_of_three }
import ./network { Span }
import ./protocol { Node }
import ./replica { Config }
import ./runs {
  Outcome, as_sends, cut, cuts, isolate, outcome_of, r1, r2, r3, replicas_except, slow,
  write_interval, write_many,
}
import ./script { Step }

// A step, and how long after the first write it's played.
data Timed { after: Duration, step: Step }

fn all_at(after: Duration, steps: [Step]) -> List<Timed> {
  steps.map(step => Timed { after, step })
}

// Writes `load` values every 50 ms while it plays the faults, and then waits 5 s for the answers.
fn amid_writes(faults: [Timed], load: Size, duration: Duration) -> List<Step> {
  var plan: List<Timed> = faults
  for n in 0..duration.ms() / write_interval.ms() {
    plan.push(Timed { after: write_interval * n, step: write_many(load) })
  }

  plan.sort_by(timed => timed.after)
  var steps = List<Step>(), elapsed = 0s
  for timed in take plan {
    steps.push(:wait(Span(timed.after - elapsed)))
    elapsed = timed.after
    steps.push(timed.step)
  }

  steps.push(:wait(5s))
  steps
}

// Plays the run twice: with writes, and with sends in their place. Returns the first outcome.
fn expect_no_stall(
  config: Config,
  faults: [Timed],
  load: Size,
  duration: Duration,
) -> ignorable Outcome {
  steps = amid_writes(faults, load, duration)
  writing = outcome_of(steps, config)
  writing.expect_writes_go_on()
  writing.expect_leadership_settles()

  sending = outcome_of(as_sends(steps), config)
  sending.expect_sends_go_on()
  sending.expect_leadership_settles()
  writing
}

// Any cluster of up to five in which the others make up the minimum.
fn each_config() -> Config {
  replica_count = Size(each(2..=5))
  Config { replica_count, minimum: Size(each(1..replica_count)) }
}

// r1 leads at first, and r2 follows it.
fn each_bad_replica() -> Node { each(r1, r2) }

// Any choice of the other nodes.
fn each_set_of_cuts(bad: Node, config: Config) -> List<Step> {
  others = [Node.controller] + replicas_except(bad, config)
  cuts(bad, others.filter(_ => each(false, true)))
}

test "a dead or isolated replica doesn't stall the stream" {
  set_time_limit(120s)
  (config, bad) = (each_config(), each_bad_replica())
  faults = all_at(each(0ms, 510ms), [each(:crash(bad), isolate(bad))])
  expect_no_stall(config, faults, each(1, 100), 6s)
}

test "a replica that keeps restarting doesn't stall the stream" {
  set_time_limit(120s)
  (config, bad) = (each_config(), each_bad_replica())
  (downtime, uptime) = (each(0ms, 30ms, 150ms, 400ms), each(10ms, 70ms, 900ms))
  var faults = List<Timed>(), after = 510ms
  while after < 6s {
    faults += all_at(after, [:crash(bad)]) + all_at(after + downtime, [:restart(bad)])
    after += downtime + uptime
  }

  expect_no_stall(config, faults, 10, 6s)
}

test "a replica that's cut from any other nodes doesn't stall the stream" {
  set_time_limit(120s)
  config = each_config()
  faults = all_at(510ms, each_set_of_cuts(each_bad_replica(), config))
  expect_no_stall(config, faults, each(1, 100), 6s)
}

// A follower copies 100 records a round trip, and that's counted in ticks of 20 ms. So what matters
// changes at every 10 ms of delay, until the controller gives up on the replica at 99 ms.
test "a replica that's slow by any amount doesn't stall the stream" {
  set_time_limit(120s)
  delay = each(8, 9, 18, 19, 29, 49, 80, 98, 99, 250, 490, 1500, 60_000) * 1ms
  faults = all_at(510ms, [slow(each_bad_replica(), delay)])
  expect_no_stall(each_config(), faults, each(1, 50, 100), 10s)
}

// Generated numbers lean toward small ones, which would seldom strain a leader, so this has a seed.
test "a slow leader doesn't stall a larger cluster, whatever the load and timing" (seed: u32) {
  set_time_limit(120s)
  var rng = random.new(seed)
  replica_count = Size(rng.between(3, 9))
  config = Config { replica_count, minimum: Size(rng.between(1, replica_count - 1)) }
  slowness = slow(r1, rng.between(0, 120) * 1ms)
  faults = all_at(rng.between(0, 1000) * 1ms, [slowness])
  expect_no_stall(config, faults, Size(rng.between(1, 100)), 20s)
}

test "a leader that has lost a follower and then gets worse doesn't stall the stream" {
  set_time_limit(120s)
  replica_count = Size(each(3, 4))
  config = Config { replica_count, minimum: Size(replica_count - 1) }
  gap = each(300ms, 1.5s, 10s)
  worse: Step = each(
    :crash(r1),
    cut(r1, :controller),
    cut(r1, r3),
    slow(r1, 20ms),
    slow(r1, 80ms),
    slow(r1, 5s),
  )
  faults = all_at(0s, [cut(r1, r2)]) + all_at(gap, [worse])
  expect_no_stall(config, faults, each(1, 100), gap + 15s)
}

// Each of the first three sets of cuts leaves the leader just enough followers, and the last is
// any.
test "a leader whose cuts keep moving doesn't stall the stream" (seed: u32) {
  set_time_limit(120s)
  var rng = random.new(seed), faults = List<Timed>(), after = 0s
  replica_count = Size(rng.between(3, 5))
  config = Config { replica_count, minimum: Size(rng.between(2, replica_count - 1)) }
  var followers = replicas_except(r1, config)
  for stage in 0..4 {
    rng.shuffle(edit followers)
    count = if stage < 3 { replica_count - config.minimum } else { rng.below(replica_count) }
    faults += all_at(after, [:heal]) + all_at(after, cuts(r1, followers[..count]))
    after += rng.between(2000, 10_000) * 1ms
  }

  expect_no_stall(config, faults, Size(rng.between(1, 100)), after)
}

// The first fault lifts at any time up to and past when the leader asks for too small a set.
test "a bad leader that recovers for a moment doesn't stall the stream" {
  set_time_limit(120s)
  first: List<Step> = each(cuts(r1, [r2, r3]), [slow(r1, 90ms)])
  last: List<Step> = each(cuts(r1, [r2, r3]), [:crash(r1)])
  (healed_at, respite) = (each(0..16) * 100ms + 90ms, each(30ms, 120ms, 400ms))
  faults = all_at(0s, first) + all_at(healed_at, [:heal]) + all_at(healed_at + respite, last)
  expect_no_stall(two_of_three, faults, each(1, 100), 8s)
}

test "a leader whose links keep failing for under 500 ms at a time is replaced, just once" {
  set_time_limit(120s)
  isolation: List<Step> = [isolate(r1)]
  (outage, length, period) = each((cuts(r1, [r2, r3]), 400ms, 500ms), (isolation, 150ms, 200ms))
  var faults = List<Timed>(), after = 0s
  while after < 30s {
    faults += all_at(after, outage) + all_at(after + length, [:heal])
    after += period
  }

  outcome = expect_no_stall(two_of_three, faults, 100, 30s)
  expect outcome.election_count == 1
}

// Each link that fails has a rhythm of its own, and is mostly down for longer than it's up. The
// controller's is often spared, since a leader that loses it for long is replaced anyway.
test "a replica whose links keep failing and coming back doesn't stall the stream" (seed: u32) {
  set_time_limit(120s)
  var rng = random.new(seed), faults = List<Timed>()
  replica_count = Size(rng.between(3, 5))
  config = Config { replica_count, minimum: Size(rng.between(2, replica_count - 1)) }
  bad = if rng.below(4) == 0 { r2 } else { r1 }
  var peers = replicas_except(bad, config)
  if rng.below(4) == 0 { peers.push(:controller) }

  (longest_down, longest_up) = (rng.between(1, 700), rng.between(1, 200))
  var cut_peers = Set<Node>(), changes_at = peers.map(_ => rng.below(1000) * 1ms)
  while changes_at.find_min_by(time => time) is some(at) and changes_at[at] < 10s {
    is_cut = not cut_peers.has(peers[at])
    if is_cut { cut_peers.add(peers[at]) } else { cut_peers.swap_remove(peers[at]) }
    faults += all_at(changes_at[at], [:heal]) + all_at(changes_at[at], cuts(bad, cut_peers.keys()))
    changes_at[at] += rng.between(1, if is_cut { longest_down } else { longest_up }) * 1ms
  }

  expect_no_stall(config, faults, Size(min(rng.between(1, 200), 100)), 10s)
}

// The handovers come before or after the fault, and half of them name the bad replica.
test "handovers don't let one bad replica stall the stream" (seed: u32) {
  set_time_limit(120s)
  var rng = random.new(seed)
  replica_count = Size(rng.between(2, 5))
  config = Config { replica_count, minimum: Size(rng.between(1, replica_count - 1)) }
  bad_id = Size(rng.below(replica_count))
  bad = Node.replica(bad_id)
  peers = replicas_except(bad, config)
  fault: List<Step> = match rng.below(6) {
    0 => [:crash(bad)]
    1 => [isolate(bad)]
    2..=3 => [slow(bad, rng.between(5, 120) * 1ms)]
    else => cuts(bad, peers.filter(_ => rng.chance(0.7)))
  }

  var plan = all_at(rng.below(2000) * 1ms, fault), last = 0s
  for _ in 0..rng.between(1, 3) {
    last += rng.below(2000) * 1ms
    plan += all_at(last, [
      :handover(if rng.chance(0.5) { bad_id } else { Size(rng.below(replica_count)) }),
    ])
  }

  outcome = expect_no_stall(config, plan, Size(min(rng.between(1, 200), 100)), last + 8s)

  // Writes soon stop failing, once the fault and the handovers have all come.
  expect outcome.writes.all(
    request => request.is_acknowledged() or request.at <= max(last, 2s) + 5s
  )
}
