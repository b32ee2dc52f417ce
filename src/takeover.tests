// Rule 13 in NOTES.md: a leader that dies, or stays cut from its followers, is replaced if the
// other replicas are healthy and make up the minimum, whatever came before.
import random
import ./network { Span }
import ./replica { Config }
import ./runs {
  as_sends, cut, cuts, isolate, outcome_of, r1, r2, r3, repeated, replicas_except, send, slow,
  steady_writes, write_many,
}
import ./script { Step }

const r1_cut_off = cuts(r1, [r2, r3])

fn backlog(count: Int) -> List<Step> { repeated(count, [send("s")]) }

// In each round, r1 is a little slow, and its links fail for some writes and come back for others.
fn flapping(rounds: Int, down: Int, up: Int) -> List<Step> {
  slowness = slow(r1, 9ms)
  repeated(
    rounds,
    [slowness] + r1_cut_off + steady_writes(down) + [:heal, slowness] + steady_writes(up),
  )
}

// After these steps, there's a minute of writes.
fn expect_takeover(steps: [Step]) {
  outcome = outcome_of(steps + steady_writes(1200) + [:wait(5s)])
  expect outcome.recorded.leader != 0
  outcome.expect_writes_go_on()
  expect outcome.sends.all(request => request.is_acknowledged())
}

test "a leader that goes bad during a backlog of sends is replaced" {
  expect_takeover(backlog(10_000) + steady_writes(40) + each(r1_cut_off, [slow(r1, 80ms)]))
}

test "a slow leader whose links have flapped is replaced when it dies or stays cut off" {
  expect_takeover(each(flapping(6, 4, 6) + [:crash(r1)], flapping(2, 9, 11) + r1_cut_off))
}

test "no send waits over 5 s when a slow leader's links flap and it then dies" {
  steps = flapping(6, 4, 6) + [:crash(r1)] + steady_writes(1200) + [:wait(5s)]
  outcome_of(as_sends(steps)).expect_sends_go_on()
}

test "a leader that dies after a burst is replaced" {
  expect_takeover([write_many(6000), :wait(1100ms), :crash(r1)])
}

test "a write is acknowledged 3 s after the leader dies, however far a large burst had got" {
  crash: List<Step> = [write_many(20_000), :wait(each(1100ms, 2s, 3s)), :crash(r1)]
  expect outcome_of(crash + [:wait(3s), write_many(1), :wait(1s)]).writes[1].is_acknowledged()
}

test "a healthy leader keeps its place and its followers after a burst, and takes writes again" {
  outcome = outcome_of([write_many(20_000), :wait(10s), write_many(1), :wait(1s)])
  expect outcome.writes.all(request => request.is_acknowledged())
  recorded = outcome.recorded
  expect recorded.leader == 0 and recorded.epoch == 1 and recorded.in_sync.size == 3
}

// r1 is cut from its followers throughout, and the controller is isolated for the second writes.
fn controller_cut_off(before: [Step], during: [Step]) -> List<Step> {
  r1_cut_off + before + [isolate(:controller)] + during + [:heal] + r1_cut_off
}

test "a leader that's cut off is replaced, though the controller was briefly isolated" {
  expect_takeover(controller_cut_off(steady_writes(16), steady_writes(5)))
}

test "writes are acknowledged 3 s after the controller is back, whenever it was isolated" {
  (start, length) = each((800ms, 250ms), (500ms, 500ms), (600ms, 2s), (0s, 5s))
  steps = controller_cut_off(steady_writes(start.ms() / 50, 1), steady_writes(length.ms() / 50, 1))
  made = outcome_of(steps + steady_writes(1200, 1) + [:wait(5s)]).writes
  healed_at = made[0].at + start + length
  expect made.all(request => request.at < healed_at + 3s or request.is_acknowledged())
}

// Up to 1.5 s of any load, while r1 may be slow, or cut from any of its followers.
fn random_stage(edit rng: random.Rng, config: Config) -> List<Step> {
  var steps = List<Step>()
  delay = random_span(edit rng, if rng.chance(0.7) { 10 } else { 100 })
  if rng.chance(0.5) { steps.push(slow(r1, delay)) }
  share_cut = if rng.chance(0.5) { 0 } else { rng.between(50, 100) }
  for follower in replicas_except(r1, config) {
    if rng.below(100) < share_cut { steps.push(cut(r1, follower)) }
  }

  match rng.below(4) {
    0..=1 => steps.push(write_many(Size(rng.between(1, 12_000))))
    2 => steps += backlog(rng.between(1, 5000))
    else => {}
  }

  steps + steady_writes(rng.below(30)) + [:wait(random_span(edit rng, 50))]
}

// Plays the steps while the controller may be isolated, down or both, and then ends those faults.
fn with_random_outage(edit rng: random.Rng, steps: [Step]) -> List<Step> {
  var all: List<Step> = [:heal]
  if rng.chance(0.4) { all.push(isolate(:controller)) }
  if rng.chance(0.8) { return all + steps + [:heal] }
  all
    + [:crash(:controller)]
    + steps
    + [:restart(:controller), :wait(random_span(edit rng, 400))]
    + [:heal]
}

fn random_span(edit rng: random.Rng, most_ms: Int) -> Span { Span(rng.between(1, most_ms) * 1ms) }

test "whatever came before, the healthy replicas go on when r1 dies or stays cut off" (seed: u32) {
  set_time_limit(120s)
  var rng = random.new(seed), steps = List<Step>()
  replica_count = Size(rng.between(3, 5))
  config = Config { replica_count, minimum: Size(rng.between(2, replica_count - 1)) }
  for _ in 0..rng.between(1, 6) {
    stage = random_stage(edit rng, config)
    steps += with_random_outage(edit rng, stage)
  }

  loss: List<Step> = if rng.chance(0.5) {
    [:crash(r1)]
  } else {
    cuts(r1, replicas_except(r1, config))
  }

  pause = Step.wait(random_span(edit rng, 1500))
  steps += with_random_outage(edit rng, loss + [pause]) + loss

  // That's long enough to copy the most that the stages can leave.
  outcome = outcome_of(steps + [:wait(20s), write_many(1), :wait(1s)], config)
  expect outcome.recorded.leader != 0 and outcome.recorded.in_sync.size == replica_count - 1
  expect outcome.writes.last() is some(last) and last.is_acknowledged()
  expect outcome.sends.all(request => request.is_acknowledged())
}
