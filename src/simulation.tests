// Short runs that each show one behavior, grouped by subject.
import random
import ./configs { two_of_three }
import ./network { Span }
import ./runs {
  cut, cuts, isolate, r1, r2, r3, r4, repeated, replicas_except, send, slow, steady_writes, write,
  write_many,
}

fn three_replicas() -> Simulation { Simulation(two_of_three, 1) }

// Plays the steps, and returns what happened meanwhile.
fn Simulation.run(edit self, steps: [Step]) -> ignorable List<Happening> {
  _ = @take_entries()
  for step in steps { @play(step) }
  @take_entries().map(entry => entry.happening)
}

fn Simulation.epoch(self) -> Size { @cluster.controller.assignment.epoch }

fn Simulation.members(self) -> List<ReplicaId> { @cluster.controller.assignment.in_sync.keys() }

fn Simulation.logs(self) -> List<Text> {
  @cluster.replicas.map(replica => replica.log.map(record => record.value).join(" "))
}

fn Simulation.visible(edit self) -> Text {
  [.., :read(batch)] = @run([:rewind, :read(none)]) else panic("the read was refused")
  batch.records.map(record => record.value).join(" ")
}

fn acknowledged(happenings: [Happening]) -> Int { happenings.count(it => it is :acknowledged(_)) }

fn sends_acknowledged(happenings: [Happening]) -> Int {
  happenings.count(it => it is :send(:acknowledged(_)))
}

// Writes, reads and the network.

test "a write is copied, acknowledged and then read once" {
  var simulation = three_replicas()
  simulation.run([write("a")])
  expect simulation.visible() == ""
  expect acknowledged(simulation.run([:wait(100ms)])) == 1
  expect simulation.visible() == "a" and simulation.logs() == ["a", "a", "a"]
  expect simulation.run([:read(none)]) is [_, :read(Batch { from: 1, records: [], .. })]
}

test "writes are refused below the minimum, and what's committed can still be read" {
  var simulation = three_replicas()
  simulation.run([write("a"), :wait(100ms), :crash(r2), :crash(r3), write("b"), :wait(2s)])
  expect simulation.run([write("c")]) is [_, :write_refused(0, _, :too_few_in_sync)]
  expect simulation.visible() == "a"
  expect acknowledged(simulation.run([:restart(r2), :wait(200ms), write("d"), :wait(100ms)])) == 2
  expect simulation.visible() == "a b d"
}

test "without the controller, writes go on but the set can't change" {
  var simulation = three_replicas()
  expect acknowledged(simulation.run([:crash(:controller), write("a"), :wait(1s)])) == 1
  expect acknowledged(simulation.run([:crash(r3), write("b"), :wait(5s)])) == 0
  expect acknowledged(simulation.run([:restart(:controller), :wait(100ms)])) == 1
}

test "packets don't pile up, even if they're lost or duplicated" {
  var simulation = three_replicas()
  simulation.run([:fault(:lose(20)), :fault(:duplicate(50)), :crash(r2), :wait(10s)])
  expect simulation.cluster.in_flight.size <= 20
}

// Followers that are dropped and readmitted.

test "a dead follower is dropped, and readmitted once it has caught up" {
  var simulation = three_replicas()
  simulation.run([:crash(r3), write("a"), :wait(900ms)])
  expect simulation.visible() == ""
  simulation.run([:wait(200ms)])
  expect simulation.visible() == "a" and simulation.members() == [0, 1]
  simulation.run([:restart(r3), :wait(200ms)])
  expect simulation.members() == [0, 1, 2] and simulation.logs() == ["a", "a", "a"]
}

// A follower is behind from the last time that it was heard from before the first record that it
// lacks was written. That's at most a tick earlier, unless it was cut off.
test "a follower is dropped just when it's 1 s behind, under any bursts and outages" (seed: u32) {
  set_time_limit(120s)
  var rng = random.new(seed), simulation = Simulation(Config { replica_count: 2, minimum: 1 }, 1)
  var due_from = List<Time>(), held = 0, heard_at = simulation.now - tick_interval, is_cut = false
  (largest_burst, ticks_per_burst) = (rng.between(100, 5000), rng.between(1, 50))
  for tick in 0..200 {
    if rng.below(ticks_per_burst) == 0 {
      count = Size(rng.between(1, largest_burst))
      due_from.grow_by(count, heard_at)
      simulation.play(write_many(count))
    }

    // Any second may begin with an outage of 400 ms.
    is_cut = if tick % 50 == 0 { rng.below(2) == 0 } else { is_cut and tick % 50 < 20 }
    simulation.play(if is_cut { cut(r1, r2) } else { :heal })
    if not is_cut {
      (held, heard_at) = (simulation.cluster.replicas[1].log.size, simulation.now)
    }

    is_dropped = simulation.run([:wait(tick_interval)]).any(it => it is :event(:proposed(_, _)))
    lag = simulation.now - (due_from.get(held) else heard_at)
    expect is_dropped == (lag > 1s)
    if is_dropped { return }
  }
}

test "one slow replica, even the leader, holds up no write for long" {
  var simulation = three_replicas(), written_at = Map<Text, Time>(), last_acknowledged = ""
  delay = each(20, 60, 85, 89, 90, 95, 130, 200, 250, 330, 400, 490, 600, 1500, 60_000) * 1ms
  simulation.play(slow(each(r1, r3), delay))
  for n in 0..200 {
    written_at["{n}"] = simulation.now
    simulation.play(write("{n}"))
    simulation.play(:wait(50ms))
  }

  simulation.play(:wait(1.5s))
  var count = 0
  for entry in simulation.take_entries() {
    expect entry.happening is not :write_refused(_, _, :too_few_in_sync)
    if entry.happening is :acknowledged(batch) {
      last_acknowledged = batch.records[0].value
      expect entry.at - written_at[last_acknowledged] <= 1.5s
      count += 1
    }
  }

  // Only the writes around a change of leader may fail.
  expect count >= 190 and last_acknowledged == "199"
}

test "a replica that's a little slower than the rest gets back in under steady writes" {
  var simulation = three_replicas()
  simulation.run([:crash(r3), :wait(2s), slow(r3, 60ms), :restart(r3)])
  for n in 0..100 { simulation.run([write("{n}"), :wait(20ms)]) }
  expect simulation.members() == [0, 1, 2]
}

test "a follower that's too slow for the writes stays out while it isn't needed" {
  var simulation = three_replicas()
  simulation.play(slow(r3, 80ms))
  change_count = simulation.run(steady_writes(200)).count(it => it is :event(:set_changed(_, _)))
  expect change_count == 1 and simulation.members() == [0, 1]
}

test "a leader whose cut moves from one follower to the other goes on taking writes" {
  var simulation = three_replicas(), count = 0
  for follower in [r2, r3] {
    simulation.run([:heal, cut(r1, follower)])
    count += acknowledged(simulation.run(steady_writes(400)))
  }

  expect count + acknowledged(simulation.run([:wait(1s)])) == 800
}

test "a follower that a bad leader dropped long ago is soon back in under the next" {
  var simulation = three_replicas()
  simulation.play(cut(r1, r2))
  simulation.run(steady_writes(600))
  simulation.run([cut(r1, r3), :wait(3s)])
  expect acknowledged(simulation.run([write("a"), :wait(100ms)])) == 1
}

// A leader that's lost, and the writes that it leaves unconfirmed.

test "a leader that was cut off never acknowledges, and trims when it returns" {
  var simulation = three_replicas()
  simulation.run([write("a"), :wait(100ms), isolate(r1), :wait(300ms)])
  expect acknowledged(simulation.run([:write(["lost"], 0), write("b"), :wait(2s)])) == 1
  expect simulation.logs() == ["a lost", "a b", "a b"]
  expect simulation.run([:heal, :wait(200ms)]).any(it => it is :unconfirmed(_, _))
  expect simulation.logs() == ["a b", "a b", "a b"] and simulation.members() == [0, 1, 2]
}

test "the stream waits for a member of the set, though another replica is up" {
  var simulation = three_replicas()
  simulation.run([:crash(r3), write("a"), :wait(2s), :crash(r1), :crash(r2), :restart(r3)])
  expect simulation.run([:wait(5s)]).all(it => it is not :event(:elected(_)))
  expect simulation.run([write("b"), :read(none), :read(2)]) is [
    _,
    :write_refused(0, _, :down),
    _,
    :read_refused(0, :down),
    _,
    :read_refused(2, :not_leader),
  ]
  simulation.run([:restart(r2), :wait(2s)])
  expect simulation.visible() == "a" and simulation.members() == [1, 2]
}

test "a leader that keeps restarting gives way to a healthy member" {
  var simulation = three_replicas()
  count = acknowledged(simulation.run(repeated(100, [:restart(r1), write("a"), :wait(50ms)])))
  expect count >= 95 and simulation.epoch() == 2
}

test "a write is unconfirmed as soon as its leader crashes or restarts" {
  var simulation = three_replicas()
  expect simulation.run([write("a"), each(:crash(r1), :restart(r1))])
    is [_, :appended(_), _, :unconfirmed(_, _)]
}

test "a write to a leader that's replaced and doesn't know it is unconfirmed after 3 s" {
  var simulation = three_replicas()
  simulation.run([write("a"), :wait(10ms), each(isolate(r1), slow(r1, 10s)), :wait(2.9s)])
  expect simulation.run([:wait(200ms)]) is [_, :unconfirmed(_, _)]
  expect simulation.run([:wait(1m)]).all(it => it is not :acknowledged(_) | :unconfirmed(_, _))
}

test "a write to a replaced leader waits for exactly 3 s" {
  var simulation = three_replicas()
  expect simulation.run([write("a"), isolate(r1), :wait(2999ms)])
    .all(it => it is not :unconfirmed(_, _))
  expect simulation.run([:wait(1ms)]) is [_, :unconfirmed(_, _)]
}

// Bursts.

test "a burst of 20,000 is acknowledged within 10 s" {
  var simulation = three_replicas()
  expect acknowledged(simulation.run([write_many(20_000), :wait(10s)])) == 1
}

test "two bursts that each take under 1 s to copy put no follower out of the set" {
  var simulation = three_replicas()
  steps: List<Step> = [write_many(4000), :wait(500ms), write_many(2000), :wait(600ms), write("a")]
  expect acknowledged(simulation.run(steps + [:wait(1s)])) == 3
}

test "a burst doesn't cost a healthy leader its place" {
  var simulation = three_replicas()
  faults: List<Step> = each(
    [],
    [slow(r3, 80ms)],
    [slow(:controller, 80ms)],
    [:fault(:jitter(20ms))],
    [:fault(:lose(10))],
    [:fault(:duplicate(100))],
  )
  simulation.run(faults)
  expect acknowledged(simulation.run([write_many(20_000), :wait(20s)])) == 1
  expect simulation.epoch() == 1
}

test "no mix of dead followers and a burst costs a healthy leader its place, in any small cluster" {
  set_time_limit(120s)
  replica_count = Size(each(2..=5))
  var simulation = Simulation(Config { replica_count, minimum: Size(each(1..=replica_count)) }, 1)
  dead = List.filled_by(each(0..replica_count), n => Node.replica(Size(n + 1)))
  simulation.run(dead.map(node => Step.crash(node)) + [write_many(each(1, 8000)), :wait(3s)])
  simulation.run(dead.map(node => Step.restart(node)) + [:wait(5s)])
  expect simulation.epoch() == 1 and simulation.members().size == replica_count
}

// Each time, they're up for long enough to hear one reply and report it.
test "followers that keep restarting don't cost a healthy leader its place during a burst" {
  set_time_limit(120s)
  var simulation = three_replicas()
  (downtime, uptime) = (each(0ms, 10ms, 30ms, 150ms, 400ms), each(60ms, 65ms, 70ms, 90ms))
  simulation.play(write_many(20_000))
  for _ in 0..40 {
    simulation.run([:crash(r2), :crash(r3), :wait(Span(downtime))])
    simulation.run([:restart(r2), :restart(r3), :wait(Span(uptime))])
  }

  expect simulation.epoch() == 1
}

// This much jitter now and then makes any leader neglectful, so it may give way during the burst.
test "after a burst under heavy jitter, every replica is in the set and writes go on" {
  var simulation = three_replicas()
  simulation.run([:fault(:jitter(40ms)), write_many(20_000), :wait(20s)])
  expect acknowledged(simulation.run([write("a"), :wait(1s)])) == 1
  expect simulation.members() == [0, 1, 2] and simulation.epoch() <= 2
}

// When a leader gives way, and when it doesn't.

test "a leader that's cut from its followers gives way, and rejoins after the cuts heal" {
  var simulation = three_replicas()
  simulation.run([write("a"), :wait(100ms), :read(none), cut(r1, r2), cut(r1, r3), :wait(5s)])
  expect acknowledged(simulation.run([write("b"), :wait(1s)])) == 1
  expect simulation.visible() == "a b" and simulation.members() == [1, 2]
  simulation.run([:heal, :wait(2s)])
  expect simulation.members() == [0, 1, 2] and simulation.logs() == ["a b", "a b", "a b"]
}

test "a leader that's cut from its followers gives way though the cuts heal for a moment" {
  var simulation = three_replicas()
  simulation.run(cuts(r1, [r2, r3]) + [write_many(2000), :wait(900ms), :heal, :wait(120ms)])
  simulation.run(cuts(r1, [r2, r3]) + [:wait(1m)])
  expect acknowledged(simulation.run([write("a"), :wait(100ms)])) == 1
}

test "a leader that's cut from its followers gives way though the controller restarts meanwhile" {
  var simulation = three_replicas()
  simulation.run([write("a"), :wait(50ms), :crash(:controller), :wait(50ms)])
  simulation.run([cut(r1, r2), cut(r1, r3), :wait(Span(each(0..20) * 100ms))])
  simulation.run([:restart(:controller), :wait(3s)])
  expect acknowledged(simulation.run([write("b"), :wait(100ms)])) == 1
}

test "a leader gives way though its set was below the minimum before it was to blame" {
  var simulation = Simulation(Config { replica_count: 4, minimum: 3 }, 1)
  simulation.run([:crash(r3), :crash(r4), :wait(2s), cut(r1, r3), cut(r1, r4)])
  expect simulation.members() == [0, 1]
  simulation.run([:restart(r3), :restart(r4), :wait(2s)])
  expect acknowledged(simulation.run([write("a"), :wait(100ms)])) == 1
}

test "a slightly slow leader under heavy writes gives way" {
  var simulation = three_replicas()
  simulation.play(slow(r1, 80ms))
  steps = steady_writes(599, 80) + [:write(List.filled(80, "last"), none), :wait(5s)]
  expect acknowledged(simulation.run(steps)) >= 539
  expect simulation.visible().ends_with("last")
}

test "a slow leader keeps its place for as long as its followers keep up" {
  var simulation = three_replicas()
  simulation.play(slow(r1, 80ms))
  simulation.run(steady_writes(100, 1))
  expect simulation.epoch() == 1 and simulation.members() == [0, 1, 2]
}

test "followers that were away don't cost a healthy leader its place, whenever they return" {
  var simulation = three_replicas()
  leave: List<Step> = each([:crash(r2), :crash(r3)], [isolate(r2), isolate(r3)])
  simulation.run(leave + [write("a"), :wait(Span(each(90..110) * 10ms)), :heal])
  for node in simulation.down.keys() { simulation.play(:restart(node)) }
  expect acknowledged(simulation.run([:wait(3s)])) == 1
  expect simulation.epoch() == 1
}

test "a successor that's no better gives way in its turn" {
  var simulation = Simulation(Config { replica_count: 4, minimum: 2 }, 1)
  simulation.run([cut(r1, r2), cut(r1, r3), cut(r1, r4), cut(r2, r3), cut(r2, r4), :wait(4s)])
  expect acknowledged(simulation.run([write("a"), :wait(100ms)])) == 1
  expect simulation.members() == [2, 3]
}

test "a leader that gave way can take over again when its successor goes bad" {
  var simulation = three_replicas()
  for round in 0..5 {
    bad = Node.replica(simulation.cluster.controller.assignment.leader)
    simulation.run(cuts(bad, replicas_except(bad, two_of_three)) + [:wait(3s)])
    expect acknowledged(simulation.run([write("a"), :wait(100ms), :heal, :wait(200ms)])) == 1
    expect simulation.epoch() == round + 2
  }
}

test "elections stop when no leader could do better" {
  var simulation = three_replicas()
  simulation.run([cut(r1, r2), cut(r1, r3), cut(r2, r3), :wait(10s)])
  expect simulation.run([:wait(50s)]).all(it => it is not :event(:elected(_)))
  expect simulation.run([write("a")]) is [_, :write_refused(_, _, :too_few_in_sync)]
}

test "elections stop, whichever links between up to four replicas are cut" {
  set_time_limit(120s)
  replica_count = Size(each(2..=4))
  var simulation = Simulation(Config { replica_count, minimum: Size(each(1..=replica_count)) }, 1)
  for a in 0..replica_count {
    for b in 0..a {
      if each(false, true) { simulation.play(cut(:replica(a), :replica(b))) }
    }
  }

  simulation.run(repeated(40, [write("a"), :wait(500ms)]))
  expect simulation.epoch() <= replica_count
}

// Sends.

test "a send is read once, whenever its leader crashes or is cut off" {
  var simulation = three_replicas()
  fault: Step = each(:crash(r1), :restart(r1), isolate(r1))
  steps = [send("a"), :wait(Span(each(0..20) * 2ms)), fault, send("a"), send("b"), :wait(2s)]
  expect sends_acknowledged(simulation.run(steps)) == 3
  expect simulation.visible() == "a a b"
}

test "a rolling restart with a send every 20 ms loses and repeats nothing" {
  var simulation = three_replicas(), count = 0
  nodes = [r1, r2, r3]
  values = List.filled_by(900, n => "v{n}")
  for n, value in values {
    if n % 300 == 50 { simulation.play(:crash(nodes[n / 300])) }
    if n % 300 == 150 { simulation.play(:restart(nodes[n / 300])) }
    count += sends_acknowledged(simulation.run([send(value), :wait(20ms)]))
  }

  expect count + sends_acknowledged(simulation.run([:wait(1s)])) == 900
  expect simulation.visible() == values.join(" ")
}

test "a backlog of sends puts no follower out of the set" {
  var simulation = three_replicas(), happenings = simulation.run([:crash(:controller), :crash(r1)])
  for n in 0..600 {
    if n == 200 {
      happenings += simulation.run([:restart(:controller), :restart(r1)])
    }

    happenings += simulation.run([:send(List.filled(100, "x")), :wait(50ms)])
  }

  happenings += simulation.run([:wait(5s)])
  expect sends_acknowledged(happenings) == 600
  expect happenings.all(it => it is not :event(:set_changed(_, _)))
}

// Handovers.

test "with a write every 20 ms, a handover before maintenance fails at most four" {
  var simulation = three_replicas(), count = 0
  for n in 0..200 {
    if n == 50 { simulation.run([:handover(2)]) }
    if n == 60 { count += acknowledged(simulation.run([:crash(r1)])) }
    count += acknowledged(simulation.run([write("a"), :wait(20ms)]))
  }

  expect count + acknowledged(simulation.run([:wait(100ms)])) >= 196
  expect simulation.epoch() == 2 and simulation.members() == [1, 2]
}

test "a handover during a burst leaves the new leader in place, whatever it held" {
  var simulation = three_replicas()
  simulation.run(each<List<Step>>([], [:crash(r2)]) + [write_many(20_000)])
  simulation.run([:wait(Span(each(0..10) * 100ms)), :handover(2), write_many(1), :wait(100ms)])
  expect acknowledged(simulation.run([write_many(20_000), :wait(20s)])) == 1
  expect simulation.epoch() == 2
}

test "a handover while the set is below the minimum lets no write in, and loses nothing" {
  var simulation = Simulation(Config { replica_count: 3, minimum: 3 }, 1)
  simulation.run([write("a"), :wait(100ms), :read(none), :crash(r3), :wait(2s)])
  expect simulation.run([:handover(1), :wait(100ms), write("b")])
    is [_, :event(:elected(_)), .., :write_refused(1, _, :too_few_in_sync)]
  simulation.run([:restart(r3), :wait(200ms)])
  expect simulation.visible() == "a"
}

test "a write that the old leader commits before it hears of a handover is acknowledged, and kept" {
  var simulation = three_replicas()
  expect acknowledged(simulation.run([write("a"), :wait(30ms), :handover(1), :wait(100ms)])) == 1
  expect simulation.visible() == "a"
}
