import ./configs { SmallCluster, two_of_three }
import ./simulation { Happening, Simulation }

test "a random script reads back as itself" (seed: u64, small: SmallCluster) {
  made = random_script(small.config(), seed, 5s)
  expect script.parse(made.lines().join("\n")) == made
  expect script.parse(with_sends(made).lines().join("\n")) == with_sends(made)
}

test "a random script lasts as long as it's asked to, and then settles" (seed: u64, ms: u16) {
  var total = 0s
  for step in random_script(two_of_three, seed, Span(ms * 1ms)).steps {
    if step is :wait(span) { total += span }
  }

  expect total == ms * 1ms + settling_time
}

test "after any faults, every replica is back in sync with all that was read or acknowledged" (
  seed: u64,
  small: SmallCluster,
) {
  set_time_limit(120s)
  expect_writes_kept(random_script(small.config(), seed, 20s))
}

fn expect_writes_kept(made: Script) {
  var running = Simulation(made.config, made.seed)
  for step in made.steps { running.play(step) }

  happenings = running.take_entries().map(entry => entry.happening)
  [.., :read(whole)] = happenings else panic("the last read was refused")
  expect running.cluster.controller.assignment.in_sync.size == made.config.replica_count
  expect running.cluster.replicas.all(replica => replica.log == whole.records)
  for happening in happenings {
    if happening is :read(batch) | :acknowledged(batch) {
      expect whole.records[batch.from..][..batch.records.size] == batch.records
    }

    if happening is :write_refused(_, values, _) {
      expect whole.records.all(record => not values.has(record.value))
    }
  }

  // No write is stored twice, and the producer hears once about each that was appended.
  expect Set.of(whole.records.map(record => record.value)).size == whole.records.size
  expect happenings.count(it => it is :appended(_))
    == happenings.count(it => it is :acknowledged(_) | :unconfirmed(_, _))
}

test "after any faults, the last read has every sent value once, in order, where it was reported" (
  seed: u64,
  small: SmallCluster,
) {
  set_time_limit(120s)
  expect_sends_kept(with_sends(random_script(small.config(), seed, 20s)))
}

fn expect_sends_kept(made: Script) {
  var running = Simulation(made.config, made.seed), sent = List<Text>()
  for step in made.steps {
    running.play(step)
    if step is :send(values) { sent += values }
  }

  happenings = running.take_entries().map(entry => entry.happening)
  [.., :read(whole)] = happenings else panic("the last read was refused")
  expect whole.records.map(record => record.value).filter(value => sent.has(value)) == sent
  expect running.cluster.replicas.all(replica => replica.log == whole.records)

  var acknowledged = List<Text>()
  for happening in happenings {
    match happening {
      :send(:acknowledged(receipt)) => for stored in receipt.records {
        expect whole.records[stored.offset] == stored.record
        acknowledged.push(stored.record.value)
      }
      :read(batch) | :acknowledged(batch) =>
        expect whole.records[batch.from..][..batch.records.size] == batch.records
      else => {}
    }
  }

  expect acknowledged == sent
}

// The same script, with a handover before some of its steps, up to the wait for it all to settle.
fn with_handovers(made: Script) -> Script {
  var rng = random.stream(made.seed, 2), steps = List<Step>()
  for at, step in made.steps {
    if at <= made.steps.size - 3 and rng.chance(0.1) {
      steps.push(:handover(ReplicaId(rng.below(made.config.replica_count))))
    }

    steps.push(step)
  }

  Script { ..made, steps }
}

test "handovers among the faults lose nothing, and leave no write or send unanswered" (
  seed: u64,
  small: SmallCluster,
) {
  set_time_limit(120s)
  made = with_handovers(random_script(small.config(), seed, 20s))
  expect_writes_kept(made)
  expect_sends_kept(with_sends(made))
}

test "a run is the same without the handovers that were refused" (seed: u64, small: SmallCluster) {
  set_time_limit(120s)
  made = with_handovers(random_script(small.config(), seed, 10s))
  var asked = Simulation(made.config, made.seed), spared = Simulation(made.config, made.seed)
  expect asked.take_entries() == spared.take_entries()
  for step in made.steps {
    asked.play(step)
    entries = asked.take_entries()
    if step is :handover(id) {
      expect entries.size == 2
      if entries[1].happening is :handover_refused(named, _) and named == id { continue }
      expect entries[1].happening is :event(:elected(assignment)) and assignment.leader == id
    }

    spared.play(step)
    expect entries == spared.take_entries()
  }
}
