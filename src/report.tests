import ./chaos { random_script }
import ./configs { two_of_three }
import ./sender { Stored }

// A reader can tell who's leading from the printed lines alone.
test "the reason for an unconfirmed write agrees with the lines before it" (seed: u64) {
  set_time_limit(120s)
  made = random_script(two_of_three, seed, 30s)
  var running = Simulation(made.config, made.seed), leading = Set<Text>()
  for step in made.steps { running.play(step) }
  for line in running.take_entries().filter_map(entry => entry_line(entry)) {
    match line.words().list()[1..] {
      [name, "leads", ..] => leading.add(name)
      [name, "follows", ..] | ["script", ">>>", "crash" | "restart", name] =>
        leading.swap_remove(name)
      ["producer", _, _, _, _, "unconfirmed:", name, "stopped", "leading"] =>
        expect not leading.has(name)
      ["producer", _, _, _, _, "unconfirmed:", name, ..] => expect leading.has(name)
      else => {}
    }
  }
}

fn receipt_at(offsets: [Offset]) -> Receipt {
  var records = List<Stored>()
  for at, offset in offsets {
    record = Record { epoch: 1, value: "v{offset}", sent_count: at + 1 }
    records.push(Stored { offset, record })
  }

  Receipt { number: 1, records }
}

test "a send's records are given in unbroken pieces" {
  expect pieces(receipt_at([4, 5])) == "[v4 v5] at offsets 4-5"
  expect pieces(receipt_at([0, 2, 3, 7]))
    == "[v0] at offset 0, [v2 v3] at offsets 2-3, [v7] at offset 7"
}
