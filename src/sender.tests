import ./rounds { run_pair, started_pair }

type Bench { cluster: Cluster = started_pair(), sender: Sender = Sender(limit: 3) }

fn Bench.turn(edit self, is_down: Bool = false) -> ignorable Text {
  @sender.take_turn(edit @cluster, is_down, 0s).map(news => brief(news)).join("; ")
}

fn brief(news: News) -> Text {
  match news {
    :waits(number, id, refusal) => "{number} waits for {id}: {refusal.name}"
    :already_held(_, receipt) => receipt.brief("held")
    :appended(_, receipt) => receipt.brief("appended")
    :acknowledged(receipt) => receipt.brief("acknowledged")
  }
}

fn Receipt.brief(self, verb: Str) -> Text {
  "{@number} {verb} {@records.map(it => "{it.record.value}{it.offset}").join(" ")}"
}

// Replica 0 leads, and these sends are waiting.
fn with_sends(sends: [Str]) -> Bench {
  var bench = Bench {}
  for send in sends {
    bench.sender.add(edit bench.cluster, send.words().map(word => copy word), 0s)
  }

  bench
}

test "a send is offered once, and acknowledged once it's committed" {
  var bench = with_sends(["a a", "a"])
  expect bench.turn() == "1 appended a0 a1; 2 appended a2"
  expect bench.turn() == ""
  run_pair(edit bench.cluster, rounds: 3)
  expect bench.turn() == "1 acknowledged a0 a1; 2 acknowledged a2"
  expect bench.turn() == ""
}

test "a leader has no more in hand than the limit, unless it's one send" {
  var bench = with_sends(["a b", "c d", "e", "f g h i", "j"])
  expect bench.turn() == "1 appended a0 b1"
  run_pair(edit bench.cluster, rounds: 3)
  expect bench.turn() == "1 acknowledged a0 b1; 2 appended c2 d3; 3 appended e4"
  run_pair(edit bench.cluster, rounds: 3)
  expect bench.turn().ends_with("3 acknowledged e4; 4 appended f5 g6 h7 i8")
  expect bench.turn() == ""
}

test "a refusal is reported again only once its reason changes or the send has been taken" {
  var bench = with_sends(["a", "b"])
  expect bench.turn(is_down: true) == "1 waits for 0: down"
  expect bench.turn(is_down: true) == ""
  bench.cluster.restart(:replica(0), 0s)
  expect bench.turn() == "1 waits for 0: not_leader"
  run_pair(edit bench.cluster)
  run_pair(edit bench.cluster, nodes: [:controller])
  expect bench.turn() == "1 waits for 1: not_leader"
  run_pair(edit bench.cluster)
  expect bench.turn() == "1 appended a0; 2 appended b1"
  bench.cluster.restart(:replica(1), 0s)
  expect bench.turn() == "1 waits for 1: not_leader"
}

test "a leader that's down acknowledges nothing, and the next takes the send before it does" {
  var bench = with_sends(["a"])
  bench.turn()
  run_pair(edit bench.cluster, rounds: 4)
  expect bench.turn(is_down: true) == "1 waits for 0: down"
  bench.cluster.restart(:replica(0), 0s)
  run_pair(edit bench.cluster, rounds: 2)
  expect bench.turn() == "1 held a0"
  expect bench.turn() == "1 acknowledged a0"
}
