import ./log { Tip }
import ./protocol { Assignment }

const config = Config { replica_count: 2, minimum: 2 }

fn Replica.assign(edit self, epoch: Epoch, leader: ReplicaId) -> ignorable Heartbeat {
  var events = List<Event>()
  assignment = Assignment { epoch, leader, version: 0, in_sync: Set.of([0, 1]) }
  @on_ping(Ping { assignment, sent_at: 0s }, 0s, edit events)
}

fn Replica.step(edit self, now: Time = 0s) -> ignorable Packet? {
  var events = List<Event>()
  @tick(now, edit events)
}

// Has the follower fetch, and returns the leader's reply without delivering it.
fn Replica.ask(edit self, edit leader: Replica) -> FetchReply? {
  :fetch(fetch) = (try @step()).message else return none
  leader.on_fetch(fetch, 0s)
}

fn Replica.apply(edit self, reply: FetchReply?) -> ignorable List<Event> {
  var events = List<Event>()
  @on_fetch_reply(reply else panic("the leader didn't reply"), edit events)
  events
}

fn Replica.pull(edit self, edit leader: Replica) -> ignorable List<Event> {
  reply = @ask(edit leader)
  @apply(reply)
}

fn Replica.values(self) -> Text { @log.map(record => record.value).join(" ") }

// A leader and its follower, in epoch 1.
fn pair() -> (Replica, Replica) {
  var a = Replica(0, config), b = Replica(1, config)
  a.assign(1, 0)
  b.assign(1, 0)
  (a, b)
}

test "a record is readable only once the follower has said that it holds it" {
  var (a, b) = pair()
  expect a.write("x") == 0
  b.pull(edit a)
  a.step()
  expect b.values() == "x" and a.read(0) is some([])
  b.pull(edit a)
  a.step()
  expect a.read(0) is some([Record { epoch: 1, value: "x", sent_count: 0 }])
  expect a.read(7) is some([])
  b.pull(edit a)
  expect b.watermark == 1 and b.read(0) is none
}

test "a follower refuses writes, and so does a leader whose set is too small" {
  var (a, b) = pair()
  expect b.write("x") fails :not_leader
  a.step(2s)
  expect a.write("x") fails :too_few_in_sync
}

test "a repeated reply is applied once" {
  var (a, b) = pair()
  _ = a.write("x")
  reply = b.ask(edit a)
  b.apply(reply)
  b.apply(reply)
  expect b.values() == "x"
}

test "fetches and replies from another epoch are ignored" {
  var (a, b) = pair()
  _ = a.write("x")
  reply = b.ask(edit a)
  b.assign(2, 0)
  b.apply(reply)
  expect b.log.is_empty() and b.ask(edit a) is none
}

test "a former leader trims what diverged, and then copies the rest" {
  var (a, b) = pair()
  _ = a.write("x")
  b.pull(edit a)
  _ = a.write("lost")
  b.assign(2, 1)
  _ = b.write("y")
  a.assign(2, 1)
  removed: List<Record> = [Record { epoch: 1, value: "lost", sent_count: 0 }]
  expect a.pull(edit b)
    == [:trimmed(0, Trim { from: 1, removed, leader_tip: Tip { size: 1, epoch: 1 } })]
  b.step()
  expect b.watermark == 0  // A fetch from a diverged log acknowledges nothing.
  a.pull(edit b)
  expect a.values() == "x y"
}

test "after a crash, a follower resumes its epoch and a leader doesn't" {
  var (a, b) = pair()
  _ = a.write("x")
  a.restart()
  b.restart()
  expect not a.assign(1, 0).is_leading and a.values() == "x"
  b.assign(1, 0)
  expect b.role is :follower(0, _)
  expect a.assign(2, 0).is_leading
}

test "a heartbeat says whether the leader has replied since the last one" {
  var (a, b) = pair()
  expect not b.assign(1, 0).has_reply
  b.pull(edit a)
  expect b.assign(1, 0).has_reply
  expect not b.assign(1, 0).has_reply
}

test "only the first heartbeat after a restart says that the replica was idle" {
  var (_, b) = pair()
  expect not b.assign(1, 0).was_idle
  b.restart()
  expect b.assign(1, 0).was_idle
  expect not b.assign(2, 0).was_idle
}

test "a late ping from an earlier epoch changes nothing" {
  var (a, _) = pair()
  a.assign(2, 1)
  expect a.assign(1, 0).epoch == 2 and a.role is :follower(1, _)
}

test "a long backlog comes in batches, and the watermark stays within the follower's log" {
  var (a, b) = pair()
  for n in 0..150 { _ = a.write("{n}") }
  for _ in 0..3 { b.pull(edit a) }
  a.step()
  var late = Replica(1, config)
  late.assign(1, 0)
  late.pull(edit a)
  expect a.watermark == 150 and late.log.size == 100 and late.watermark == 100
  late.pull(edit a)
  expect late.log == a.log
}

test "a replica outside the set gets the earlier epochs in one piece, but only once" {
  var (a, b) = pair()
  for _ in 0..500 { _ = a.write("old") }
  var events = List<Event>()
  assignment = Assignment { epoch: 2, leader: 0, version: 0, in_sync: Set.of([0]) }
  _ = a.on_ping(Ping { assignment, sent_at: 0s }, 0s, edit events)
  b.assign(2, 0)
  b.pull(edit a)
  expect b.ask(edit a)?.outcome is some(:records(first, _)) and first.size == 400
  expect b.ask(edit a)?.outcome is some(:records(again, _)) and again.size == 100
}

test "a member gets the earlier epochs in batches" {
  var (a, b) = pair()
  for _ in 0..500 { _ = a.write("old") }
  a.assign(2, 0)
  b.assign(2, 0)
  for _ in 0..2 { b.pull(edit a) }
  expect b.log.size == 200
}

test "a sent value is appended once, wherever writes land, and even if another is equal" {
  var (a, _) = pair()
  expect a.write("w") == 0 and a.write_sent(0, "x") == 1 and a.write("x") == 2
  expect a.write_sent(0, "x") == 1 and a.write_sent(1, "x") == 3 and a.write("w") == 4
  expect a.write_sent(0, "x") == 1 and a.write_sent(1, "x") == 3
  expect a.values() == "w x x x w"
}

test "a new leader knows from its own log which sent values it has" {
  var (a, b) = pair()
  _ = a.write_sent(0, "x")
  b.pull(edit a)
  _ = a.write_sent(1, "y")
  b.assign(2, 1)
  expect b.write("w") == 1 and b.write_sent(0, "x") == 0 and b.write_sent(1, "y") == 2
  expect b.values() == "x w y"
}

test "a sent value that was trimmed is appended again" {
  var (a, b) = pair()
  _ = a.write_sent(0, "x")
  a.assign(2, 1)
  b.assign(2, 1)
  _ = b.write("w")
  for _ in 0..2 { a.pull(edit b) }
  a.assign(3, 0)
  expect a.write_sent(0, "x") == 1 and a.values() == "w x"
}

test "a sent value is refused as a write is, even by a replica that has it" {
  var (a, b) = pair()
  _ = a.write_sent(0, "x")
  b.pull(edit a)
  expect b.write_sent(0, "x") fails :not_leader
  a.step(2s)
  expect a.write_sent(0, "x") fails :too_few_in_sync
}
