fn version(version: Size, members: [ReplicaId]) -> Assignment {
  Assignment { epoch: 1, leader: 0, version, in_sync: Set.of(members) }
}

// Replica 0 of three, which began to lead at time 0 with this many records.
fn leader_of(members: [ReplicaId], start: Offset = 0) -> Leader {
  Leader(version(0, members), 3, start, 0s)
}

fn Leader.asks_for(edit self, watermark: Offset, now: Time) -> List<ReplicaId>? {
  var events = List<Event>()
  (try @review(watermark, 2, now, edit events)).in_sync.keys()
}

test "the slowest member decides what's committable" {
  var leader = leader_of([0, 1, 2])
  leader.note_fetch(1, 5, 5, 0s)
  leader.note_fetch(2, 3, 5, 0s)
  leader.note_fetch(2, 1, 5, 0s)  // This one was overtaken.
  expect leader.committable(5, 2, 0s) == 3
}

test "a lagging member is awaited until the controller has dropped it" {
  var leader = leader_of([0, 1, 2])
  leader.note_fetch(1, 5, 5, 1s)
  expect leader.asks_for(0, 1s) is none
  expect leader.asks_for(0, 1001ms) == [0, 1]
  expect leader.committable(5, 2, 1001ms) == 0
  leader.learn(version(1, [0, 1]))
  expect leader.committable(5, 2, 1001ms) == 5
}

test "a proposal is repeated until it's settled, even if the follower recovers" {
  var leader = leader_of([0, 1])
  expect leader.asks_for(0, 2s) == [0]
  leader.note_fetch(1, 0, 0, 2s)
  leader.learn(version(0, [0, 1]))
  expect leader.asks_for(0, 2s) == [0]
  leader.learn(version(1, [0]))
  expect leader.asks_for(0, 2s) == [0, 1]
}

test "a follower that's always a little behind steady writes stays in" {
  var leader = leader_of([0, 1])
  for round in 1..100 {
    leader.note_fetch(1, Size(round - 1), Size(round), 100ms * round)
    expect leader.asks_for(0, 100ms * round) is none
  }
}

test "a follower that fetches but falls ever further behind is dropped" {
  var leader = leader_of([0, 1])
  for round in 1..=30 {
    leader.note_fetch(1, Size(round), Size(round * 10), 100ms * round)
  }

  expect leader.asks_for(0, 3s) == [0]
}

test "to be readmitted, a replica needs the watermark and all of the earlier epochs" {
  var leader = leader_of([0], start: 4)
  leader.note_fetch(1, 3, 9, 0s)
  expect leader.asks_for(2, 0s) is none
  leader.note_fetch(1, 4, 9, 0s)
  expect leader.asks_for(5, 0s) is none
  expect leader.asks_for(4, 0s) == [0, 1]
}

test "a replica that has never fetched isn't readmitted to an empty log" {
  var leader = leader_of([0])
  expect leader.asks_for(0, 0s) is none
}

test "a replica is awaited from when it's proposed, even if it then goes quiet" {
  var leader = leader_of([0])
  leader.note_fetch(1, 2, 2, 0s)
  expect leader.asks_for(2, 0s) == [0, 1]
  expect leader.committable(9, 1, 5s) == 2
}

test "writes stop when too small a set is proposed, and resume when a larger one is recorded" {
  var leader = leader_of([0, 1])
  expect leader.takes_writes(2)
  expect leader.asks_for(0, 2s) == [0]
  expect not leader.takes_writes(2) and leader.takes_writes(1)
  leader.learn(version(1, [0]))
  leader.note_fetch(1, 5, 5, 2s)
  expect leader.asks_for(0, 2s) == [0, 1]
  expect not leader.takes_writes(2) and leader.committable(5, 2, 2s) == 0
  leader.learn(version(2, [0, 1]))
  expect leader.takes_writes(2) and leader.committable(5, 2, 2s) == 5
}

test "a member that has never fetched is dropped with any other, whatever the clock does" {
  var leader = Leader(version(0, [0, 1, 2]), 3, 0, 5s)
  leader.note_fetch(1, 0, 0, 3s)
  expect leader.asks_for(0, 5s) is none
  expect leader.asks_for(0, 7s) == [0]
  leader.learn(version(1, [0]))
  expect leader.asks_for(0, 5s) is none
}

fn Leader.withdraws(edit self, now: Time) -> Bool? {
  var events = List<Event>()
  @review(0, 2, now, edit events)?.is_withdrawn
}

test "too small a set is withdrawn once enough keep up, and writes resume when that's settled" {
  var leader = leader_of([0, 1, 2])
  expect leader.withdraws(2s) == false
  leader.note_fetch(1, 0, 0, 2s)
  expect leader.withdraws(2s) == true and not leader.takes_writes(2)
  leader.learn(version(1, [0, 1, 2]))
  expect leader.takes_writes(2) and leader.asks_for(0, 2s) == [0, 1]
  leader.note_fetch(2, 0, 0, 2s)
  expect leader.withdraws(2s) == false
}
