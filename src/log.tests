fn written(epoch: Epoch, value: Str) -> Record { Record { epoch, value, sent_count: 0 } }

fn log_of(epochs: [Epoch]) -> List<Record> { epochs.map(epoch => written(epoch, "")) }

// Compares epochs until the follower's log is a prefix of the leader's. Returns each size that the
// follower cut its log to.
fn cuts(leader: [Record], take follower: List<Record>) -> List<Offset> {
  var sizes = List<Offset>()
  while not passes_through(leader, tip_of(follower)) {
    size = size_to_keep(follower, tip_as_of(leader, tip_of(follower).epoch))
    expect size < follower.size
    follower.truncate(size)
    sizes.push(size)
  }

  sizes
}

test "the tip as of an epoch leaves out later epochs" {
  log = log_of([2, 2, 4])
  expect tip_as_of(log, 1) == Tip { size: 0, epoch: 0 }
  expect tip_as_of(log, 2) == Tip { size: 2, epoch: 2 }
  expect tip_as_of(log, 3) == Tip { size: 2, epoch: 2 }
  expect tip_as_of(log, 9) == Tip { size: 3, epoch: 4 }
}

test "a follower that is only behind trims nothing" {
  expect cuts(log_of([1, 1, 2]), log_of([1])).is_empty()
  expect cuts(log_of([1, 1, 2]), log_of([])).is_empty()
}

test "a former leader trims what it wrote alone" {
  expect cuts(log_of([1, 2, 2]), log_of([1, 1, 1])) == [1]
  expect cuts(log_of([]), log_of([1, 1])) == [0]
}

test "logs whose epochs alternate take several comparisons" {
  expect cuts(log_of([1, 2, 2, 4, 4, 6]), log_of([1, 1, 3, 3, 5])) == [4, 2, 1]
}

// Which of the two logs got one record from an epoch's leader.
type Writer = leader | follower

test "trimming leaves just the shared records" (common: List<Bool>, apart: List<(Writer, Bool)>) {
  var epoch: Epoch = 1, leader = List<Record>()
  for is_new_epoch in common {
    if is_new_epoch { epoch += 1 }
    leader.push(written(epoch, "shared"))
  }

  var follower = copy leader, last_writer: Writer? = none
  for (writer, is_new_epoch) in apart {
    if is_new_epoch or (last_writer is some(last) and last != writer) { epoch += 1 }
    last_writer = writer
    record = written(epoch, writer.name)
    match writer {
      :leader => leader.push(record)
      :follower => follower.push(record)
    }
  }

  expect (cuts(leader, follower).last() else follower.size) == common.size
}
