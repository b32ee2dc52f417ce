// A controller of three replicas, which has elected replica 0 for epoch 1.
fn started() -> Controller {
  var controller = Controller(3, 2)
  _ = controller.events_at(0s)
  controller
}

fn Controller.events_at(edit self, now: Time) -> List<Event> {
  var events = List<Event>()
  _ = @tick(now, edit events)
  events
}

fn Controller.hear(edit self, replica: ReplicaId, ping_sent_at: Time) {
  is_leading = replica == @assignment.leader
  @on_heartbeat(Heartbeat {
    replica,
    epoch: @assignment.epoch,
    is_leading,
    has_reply: true,
    ping_sent_at,
  })
}

fn Controller.propose(edit self, epoch: Size, version: Size, members: [ReplicaId], now: Time = 0s) {
  var events = List<Event>()
  @on_proposal(Proposal { epoch, version, in_sync: Set.of(members) }, now, edit events)
}

test "the first tick elects the first replica, with everyone in sync" {
  expect started().assignment
    == Assignment { epoch: 1, leader: 0, version: 0, in_sync: Set.of([0, 1, 2]) }
}

test "a leader keeps its place for exactly one session" {
  var controller = started()
  controller.hear(2, 190ms)
  expect controller.events_at(200ms).is_empty()
  expect controller.events_at(201ms) is [:elected(Assignment { epoch: 2, leader: 2, .. })]
}

test "a replica outside the set isn't elected, even if no member answers" {
  var controller = started()
  controller.propose(1, 0, [0, 1])
  controller.hear(2, 1s)
  expect controller.events_at(1s) is [:no_candidate(_)]
  expect controller.events_at(1.1s).is_empty()
  controller.hear(1, 1.1s)
  expect controller.events_at(1.2s) is [:elected(Assignment { epoch: 2, leader: 1, .. })]
}

test "a leader that restarted gets a new epoch" {
  var controller = started()
  controller.on_heartbeat(Heartbeat {
    replica: 0,
    epoch: 1,
    is_leading: false,
    has_reply: false,
    ping_sent_at: 10ms,
  })

  expect controller.events_at(20ms) is [:elected(Assignment { epoch: 2, leader: 0, .. })]
}

test "a proposal that's out of date, or leaves out the leader, is ignored" {
  var controller = started()
  controller.propose(1, 0, [0, 1])
  recorded = Assignment { epoch: 1, leader: 0, version: 1, in_sync: Set.of([0, 1]) }
  expect controller.assignment == recorded
  controller.propose(1, 0, [0, 2])
  controller.propose(0, 1, [0, 2])
  controller.propose(1, 1, [1, 2])
  expect controller.assignment == recorded
}

test "a restarted controller keeps its record, and waits a session before it elects" {
  var controller = started()
  controller.restart(5s)
  expect controller.events_at(5.1s).is_empty()
  expect controller.assignment == started().assignment
}

// Every replica answers pings for 2 s. The followers go unanswered for `length`, until `ago` before
// the end. Then the leader asks to drop them both, and this is what's recorded after a tick.
fn record_after_neglect(length: Duration, ago: Duration) -> Assignment {
  var controller = started()
  for tick in 1..=100 {
    ping_sent_at = 20ms * tick
    controller.hear(0, ping_sent_at)
    has_reply = not (2s - ago - length < ping_sent_at <= 2s - ago)
    for replica in 1..=2 {
      heartbeat = Heartbeat { replica, epoch: 1, is_leading: false, has_reply, ping_sent_at }
      controller.on_heartbeat(heartbeat)
    }
  }

  controller.propose(1, 0, [0], now: 2s)
  _ = controller.events_at(2s)
  controller.assignment
}

const shrunk = Assignment { epoch: 1, leader: 0, version: 1, in_sync: Set.of([0]) }
const held_back = Assignment { epoch: 1, leader: 0, version: 0, in_sync: Set.of([0, 1, 2]) }
const replaced = Assignment { epoch: 2, leader: 1, version: 0, in_sync: Set.of([0, 1, 2]) }

test "a leader that asks for too small a set gives way only after 500 ms of neglect" {
  expect record_after_neglect(500ms, ago: 0s) == held_back
  expect record_after_neglect(500ms, ago: 20ms) == shrunk
  expect record_after_neglect(520ms, ago: 0s) == replaced
}

test "too small a set is held back once the followers have gone unanswered for over 200 ms" {
  expect record_after_neglect(200ms, ago: 0s) == shrunk
  expect record_after_neglect(220ms, ago: 0s) == held_back
}

test "neglect counts against the leader for 500 ms after it ends" {
  expect record_after_neglect(520ms, ago: 500ms) == replaced
  expect record_after_neglect(520ms, ago: 520ms) == shrunk
}

test "a restarted controller lets a set grow at once, even if it's still below the minimum" {
  var controller = Controller(5, 4)
  _ = controller.events_at(0s)
  controller.propose(1, 0, [0, 1], now: 1s)
  controller.restart(2s)
  controller.propose(1, 1, [0], now: 2s)
  controller.propose(1, 1, [0, 1, 2], now: 2s)
  expect controller.assignment.in_sync == Set.of([0, 1, 2])
}
