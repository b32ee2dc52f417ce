import random

// A controller of three replicas, which has elected replica 0 for epoch 1.
fn started() -> Controller {
  var controller = Controller(3, 2)
  _ = controller.events_at(0s)
  controller
}

fn Controller.events_at(edit self, now: Time) -> List<Event> {
  var events = List<Event>()
  _ = @tick(now, edit events)
  events
}

// A replica that has stayed up answers a ping, in the latest epoch.
fn Controller.hear(edit self, replica: ReplicaId, ping_sent_at: Time, has_reply: Bool = true) {
  (epoch, is_leading) = (@assignment.epoch, replica == @assignment.leader)
  @on_heartbeat(Heartbeat { replica, epoch, is_leading, has_reply, was_idle: false, ping_sent_at })
}

// The first leader answers a ping, and says that it no longer leads.
fn Controller.hear_resignation(edit self, ping_sent_at: Time) {
  @on_heartbeat(Heartbeat {
    replica: 0,
    epoch: 1,
    is_leading: false,
    has_reply: false,
    was_idle: false,
    ping_sent_at,
  })
}

fn Controller.propose(
  edit self,
  epoch: Size,
  version: Size,
  members: [ReplicaId],
  now: Time = 0s,
  is_withdrawn: Bool = false,
) {
  var events = List<Event>()
  proposal = Proposal { epoch, version, in_sync: Set.of(members), is_withdrawn }
  @on_proposal(proposal, now, edit events)
}

test "the first tick elects the first replica, with everyone in sync" {
  expect started().assignment
    == Assignment { epoch: 1, leader: 0, version: 0, in_sync: Set.of([0, 1, 2]) }
}

test "a leader keeps its place for exactly one session" {
  var controller = started()
  controller.hear(2, 190ms)
  expect controller.events_at(200ms).is_empty()
  expect controller.events_at(201ms) is [:elected(Assignment { epoch: 2, leader: 2, .. })]
}

test "a replica outside the set isn't elected, even if no member answers" {
  var controller = started()
  controller.propose(1, 0, [0, 1])
  controller.hear(2, 1s)
  expect controller.events_at(1s) is [:no_candidate(_)]
  expect controller.events_at(1.1s).is_empty()
  controller.hear(1, 1.1s)
  expect controller.events_at(1.2s) is [:elected(Assignment { epoch: 2, leader: 1, .. })]
}

test "a leader that restarted gets a new epoch" {
  var controller = started()
  controller.hear_resignation(10ms)
  expect controller.events_at(20ms) is [:elected(Assignment { epoch: 2, leader: 0, .. })]
}

test "a proposal that's out of date, or leaves out the leader, is ignored" {
  var controller = started()
  controller.propose(1, 0, [0, 1])
  recorded = Assignment { epoch: 1, leader: 0, version: 1, in_sync: Set.of([0, 1]) }
  expect controller.assignment == recorded
  controller.propose(1, 0, [0, 2])
  controller.propose(0, 1, [0, 2])
  controller.propose(1, 1, [1, 2])
  expect controller.assignment == recorded
}

test "a restarted controller keeps its record, and waits a session before it elects" {
  var controller = started()
  controller.restart(5s)
  expect controller.events_at(5.1s).is_empty()
  expect controller.assignment == started().assignment
}

// The leader answers a ping, and each follower answers it once for each of `replies`, which say
// whether the leader has answered a fetch.
fn Controller.hear_all(edit self, ping_sent_at: Time, replies: [Bool]) {
  @hear(@assignment.leader, ping_sent_at)
  for replica in 0..3 {
    if replica == @assignment.leader { continue }
    for has_reply in replies { @hear(replica, ping_sent_at, has_reply) }
  }
}

// There are pings for 2 s, and `replies` gives the followers' answers to each, by how long before
// the end it's sent. Then the leader asks to drop them both, and this is what's recorded after a
// tick.
fn record_after(replies: fn(Duration) -> List<Bool>) -> Assignment {
  var controller = started()
  for tick in 1..=100 { controller.hear_all(20ms * tick, replies(2s - 20ms * tick)) }
  controller.propose(1, 0, [0], now: 2s)
  _ = controller.events_at(2s)
  controller.assignment
}

// The followers go unanswered for `length`, until `ago` before the end.
fn record_after_neglect(length: Duration, ago: Duration) -> Assignment {
  record_after(age => [not (ago <= age < ago + length)])
}

const held_back = Assignment { epoch: 1, leader: 0, version: 0, in_sync: Set.of([0, 1, 2]) }
const replaced = Assignment { epoch: 2, leader: 1, version: 0, in_sync: Set.of([0, 1, 2]) }

test "a leader that asks for too small a set gives way only after 500 ms of neglect" {
  expect record_after_neglect(500ms, ago: 0s) == held_back
  expect record_after_neglect(500ms, ago: 20ms) == held_back
  expect record_after_neglect(520ms, ago: 0s) == replaced
}

test "too small a set is held back while the followers are up, however well they're served" {
  expect record_after_neglect(0ms, ago: 0s) == held_back
}

// An outage of 520 ms is all within the last second for 480 ms more.
test "neglect counts against the leader for 500 ms after it ends" {
  expect record_after_neglect(520ms, ago: 500ms) == replaced
  expect record_after_neglect(520ms, ago: 980ms) == replaced
  expect record_after_neglect(520ms, ago: 1s) == held_back
}

test "short outages are neglect once they add up to over 500 ms within a second" {
  expect record_after(age => [age.ms() % 40 == 0]) == held_back
  expect record_after(age => [age.ms() % 40 == 0 and age != 40ms]) == replaced
  expect record_after(age => [not (20ms <= age < 520ms or age == 1s)]) == replaced
  expect record_after(age => [not (20ms <= age < 520ms or age == 1020ms)]) == held_back
}

test "a ping that's answered again adds nothing, and is served if either answer says so" {
  expect record_after(age => List.filled(3, age.ms() % 40 == 0)) == held_back
  expect record_after(age => List.filled(3, age.ms() % 60 == 0)) == replaced
  replies: List<Bool> = each([true, false], [false, true])
  expect record_after(_ => replies) == held_back
}

test "a ping that a follower didn't answer adds nothing" {
  expect record_after(age => if age.ms() % 200 < 40 { [age.ms() % 200 == 0] } else { [] })
    == held_back
}

test "the total starts afresh at an election or a restart, even if old answers are still coming" {
  var controller = started()
  for tick in 1..=25 { controller.hear_all(20ms * tick, [false]) }
  if each(false, true) {
    controller.restart(520ms)
  } else {
    controller.hear_resignation(500ms)
    expect controller.events_at(520ms) is [:elected(_)]
  }

  for tick in 1..=51 { controller.hear_all(20ms * tick, [false]) }
  for tick in 52..=65 { controller.hear_all(20ms * tick, [true]) }
  Assignment { epoch, leader, .. } = copy controller.assignment
  controller.propose(epoch, 0, [leader], now: 1.3s)
  expect controller.events_at(1.3s).is_empty() and controller.assignment.in_sync.size == 3
}

// This keeps every ping, and works the rule out afresh from them. No follower is ever away for
// long.
test "a leader gives way just when some second that ended lately had over 500 ms unserved" (
  seed: u32,
) {
  var rng = random.new(seed), answers = Map<Duration, List<Bool>>()
  served_percent = rng.between(30, 60)
  for tick in 0..100 {
    count = if tick % 5 == 0 { rng.between(1, 2) } else { min(rng.below(8), 2) }
    is_served = tick % 10 == 0 or rng.below(100) < served_percent
    var replies = List.filled(Size(count), false)
    if is_served and count > 0 { replies[rng.below(count)] = true }
    answers[20ms * tick] = replies
  }

  // The second may end with any ping that was answered. An answer that a later one takes back
  // counts until then.
  is_neglected = answers.any((end, last) => {
    earlier = answers.count(
      (age, replies) => end < age < end + 1s and not replies.is_empty() and not replies.has(true)
    )
    end <= 500ms
      and last.first() is some(is_served)
      and earlier + (if is_served { 0 } else { 1 }) > 25
  })

  expect record_after(age => answers[age]) == if is_neglected { replaced } else { held_back }
}

test "a restarted controller lets a set grow at once, even if it's still below the minimum" {
  var controller = Controller(5, 4)
  _ = controller.events_at(0s)
  for tick in 1..=50 { controller.hear(0, 20ms * tick) }
  controller.propose(1, 0, [0, 1], now: 1s)
  controller.restart(2s)
  controller.propose(1, 1, [0], now: 2s)
  controller.propose(1, 1, [0, 1, 2], now: 2s)
  expect controller.assignment.in_sync == Set.of([0, 1, 2])
}

fn Controller.events_of_handover(edit self, id: ReplicaId, now: Time) -> List<Event> {
  var events = List<Event>()
  @hand_over(id, now, edit events)
  events
}

test "a handover elects the member that it names, though another answered later" {
  var controller = started()
  controller.hear(1, 180ms)
  expect controller.events_of_handover(2, 200ms)
    == [:elected(Assignment { epoch: 2, leader: 2, version: 0, in_sync: Set.of([0, 1, 2]) })]
}

test "a handover that can't go ahead gives the first reason, and changes nothing" {
  var controller = started()
  controller.propose(1, 0, [0, 1])
  before = copy controller
  expect controller.events_of_handover(0, each(200ms, 201ms)) fails :already_leader
  expect controller.events_of_handover(each(1, 2), 201ms) fails :not_answering
  expect controller.events_of_handover(2, 200ms) fails :not_in_sync
  expect controller == before
}

test "a restarted controller takes every member to be answering for one session" {
  var controller = started()
  controller.restart(5s)
  expect controller.events_of_handover(1, 5200ms) is [:elected(_)]
  expect controller.events_of_handover(2, 5201ms) fails :not_answering
}

test "a leader that's handed its place isn't blamed for the last one's neglect" {
  var controller = started()
  for tick in 1..=50 { controller.hear_all(20ms * tick, [false]) }
  _ = controller.events_of_handover(1, 1s)
  controller.propose(2, 0, [1], now: 1s)
  expect controller.events_at(1s).is_empty()
}

// The leader neglects its followers for the second after `start`, and then asks to drop them both.
fn Controller.leader_after_neglect(edit self, start: Time) -> ReplicaId {
  for tick in 1..=50 { @hear_all(start + 20ms * tick, [false]) }
  @propose(@assignment.epoch, 0, [@assignment.leader], now: start + 1s)
  _ = @events_at(start + 1s)
  @assignment.leader
}

test "a leader that handed over can take over again" {
  var controller = started()
  _ = controller.events_of_handover(1, 0s)
  expect controller.leader_after_neglect(0s) == 0
}

test "a leader that gave way can be named, but no handover gives it another try" {
  var controller = started()
  expect controller.leader_after_neglect(0s) == 1
  if each(false, true) { _ = controller.events_of_handover(0, 1s) }
  _ = controller.events_of_handover(2, 1s)
  expect controller.leader_after_neglect(1s) == 1
}

test "a request that's withdrawn leaves the set as it was, and no late copy of it counts" {
  var controller = started()
  for tick in 1..=50 { controller.hear_all(20ms * tick, [true]) }
  controller.propose(1, 0, [0], now: 1s)
  controller.propose(1, 0, [0], now: 1s, is_withdrawn: true)
  expect controller.assignment == Assignment { ..held_back, version: 1 }

  // Nor is the leader taken to be short any more, so neglect alone doesn't replace it.
  for tick in 51..=100 { controller.hear_all(20ms * tick, [false]) }
  controller.propose(1, 0, [0], now: 2s)
  expect controller.events_at(2s).is_empty() and controller.assignment.in_sync.size == 3
}

test "a neglectful leader can't keep its place by withdrawing its request" {
  var controller = started()
  for tick in 1..=50 { controller.hear_all(20ms * tick, [false]) }
  controller.propose(1, 0, [0], now: 1s, is_withdrawn: true)
  _ = controller.events_at(1s)
  expect controller.assignment == replaced
}

// Only the leader answers these pings. At 2 s it asks to drop both followers.
fn set_size_after(pings: [Time]) -> Int {
  var controller = started()
  for ping in pings { controller.hear(0, ping) }
  controller.propose(1, 0, [0], now: 2s)
  controller.assignment.in_sync.size
}

test "silent followers are only dropped below the minimum once the leader has answered nine pings" {
  first = each(20ms, 1820ms)
  expect set_size_after([]) == 3 and set_size_after(List.filled(20, first)) == 3
  expect set_size_after(List.filled_by(8, n => first + 20ms * n)) == 3
  expect set_size_after(List.filled_by(9, n => first + 20ms * n)) == 1
}
