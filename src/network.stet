// The simulated network. It decides when and whether each packet arrives, but only handles their
// numbers, so it can't change or forge one.
import random
import ./cluster { PacketId }
import ./protocol { Node, Time }

const base_delay = 2ms

pub type Percent = Int where 0 <= it <= 100
pub type Span = Duration where it >= 0s, "can't be negative"

pub type Fault =
  | isolate(Node)     // Nothing reaches this node or leaves it.
  | cut(Node, Node)   // Nothing passes between these two.
  | slow(Node, Span)  // Each packet to or from this node takes this much longer.
  | jitter(Span)      // Each packet takes up to this much longer, so packets overtake each other.
  | lose(Percent)
  | duplicate(Percent)

data Faults {
  isolated: Set<Node> = Set(),
  cuts: Set<(Node, Node)> = Set(),
  slowness: Map<Node, Duration> = Map(),
  jitter: Span = 0s,
  loss: Percent = 0,
  duplication: Percent = 0,
}

pub data Transit { packet_id: PacketId, from: Node, to: Node }

data Scheduled { at: Time, transit: Transit, is_last: Bool }

// A packet at the end of its trip. Unless `is_last` is set, a duplicate is still to come.
pub data Arrival { at: Time, packet_id: PacketId, is_lost: Bool, is_last: Bool }

pub type Network { rng: random.Rng, faults: Faults = Faults {}, queue: Heap<Scheduled> = Heap() }

pub fn Network.new(seed: u64) -> Network { Network { rng: random.new(seed) } }

pub fn Network.inject(edit self, fault: Fault) {
  match fault {
    :isolate(node) => @faults.isolated.add(node)
    :cut(a, b) => @faults.cuts.extend([(a, b), (b, a)])
    :slow(node, delay) => @faults.slowness[node] = delay
    :jitter(most) => @faults.jitter = most
    :lose(percent) => @faults.loss = percent
    :duplicate(percent) => @faults.duplication = percent
  }
}

// Ends every fault. Packets that are already on their way keep their delays.
pub fn Network.heal(edit self) { @faults = Faults {} }

pub fn Network.carry(edit self, transit: Transit, now: Time) {
  is_duplicated = @rng.below(100) < @faults.duplication
  @schedule(transit, now, is_last: not is_duplicated)
}

// The next packet that's due by `deadline`. It's lost if its link is down as it arrives.
pub fn Network.next_arrival(edit self, deadline: Time) -> Arrival? {
  if (try @queue.peek()).at > deadline { return none }
  Scheduled { at, transit, is_last } = try @queue.pop(is_earlier)
  if not is_last { @schedule(transit, at, is_last: true) }
  is_lost = @is_cut(transit.from, transit.to) or @rng.below(100) < @faults.loss
  Arrival { at, packet_id: transit.packet_id, is_lost, is_last }
}

fn Network.schedule(edit self, transit: Transit, now: Time, is_last: Bool) {
  slowness =
    (@faults.slowness.get(transit.from) else 0s) + (@faults.slowness.get(transit.to) else 0s)
  jitter = @rng.between(0, @faults.jitter.micros()) * 1us
  @queue.push(Scheduled { at: now + base_delay + slowness + jitter, transit, is_last }, is_earlier)
}

fn Network.is_cut(self, from: Node, to: Node) -> Bool {
  @faults.isolated.has(from) or @faults.isolated.has(to) or @faults.cuts.has((from, to))
}

fn is_earlier(a: Scheduled, b: Scheduled) -> Bool {
  (a.at, a.transit.packet_id) < (b.at, b.transit.packet_id)
}
