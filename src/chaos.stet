// Makes up a script of traffic and faults from a seed.
import random
import ./network { Fault, Percent, Span }
import ./protocol { Node, ReplicaId }
import ./replica { Config }
import ./script { Script, Step }

// Long enough for the slowest packet to arrive, and for the set to recover.
const settling_time = 5s

type Author {
  rng: random.Rng,
  replica_count: Size,
  steps: List<Step> = [],
  crashed: Set<Node> = Set(),
  write_count: Size = 0,
}

// The faults go on for `duration`. Then everything recovers, and the consumer reads the whole log.
pub fn random_script(config: Config, seed: u64, duration: Span) -> Script {
  // The network draws from `random.new(seed)`, so this takes a stream of its own.
  var author = Author { rng: random.stream(seed, 1), replica_count: config.replica_count }
  var left: Duration = duration
  while left > 0s {
    author.act()
    pause = min(author.span(20, 200), Span(left))
    author.steps.push(:wait(pause))
    left -= pause
  }

  author.recover()
  author.steps.extend([:wait(settling_time), :rewind, :read(none)])
  Script { config, seed, steps: take author.steps }
}

// The same script, with a send for each write that goes to the recorded leader.
pub fn with_sends(made: Script) -> Script {
  steps: List<Step> =
    made.steps.map(step => if step is :write(values, none) { :send(values) } else { step })
  Script { ..made, steps }
}

fn Author.act(edit self) {
  match @rng.below(100) {
    0..=49 => @write(none)
    50..=54 => @write(@replica())
    55..=74 => @steps.push(:read(none))
    75..=77 => @steps.push(:read(@replica()))
    78..=81 => {
      node = @node()
      if @crashed.add(node) { @steps.push(:crash(node)) }
    }
    82..=83 => @restart(@node())
    84..=93 => @steps.push(:fault(@fault()))
    else => @recover()
  }
}

// Each value is different, so a record can be followed through the output.
fn Author.write(edit self, via: ReplicaId?) {
  @write_count += 1
  @steps.push(:write(["v{@write_count}"], via))
}

fn Author.restart(edit self, node: Node) {
  @crashed.swap_remove(node)
  @steps.push(:restart(node))
}

fn Author.recover(edit self) {
  @steps.push(:heal)
  for node in @crashed.keys() { @restart(node) }
}

fn Author.fault(edit self) -> Fault {
  match @rng.below(10) {
    0..=2 => :isolate(@node())
    3..=4 => {
      (a, b) = (Node.replica(@replica()), @node())
      :cut(a, if a == b { :controller } else { b })
    }
    5..=6 => :slow(@node(), @span(20, 1500))
    7 => :jitter(@span(10, 100))
    8 => :lose(Percent(@rng.between(5, 40)))
    else => :duplicate(Percent(@rng.between(5, 40)))
  }
}

fn Author.replica(edit self) -> ReplicaId { ReplicaId(@rng.below(@replica_count)) }

fn Author.node(edit self) -> Node {
  if @rng.below(8) == 0 { :controller } else { :replica(@replica()) }
}

fn Author.span(edit self, low_ms: Int, high_ms: Int) -> Span {
  Span(@rng.between(low_ms, high_ms) * 1ms)
}
