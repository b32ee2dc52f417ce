// A script sets up a cluster, and lists what happens to it.
import ./network { Fault, Span }
import ./protocol { Node, ReplicaId }
import ./replica { Config }

// A write or a read goes to the recorded leader, unless `via` names another replica.
pub type Step =
  | wait(Span)
  | write(values: List<Text>, via: ReplicaId?)
  | read(via: ReplicaId?)
  | rewind
  | crash(Node)
  | restart(Node)
  | fault(Fault)
  | heal
  | show

// `seed` decides the network's random choices.
pub data Script { config: Config, seed: u64, steps: List<Step> }
