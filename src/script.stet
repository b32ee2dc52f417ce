// A script sets up a cluster, and lists what happens to it. README.md has the format.
import time
import ./network { Fault, Percent, Span }
import ./protocol { Node, ReplicaId }
import ./replica { Config, max_replica_count }

pub type ReplicaCount = Int where 1 <= it <= max_replica_count

// A minimum's real limit is the number of replicas, which may be set after it, so `config_of` tests
// that. This bound only chooses the message: a number above it is refused as soon as it's read.
const largest_count = 0xffff_ffff

pub type Minimum = Int where 1 <= it <= largest_count

pub const default_replica_count = 3
pub const default_seed: u64 = 1

// A write or a read goes to the recorded leader, unless `via` names another replica.
pub type Step =
  | wait(Span)
  | write(values: List<Text>, via: ReplicaId?)
  | send(values: List<Text>)
  | read(via: ReplicaId?)
  | rewind
  | crash(Node)
  | restart(Node)
  | handover(ReplicaId)
  | fault(Fault)
  | heal
  | show

// `seed` decides the network's random choices.
pub data Script { config: Config, seed: u64, steps: List<Step> }

pub data Mistake { line_number: Int, message: Text }

type Problem { message: Text }

// Without a minimum, it's 2, or 1 for a single replica. Returns none if the minimum is too large.
pub fn config_of(replica_count: ReplicaCount, minimum: Minimum?) -> Config? {
  chosen = minimum else min(2, replica_count)
  if chosen > replica_count { return none }
  Config { replica_count, minimum: chosen }
}

pub fn parse(text: Str) -> Script {
  var replica_count: ReplicaCount = default_replica_count
  var minimum: Minimum? = none, minimum_line = 0
  var seed = default_seed, steps = List<Step>()
  for index, line in text.lines() {
    words = line.words().list()
    code = words[..words.find_where(word => word.starts_with("#")) else words.size]
    {
      match code {
        [] => {}
        ["replicas" | "minimum" | "seed", _] if not steps.is_empty() => fail Problem {
          message: "`{code[0]}` has to come before the first step",
        }
        ["replicas", word] =>
          replica_count = ReplicaCount(parse_count(word, max_replica_count, "{max_replica_count}"))
        ["minimum", word] => {
          minimum = Minimum(parse_count(word, largest_count, "2^32 - 1"))
          minimum_line = index + 1
        }
        ["seed", word] => seed = word.to_u64() else fail expected("a seed from 0 to 2^64 - 1", word)
        else => steps.push(parse_step(code, replica_count))
      }
    } catch problem {
      fail Mistake { line_number: index + 1, message: problem.message }
    }
  }

  config = config_of(replica_count, minimum) else fail Mistake {
    line_number: minimum_line,
    message: "the minimum is above the number of replicas, which is {replica_count}",
  }

  Script { config, seed, steps }
}

fn parse_step(words: [Str], replica_count: Size) -> Step {
  match words {
    ["wait", span] => :wait(parse_span(span))
    ["write", _, ..] => :write(texts(words[1..]), none)
    ["via", name, "write", _, ..] => :write(texts(words[3..]), parse_replica(name, replica_count))
    ["send", _, ..] => :send(texts(words[1..]))
    ["read"] => :read(none)
    ["via", name, "read"] => :read(parse_replica(name, replica_count))
    ["rewind"] => :rewind
    ["crash", name] => :crash(parse_node(name, replica_count))
    ["restart", name] => :restart(parse_node(name, replica_count))
    ["handover", name] => :handover(parse_replica(name, replica_count))
    ["isolate", name] => :fault(:isolate(parse_node(name, replica_count)))
    ["cut", first, second] => {
      (a, b) = (parse_node(first, replica_count), parse_node(second, replica_count))
      if a == b { fail Problem { message: "a cut needs two different nodes" } }
      :fault(:cut(a, b))
    }
    ["slow", name, span] => :fault(:slow(parse_node(name, replica_count), parse_span(span)))
    ["jitter", span] => :fault(:jitter(parse_span(span)))
    ["lose", percent] => :fault(:lose(parse_percent(percent)))
    ["duplicate", percent] => :fault(:duplicate(parse_percent(percent)))
    ["heal"] => :heal
    ["show"] => :show
    else => fail expected(form_of(words[0]), words.join(" "))
  }
}

table form_of(first_word: Str) -> Str {
  "replicas" or "minimum" or "seed"      => "one number after the setting's name"
  "wait" or "jitter"                     => "one time after the step's name"
  "write"                                => "`write VALUE...`"
  "send"                                 => "`send VALUE...`"
  "via"                                  => "`via REPLICA write VALUE...` or `via REPLICA read`"
  "crash" or "restart" or "isolate"      => "one node after the step's name"
  "handover"                             => "`handover REPLICA`"
  "cut"                                  => "`cut NODE NODE`"
  "slow"                                 => "`slow NODE TIME`"
  "lose" or "duplicate"                  => "one percentage after the step's name"
  "read" or "rewind" or "heal" or "show" => "nothing after the step's name"
  else                                   => "a step, such as write, wait, read or crash"
}

fn expected(what: Str, found: Str) -> Problem {
  Problem { message: "expected {what}, but found `{found}`" }
}

fn texts(words: [Str]) -> List<Text> { words.map(word => copy word) }

fn parse_count(word: Str, most: Int, most_as_text: Str) -> Int {
  claim if succeeds { 1 <= result <= most }

  if word.parse_digits(10) is some(count) and 1 <= count <= most { return Int(count) }
  fail expected("a count from 1 to {most_as_text}", word)
}

fn parse_span(word: Str) -> Span {
  problem = expected("a time such as 250ms or 2s", word)
  Span.of(time.parse_duration(word) else fail problem) else fail problem
}

fn parse_percent(word: Str) -> Percent {
  problem = expected("a percentage from 0% to 100%", word)
  Percent.of(word.strip_suffix("%")?.parse_digits(10) else fail problem) else fail problem
}

fn parse_node(word: Str, replica_count: Size) -> Node {
  if word == "controller" { :controller } else { :replica(parse_replica(word, replica_count)) }
}

fn parse_replica(word: Str, replica_count: Size) -> ReplicaId {
  claim if succeeds { result < replica_count }

  if word.strip_prefix("r")?.parse_digits(10) is some(number) and 1 <= number <= replica_count {
    return ReplicaId(number - 1)
  }

  fail expected("a replica from r1 to r{replica_count}", word)
}

pub fn replica_name(id: ReplicaId) -> Text { "r{id + 1}" }

pub fn node_name(node: Node) -> Text {
  if node is :replica(id) { replica_name(id) } else { "controller" }
}

// The lines that `parse` reads back as this script.
pub fn Script.lines(self) -> List<Text> {
  ["replicas {@config.replica_count}", "minimum {@config.minimum}", "seed {@seed}"]
    + @steps.map(step => step.line())
}

pub fn Step.line(self) -> Text {
  match self {
    :wait(span) => "wait {time.format_duration(span)}"
    :write(values, via) => "{via_prefix(via)}write {values.join(" ")}"
    :send(values) => "send {values.join(" ")}"
    :read(via) => "{via_prefix(via)}read"
    :rewind => "rewind"
    :crash(node) => "crash {node_name(node)}"
    :restart(node) => "restart {node_name(node)}"
    :handover(id) => "handover {replica_name(id)}"
    :fault(:isolate(node)) => "isolate {node_name(node)}"
    :fault(:cut(a, b)) => "cut {node_name(a)} {node_name(b)}"
    :fault(:slow(node, span)) => "slow {node_name(node)} {time.format_duration(span)}"
    :fault(:jitter(span)) => "jitter {time.format_duration(span)}"
    :fault(:lose(percent)) => "lose {percent}%"
    :fault(:duplicate(percent)) => "duplicate {percent}%"
    :heal => "heal"
    :show => "show"
  }
}

fn via_prefix(via: ReplicaId?) -> Text {
  if via is some(id) { "via {replica_name(id)} " } else { "" }
}
