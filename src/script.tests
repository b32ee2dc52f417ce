const every_step = """
  replicas 4
  minimum 3
  seed 7
  wait 250ms
  write a b
  via r4 write c
  send d d
  read
  via r1 read
  rewind
  crash controller
  restart r2
  handover r4
  isolate r3
  cut r1 controller
  slow r2 2s
  jitter 30ms
  lose 10%
  duplicate 100%
  heal
  show
  """

fn mistake_in(text: Str) -> Text {
  _ = parse(text) catch mistake { return "{mistake.line_number}: {mistake.message}" }
  "none"
}

test "every step is written as it was read" {
  script = parse(every_step)
  expect script.config == Config { replica_count: 4, minimum: 3 } and script.seed == 7
  expect script.steps[..3] == [:wait(250ms), :write(["a", "b"], none), :write(["c"], 3)]
  expect script.lines().join("\n") == every_step
}

test "comments and blank lines are skipped, and settings have defaults" {
  expect parse("# a note\r\n\n  write a#1   # another\n").lines()
    == ["replicas 3", "minimum 2", "seed 1", "write a#1"]
  expect parse("replicas 1").config.minimum == 1
  expect parse("minimum 5\nreplicas 5").config.minimum == 5
}

test mistake_in {
  "heal\nexplode"       => "2: expected a step, such as write, wait, read or crash, but found `explode`"
  "write"               => "1: expected `write VALUE...`, but found `write`"
  "send"                => "1: expected `send VALUE...`, but found `send`"
  "via r1 send a"       => "1: expected `via REPLICA write VALUE...` or `via REPLICA read`, but found `via r1 send a`"
  "heal r1"             => "1: expected nothing after the step's name, but found `heal r1`"
  "handover"            => "1: expected `handover REPLICA`, but found `handover`"
  "handover r1 r2"      => "1: expected `handover REPLICA`, but found `handover r1 r2`"
  "handover r4"         => "1: expected a replica from r1 to r3, but found `r4`"
  "crash r4"            => "1: expected a replica from r1 to r3, but found `r4`"
  "via r0 read"         => "1: expected a replica from r1 to r3, but found `r0`"
  "cut r1 r1"           => "1: a cut needs two different nodes"
  "cut r1 r01"          => "1: a cut needs two different nodes"
  "wait -1s"            => "1: expected a time such as 250ms or 2s, but found `-1s`"
  "wait soon"           => "1: expected a time such as 250ms or 2s, but found `soon`"
  "lose 101%"           => "1: expected a percentage from 0% to 100%, but found `101%`"
  "replicas 0"          => "1: expected a count from 1 to 1000, but found `0`"
  "replicas 1000"       => "none"
  "replicas 1001"       => "1: expected a count from 1 to 1000, but found `1001`"
  "replicas 4294967295" => "1: expected a count from 1 to 1000, but found `4294967295`"
  "minimum 0"           => "1: expected a count from 1 to 2^32 - 1, but found `0`"
  "minimum 1001"        => "1: the minimum is above the number of replicas, which is 3"
  "seed -1"             => "1: expected a seed from 0 to 2^64 - 1, but found `-1`"
  "\nminimum 4"         => "2: the minimum is above the number of replicas, which is 3"
  "read\nseed 2"        => "2: `seed` has to come before the first step"
}
