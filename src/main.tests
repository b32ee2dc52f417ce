// These tests run the real main on a simulated machine.
import server/scenarios { CommandResult, run_command, write_file }

const examples = embed "../examples/"
const expected_outputs = embed "../test/expected/"
const readme: [u8] = embed "../README.md"

fn with_tool(scene: fn()) { scenarios.run(main, autostart: false, scene) }

test "each example prints what's expected" with scenarios {
  expect examples.map(((name, _)) => name) == expected_outputs.map(((name, _)) => name)
  at = each(0..examples.size)
  with_tool(() => {
    write_file("script", examples[at].1)
    expect run_command("play script")
      == CommandResult { stdout: expected_outputs[at].1.utf8_lossy() }
  })
}

test "the README shows its example's whole script, and all that it prints" {
  files = each(examples, expected_outputs)
  (_, contents) = files.first_where(((name, _)) => name == "cut-off-leader.txt")
    else panic("the example is missing")
  text = contents.utf8_lossy()
  indented = text.lines().map(line => if line.is_empty() { "" } else { "    {line}" })
  expect readme.contains("\n\n{indented.join("\n")}\n\n")
}

test "a quiet run leaves out the traffic" with scenarios {
  input = "replicas 2\nminimum 1\ncrash r2\nwrite a\nwait 2s\nread\ncrash controller"
  expected = """
       0.000s  controller  elects r1 for epoch 1, from \{r1 r2}
       0.100s  script      >>> crash r2
       1.102s  controller  changes the in-sync set from \{r1 r2} to \{r1}
       2.100s  script      >>> crash controller

    At 2.100s: epoch 1, leader r1, in sync \{r1}, minimum 1 (the controller is down)
      r1: leading in epoch 1, 1 record, 1 committed
          offset 0, epoch 1: a
      r2: down in epoch 1, 0 records, 0 committed

    """
  with_tool(() => {
    expect run_command("play - -q", input: input) == CommandResult { stdout: expected }
  })
}

test "a quiet run keeps the tally of sends, and leaves out their other lines" with scenarios {
  input = "send a\nwait 100ms\ncrash controller\ncrash r1\nsend b\nwait 2s\nsend c\nwait 500ms"
  expected = """
       0.000s  controller  elects r1 for epoch 1, from \{r1 r2 r3}
       0.200s  script      >>> crash controller
       0.200s  script      >>> crash r1

    At 2.700s: epoch 1, leader r1, in sync \{r1 r2 r3}, minimum 2 (the controller is down)
      r1: down in epoch 1, 1 record, 1 committed
          offset 0, epoch 1: a
      r2: following r1 in epoch 1, 1 record, 1 committed
          the same log as r1
      r3: following r1 in epoch 1, 1 record, 1 committed
          the same log as r1
      sends: 1 acknowledged, 2 waiting, longest wait 2.500s

    """
  with_tool(() => {
    expect run_command("play --quiet -", input: input) == CommandResult { stdout: expected }
  })
}

test "a leader has at most 3,000 values in hand, and a larger send goes alone" with scenarios {
  (a, d) = (List.filled(2999, "a").join(" "), List.filled(3001, "d").join(" "))
  with_tool(() => {
    output =
      run_command("play -", input: "send {a}\nsend b\nsend c\nsend {d}\nsend e\nwait 2s").stdout
    expect output.lines().filter(line => line.contains("send")) == [
      "   0.100s  r1          appends [{a}] at offsets 0-2998 for send 1",
      "   0.100s  r1          appends [b] at offset 2999 for send 2",
      "   0.720s  producer    send 1 acknowledged: [{a}] at offsets 0-2998",
      "   0.720s  producer    send 2 acknowledged: [b] at offset 2999",
      "   0.720s  r1          appends [c] at offset 3000 for send 3",
      "   0.760s  producer    send 3 acknowledged: [c] at offset 3000",
      "   0.760s  r1          appends [{d}] at offsets 3001-6001 for send 4",
      "   1.400s  producer    send 4 acknowledged: [{d}] at offsets 3001-6001",
      "   1.400s  r1          appends [e] at offset 6002 for send 5",
      "   1.440s  producer    send 5 acknowledged: [e] at offset 6002",
      "  sends: 5 acknowledged, 0 waiting, longest wait 1.340s",
    ]
  })
}

test "the tally's counts have commas" with scenarios {
  input = "send a\n".repeat(1200) + "wait 1s\ncrash r1\n" + "send b\n".repeat(1000)
  with_tool(() => {
    expect run_command("play - -q", input: input).stdout
      .ends_with("\n  sends: 1,200 acknowledged, 1,000 waiting, longest wait 0.260s\n")
  })
}

test "refusals say why, and a truncation names an epoch that the leader lacks" with scenarios {
  input = "via r2 write x\nvia r2 read\nwrite a\ncrash r1\nread\nwait 1s\nrestart r1\nwait 1s"
  with_tool(() => {
    output = run_command("play -", input: input).stdout
    expect output.contains("producer    [x] refused: r2 isn't leading\n")
    expect output.contains("consumer    can't read: r2 isn't leading\n")
    expect output.contains("consumer    can't read: r1 is down\n")
    expect output.contains("truncates [a] at offset 0: the leader has nothing from epoch 1\n")
  })
}

test "a long log wraps, and a value can't control the terminal" with scenarios {
  with_tool(() => {
    output = run_command("play - -q", input: "write{" abcdefghi".repeat(9)} \u{1b}[2J").stdout
    expect output.contains("\n      offset 7, epoch 1: abcdefghi abcdefghi \u{fffd}[2J\n")
  })
}

test "a bad script or command line exits with 2, and plays nothing" with scenarios {
  with_tool(() => {
    expect run_command("play -", input: "write a\ncrash r9") == CommandResult {
      exit_code: 2,
      stderr: "insync: line 2: expected a replica from r1 to r3, but found `r9`\n",
    }

    expect run_command("play x")
      == CommandResult { exit_code: 2, stderr: "insync: \"x\": no such file or folder\n" }
    write_file("binary", [u8(0xff)])
    expect run_command("play binary")
      == CommandResult { exit_code: 2, stderr: "insync: the script isn't UTF-8\n" }
    expect run_command("").exit_code == 2
  })
}

test "a send with no value or with via is a mistake, and nothing is played" with scenarios {
  with_tool(() => {
    input = "send a\n{each("send", "send # a", "via r1 send a")}"
    expect run_command("play -", input: input) is CommandResult { exit_code: 2, stdout: "", .. }
  })
}

test "a random run is the same as playing its script, and depends on its seed" with scenarios {
  with_tool(() => {
    options = "--seed 5 --duration 3s --replicas 4 --minimum 3"
    printed = run_command("random {options} --print-script").stdout
    expect printed.starts_with("replicas 4\nminimum 3\nseed 5\n")
    expect run_command("random {options}") == run_command("play -", input: printed)
    expect run_command("random --seed 1").stdout != run_command("random --seed 2").stdout
  })
}

test "random --sends makes a send of each write that has no via" with scenarios {
  expected = """
    replicas 3
    minimum 2
    seed 7
    read
    wait 123ms
    via r1 write v1
    wait 123ms
    heal
    wait 125ms
    read
    wait 107ms
    crash r3
    wait 95ms
    heal
    restart r3
    wait 151ms
    crash r3
    wait 199ms
    send v2
    wait 75ms
    send v3
    wait 77ms
    read
    wait 60ms
    send v4
    wait 180ms
    via r1 write v5
    wait 186ms
    send v6
    wait 87ms
    send v7
    wait 154ms
    lose 14%
    wait 158ms
    read
    wait 100ms
    heal
    restart r3
    wait 5s
    rewind
    read

    """
  with_tool(() => {
    options = "--seed 7 --duration 2s --sends"
    expect run_command("random {options} --print-script") == CommandResult { stdout: expected }
    expect run_command("random {options}") == run_command("play -", input: expected)
  })
}

test "random's options are checked" with scenarios {
  with_tool(() => {
    options = each("--replicas 0", "--minimum 0", "--minimum 4", "--duration -1s", "--seed -1")
    expect run_command("random {options}") is CommandResult { exit_code: 2, stdout: "", .. }
  })
}

fn expect_too_many(refused: CommandResult) {
  expect refused.exit_code == 2 and refused.stdout == "" and refused.stderr.contains("1 to 1000")
}

test "over 1000 replicas is a mistake, and no script is played or printed" with scenarios {
  count = each("1001", "100000", "4294967295", "4294967296", "99999999999999999999")
  with_tool(() => {
    expect_too_many(run_command("random --replicas {count} --print-script"))
    expect_too_many(run_command("random --replicas {count}"))
    expect_too_many(run_command("play -", input: "replicas {count}\nwrite a\n"))
  })
}

test "a minimum over 1000 is only said to be above the number of replicas" with scenarios {
  with_tool(() => {
    expect run_command("play -", input: "replicas 2\nminimum 1001\nwrite a\n") == CommandResult {
      exit_code: 2,
      stderr: "insync: line 2: the minimum is above the number of replicas, which is 2\n",
    }
  })
}

test "a write that times out doesn't say that its leader stopped leading" with scenarios {
  with_tool(() => {
    output = run_command("play -", input: "write a\nisolate r1\nwait 4s").stdout
    expect output.contains("  r1: leading in epoch 1,")
    expect output.contains("producer    [a] at offset 0 unconfirmed: r1 was replaced\n")
  })
}

test "a leader that handed over takes over again from a bad one" with scenarios {
  input = "cut r2 r1\ncut r2 r3\nwait 100ms\nhandover r2\nwait 3s\nhandover r1\n"
  expected = """
       0.000s  controller  elects r1 for epoch 1, from \{r1 r2 r3}
       0.100s  script      >>> cut r2 r1
       0.100s  script      >>> cut r2 r3
       0.200s  script      >>> handover r2
       0.200s  controller  elects r2 for epoch 2, from \{r1 r2 r3}
       1.260s  controller  elects r1 for epoch 3, from \{r1 r2 r3}
       2.282s  controller  changes the in-sync set from \{r1 r2 r3} to \{r1 r3}
       3.200s  script      >>> handover r1
       3.200s  operator    can't hand over to r1: r1 is already the leader

    At 3.200s: epoch 3, leader r1, in sync \{r1 r3}, minimum 2
      r1: leading in epoch 3, 0 records, 0 committed
      r2: following r1 in epoch 3, 0 records, 0 committed
      r3: following r1 in epoch 3, 0 records, 0 committed

    """
  with_tool(() => {
    expect run_command("play --quiet -", input: input) == CommandResult { stdout: expected }
  })
}

test "a handover to the controller is a mistake, and nothing is played" with scenarios {
  with_tool(() => {
    expect run_command("play -", input: "write a\nhandover controller\n") == CommandResult {
      exit_code: 2,
      stderr: "insync: line 2: expected a replica from r1 to r3, but found `controller`\n",
    }
  })
}

test "a handover gets through any fault, and a quiet run keeps its lines" with scenarios {
  fault = each("isolate controller", "lose 100%", "slow controller 1m")
  with_tool(() => {
    output = run_command("play -q -", input: "{fault}\nhandover r2\nhandover r2").stdout
    expect output.lines()[2..6] == [
      "   0.100s  script      >>> handover r2",
      "   0.100s  controller  elects r2 for epoch 2, from \{r1 r2 r3}",
      "   0.100s  script      >>> handover r2",
      "   0.100s  operator    can't hand over to r2: r2 is already the leader",
    ]
  })
}
