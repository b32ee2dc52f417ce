// The command: it plays a given or a random script, and prints what happens and then the logs.
import cli
import io
import printf
import system
import ./chaos
import ./network { Span }
import ./replica { max_replica_count }
import ./report
import ./script { Minimum, ReplicaCount, Script }
import ./simulation { Simulation }

// Plays simulated faults on a replicated event log.
data Options {
  quiet: Bool,  // print only faults, elections, set changes, truncations and logs
  command: Command,
}

type Command =
  | play(script: cli.FileOrDash)  // play a script, or standard input for -
  | random(RandomOptions)         // play random traffic and faults

data RandomOptions {
  seed: u64 = script.default_seed,  // the same seed gives the same run
  duration: Span = 10s,  // how long the faults go on, in simulated time
  replicas: ReplicaCount = script.default_replica_count,  // how many replicas there are
  minimum: Minimum?,  // the smallest in-sync set that takes writes (2, or 1 for one replica)
  sends: Bool,  // use send for each write that has no via
  print_script: Bool,  // print the script, and don't play it
}

Options is cli.Cli { quiet as "-q --quiet", command as "COMMAND" }
RandomOptions is cli.Cli

fn main() -> u8 {
  options = cli.read<Options>("insync") catch e { return cli.report(reword_bad_replica_count(e)) }
  match options.command {
    :play(file) => play_file(file, options.quiet)
    :random(chosen) => play_random(chosen, options.quiet)
  }
}

// Every bad --replicas gets the range, which cli leaves out if the number is too large for an Int.
fn reword_bad_replica_count(take error: cli.Error) -> cli.Error {
  if error.reason is not :invalid or "{error.name}" != "--replicas" { return error }
  cli.invalid("insync", "--replicas must be 1 to {max_replica_count}")
}

fn play_file(file: cli.FileOrDash, is_quiet: Bool) -> u8 {
  bytes = io.reader_or_stdin(file.path()).read_all() catch e { return io.report(2, "insync: {e}") }
  text = bytes.utf8() else return io.report(2, "insync: the script isn't UTF-8")
  parsed = script.parse(text) catch mistake {
    message = system.unquoted_line(mistake.message)
    return io.report(2, "insync: line {mistake.line_number}: {message}")
  }

  play(parsed, is_quiet)
  0
}

fn play_random(options: RandomOptions, is_quiet: Bool) -> u8 {
  config = script.config_of(options.replicas, options.minimum)
    else return cli.report(cli.invalid("insync", "--minimum is above --replicas"))
  var made = chaos.random_script(config, options.seed, options.duration)
  if options.sends { made = chaos.with_sends(made) }
  if options.print_script { print_lines(made.lines()) } else { play(made, is_quiet) }
  0
}

fn play(played: Script, is_quiet: Bool) {
  var running = Simulation(played.config, played.seed)
  print_entries(edit running, is_quiet)
  for step in played.steps {
    running.play(step)
    print_entries(edit running, is_quiet)
    if step is :show { print_lines([""] + report.state_lines(running) + [""]) }
  }

  print_lines([""] + report.state_lines(running))
}

fn print_entries(edit running: Simulation, is_quiet: Bool) {
  shown = running.take_entries().filter(entry => not is_quiet or report.is_major(entry.happening))
  print_lines(shown.filter_map(entry => report.entry_line(entry)))
}

// A record's value comes from the script, and mustn't be able to control the terminal.
fn print_lines(lines: [Text]) {
  for line in lines { Console.print(printf.replace_control_chars(line)) }
}
