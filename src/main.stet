// The `meters` command, which drives a simulated cluster of meter controllers.
import cli
import io
import system
import ./events { Journal }
import ./network { Conditions, Delay, LossPercent }
import ./report { Report }
import ./rounds { ClusterSize }
import ./scenario { Step }
import ./script
import ./simulation { Setup }
import ./storm { Storm }

// Simulates meter controllers that share a tariff, and shows how they recover from corruption.
data Options {
  controllers: ClusterSize = 5,  // how many there are
  seed: u64 = 1,                 // the same seed gives the same run
  loss: LossPercent = 10,        // the percentage of messages that are lost
  delay: Delay = 5,              // the most ticks that a message takes
  patrol: Size = 0,              // the ticks between the writer's patrols, or 0 for none
  quiet: Bool,                   // print only the summary
  command: Command,
}

type Command =
  | storm(Storm)                  // corrupt a busy cluster, and watch it recover
  | play(script: cli.FileOrDash)  // follow a script, or standard input for -

Options is cli.Cli {
  controllers as "-n --controllers",
  patrol as "--patrol TICKS",
  quiet as "-q --quiet",
  command as "COMMAND"
}

type BadInput { message: Text }

fn read_script(file: cli.FileOrDash, controllers: ClusterSize) -> List<Step> {
  bytes = io.reader_or_stdin(file.path()).read_all() catch e { fail BadInput { message: "{e}" } }
  text = bytes.utf8() else fail BadInput { message: "the script isn't UTF-8" }
  script.parse(text, controllers) catch mistake {
    fail BadInput { message: "line {mistake.line}: {mistake.problem.message}" }
  }
}

fn steps_for(options: Options) -> List<Step> {
  match options.command {
    :storm(storm) => storm.steps(options.controllers, options.seed)
      else fail BadInput { message: "there are only {options.controllers} controllers to corrupt" }
    :play(file) => read_script(file, options.controllers)
  }
}

// Prints the summary, and returns the exit code.
fn conclude(output: Report, writes_asked: i128) -> u8 {
  claim result == if output.has_broken_trust() { 1 } else { 0 }

  output.print_summary(writes_asked)
  if output.has_broken_trust() { 1 } else { 0 }
}

fn main() -> u8 {
  // No known input makes a trustworthy read fail, so no test of the command could show this.
  claim after scenario.play returned _ { conclude called }
  claim every conclude returned code { result == code }

  options = cli.read<Options>("meters") catch e { return cli.report(e) }
  steps = steps_for(options) catch e {
    return io.report(2, "meters: {system.unquoted_line(e.message)}")
  }

  conditions = Conditions { max_delay: options.delay, loss: options.loss }
  setup = Setup {
    controllers: options.controllers,
    conditions,
    seed: options.seed,
    patrol: options.patrol,
  }

  var output = Report(not options.quiet, shows_repairs: options.patrol > 0)
  with Journal = edit output { scenario.play(setup, steps) }
  conclude(output, scenario.writes_asked(steps))
}
