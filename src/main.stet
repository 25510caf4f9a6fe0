// The command: reads the options, runs the simulation and prints the report.
import cli
import ./calculation { Calculation }
import ./cluster { NodeCount, Setup }
import ./network { Conditions, Delay, Percent }
import ./report

// Runs a recursive calculation on simulated nodes that steal work from each other.
data Options {
  nodes: NodeCount = 4,  // how many nodes there are, numbered from 0
  delay: Delay = 3,      // the most ticks that a message takes
  loss: Percent = 0,     // the percentage of messages that are lost
  repeats: Percent = 0,  // the percentage of the rest that arrive twice
  seed: Int = 1,         // the same seed gives the same run
  calculation: Calculation,
}

Options is cli.Cli { calculation as "COMMAND" }

fn Options.setup(self) -> Setup {
  Setup {
    calculation: @calculation,
    node_count: @nodes,
    conditions: Conditions { max_delay: @delay, loss: @loss, repeats: @repeats },
    seed: @seed,
  }
}

fn main() -> u8 {
  options = cli.read<Options>("salvage") catch e { return cli.report(e) }
  summary = cluster.run(options.setup(), entry => {
    if report.describe(entry) is some(line) { Console.print(line) }
  })

  Console.print(report.summarize(summary))
  0
}
