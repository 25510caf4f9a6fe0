// The command: reads the options, runs the simulation and prints the report.
import cli
import io
import ./calculation { Calculation }
import ./cluster { NodeCount, Setup }
import ./network { Conditions, Delay, Percent }
import ./outage { Outage }
import ./report

// Runs a recursive calculation on simulated nodes that steal work from each other.
data Options {
  nodes: NodeCount = 4,   // how many nodes there are, numbered from 0
  delay: Delay = 3,       // the most ticks that a message takes
  loss: Percent = 0,      // the percentage of messages that are lost
  repeats: Percent = 0,   // the percentage of the rest that arrive twice
  crashes: List<Outage>,  // crash a node at a tick, for good or until a later one
  seed: Int = 1,          // the same seed gives the same run
  calculation: Calculation,
} where crashes.all(outage => outage.node < nodes), "--crash names a node that doesn't exist"

Options is cli.Cli {
  crashes as "--crash NODE@TICK[-TICK]", calculation as "COMMAND"
}

fn Options.setup(self) -> Setup {
  Setup {
    calculation: @calculation,
    node_count: @nodes,
    conditions: Conditions { max_delay: @delay, loss: @loss, repeats: @repeats },
    outages: @crashes,
    seed: @seed,
  }
}

fn main() -> u8 {
  options = cli.read<Options>("salvage") catch e { return cli.report(e) }
  summary = cluster.run(options.setup(), entry => {
    if report.describe(entry) is some(line) { Console.print(line) }
  }) catch _ {
    return io.report(1, "salvage: no answer, since every node is dead for good")
  }

  Console.print(report.summarize(summary))
  0
}
