// The command: reads the options, runs the simulation and prints the report.
import cli
import io
import system
import ./calculation { Calculation, FibonacciIndex }
import ./cluster { NodeCount, Setup }
import ./job { TaskSize }
import ./job_file { Refusal }
import ./network { Conditions, Delay, Percent }
import ./outage { Outage }
import ./report

// Runs a recursive calculation on simulated nodes that steal work from each other.
data Options {
  nodes: NodeCount = 4,   // how many nodes there are, numbered from 0
  delay: Delay = 3,       // the most ticks that a message takes
  loss: Percent = 0,      // the percentage of messages that are lost
  repeats: Percent = 0,   // the percentage of the rest that arrive twice
  crashes: List<Outage>,  // crash a node at a tick, for good or until a later one
  seed: Int = 1,          // the same seed gives the same run
  // for file only: lend no task whose size is below N, which is 1 by default.
  // A task's size is its own cost plus that of all its parts
  min_steal: TaskSize?,
  command: Command,
}
  where crashes.all(outage => outage.node < nodes), "--crash names a node that doesn't exist",
    min_steal is none or command is :file(_), "--min-steal is only for a file"

Options is cli.Cli { crashes as "--crash NODE@TICK[-TICK]", command as "COMMAND" }

type Command =
  | fibonacci(n: FibonacciIndex)  // the Nth Fibonacci number
  | queens(n: u16)                // count the ways to place N queens on an N by N board
  | primes(n: u32)                // list the primes up to N
  // a calculation of your own, with the original problem first.
  // Each line is NAME = NUMBER, or NAME = join|sum|min|max CHILD...
  // A line may end with cost=N, the ticks that it takes to finish (1 by default)
  | file(path: cli.File)

data BadFile { complaint: Text }

fn Command.calculation(self) -> Calculation {
  match self {
    :fibonacci(n) => :fibonacci(n)
    :queens(n) => :queens(n)
    :primes(n) => :primes(n)
    :file(file) => {
      job = job_file.read(io.read(file.path()).utf8_lossy()) catch e {
        complaint = match e {
          io.Error(error) => error.unquoted()
          Refusal(refusal) => "{file.text()}: {refusal.message()}"
        }

        fail BadFile { complaint }
      }

      :file(Frozen.of(job))
    }
  }
}

fn Options.setup(self) -> Setup {
  Setup {
    calculation: @command.calculation(),
    node_count: @nodes,
    conditions: Conditions { max_delay: @delay, loss: @loss, repeats: @repeats },
    outages: @crashes,
    seed: @seed,
    min_steal: @min_steal else 1,
  }
}

fn main() -> u8 {
  options = cli.read<Options>("salvage") catch e { return cli.report(e) }
  setup = options.setup() catch e {
    return io.report(2, "salvage: {system.unquoted_line(e.complaint)}")
  }

  summary = cluster.run(setup, entry => {
    if report.describe(setup.calculation, entry) is some(line) { Console.print(line) }
  }) catch _ {
    return io.report(1, "salvage: no answer, since every node is dead for good")
  }

  Console.print(report.summarize(summary))
  0
}
