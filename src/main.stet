// The command: reads the options, runs the calculation and prints the report.
import cli
import ./calculation { Calculation }

// Runs a recursive calculation.
data Options { calculation: Calculation }

Options is cli.Cli { calculation as "COMMAND" }

fn main() -> u8 {
  options = cli.read<Options>("salvage") catch e { return cli.report(e) }
  answer = options.calculation.run_alone()
  Console.print("answer: {answer.map(number => "{number}").join(" ")}")
  0
}
