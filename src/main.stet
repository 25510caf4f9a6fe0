// The command: reads the options, runs the calculation and prints the report.
import cli
import ./board { Board }
import ./calculation { Calculation }

// Runs a recursive calculation.
data Options { calculation: Calculation }

Options is cli.Cli { calculation as "COMMAND" }

fn main() -> u8 {
  options = cli.read<Options>("salvage") catch e { return cli.report(e) }
  var board = Board(options.calculation)
  board.start([])
  while not board.is_settled([]) { _ = board.work() }
  answer = board.results[0].answer
  Console.print("answer: {answer.map(number => "{number}").join(" ")}")
  0
}
