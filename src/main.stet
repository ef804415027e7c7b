import cli
import io
import ./report
import ./rival { Skill }
import ./session

// A cutting duel over one bolt of printed cloth, against the computer. Type "help" in the game.
data Options {
  seed: Int?,                  // play this deal (default: a new one)
  rival: Skill = :apprentice,  // how well Ama plays
  second: Bool,                // let Ama make the first cut
}

Options is cli.Cli { seed as "--seed N", rival as "--rival" }

// A new deal's number is short enough to type again.
const new_deals = 1_000_000

fn print_all(lines: [Text]) {
  for line in lines { Console.print(line) }
}

fn main() -> u8 {
  options = cli.read<Options>("tailors") catch e { return cli.report(e) }
  seed = options.seed else Random.below(new_deals)
  var (sitting, opening) =
    session.start(seed, options.rival, if options.second { :rival } else { :player })
  print_all(opening)

  var input = io.stdin()
  while not sitting.is_finished() {
    next = input.read_line() catch e { return io.report(1, "tailors: {e}") }
    line = next else break
    print_all(sitting.respond(line.utf8_lossy()))
  }

  if not sitting.state.is_over() { Console.print(report.left_unfinished) }

  0
}
