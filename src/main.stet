import cli
import io
import ./screen { Lines }
import ./session { Session }

// Notice to All Epiphytes: ten years as the superintendent of a rainforest tree.
data Options {
  seed: u64?,  // a number that fixes the weather; without one, a decade is chosen for you
}

Options is cli.Cli { seed as "SEED" }

// A seed that's chosen for the player is short enough to remember.
const chosen_seeds = 100_000

fn show(lines: Lines) {
  for line in lines { Console.print(line) }
}

fn main() -> u8 {
  options = cli.read<Options>("epiphytes") catch e { return cli.report(e) }
  var playing = Session(options.seed else u64(Random.below(chosen_seeds)))
  var input = io.stdin()
  show(playing.notice())
  while not playing.has_quit {
    // Ending the input is another way to quit.
    line = input.read_line()?.utf8_lossy() else "quit"
    show(playing.answer(line))
  }

  0
}
