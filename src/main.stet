// stone [--seed N]
//
// Plays one game, a line at a time, on standard input and output.
import cli
import io
import ./session { Session }

// Race two scholars to read a stone in three lost scripts.
data Options {
  seed: Int?,  // play this stone, and not a random one
}

Options is cli.Cli { seed as "--seed N" }

fn main() -> u8 {
  options = cli.read<Options>("stone") catch e { return cli.report(e) }
  seed = options.seed else Random.below(1_000_000_000)
  var session = Session(seed), input = io.stdin()
  Console.print(session.opening())
  while not session.is_finished {
    line = input.read_line() catch e { return io.report(2, "stone: {e}") }
    Console.print(
      if line is some(typed) { session.respond(typed.utf8_lossy()) } else { session.finish() }
    )
  }

  Console.print("To play this stone again, use --seed {seed}.")
  0
}
