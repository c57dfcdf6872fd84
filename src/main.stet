// stone [--seed N]
//
// Plays one game, a line at a time, on standard input and output.
import cli
import io
import sockets
import system { Stdout }
import tasks
import ./session { Session }

// Ctrl-C may have to wait for one reply to be worked out, which takes less than this.
const interrupt_grace = 1s

// Race two scholars to read a stone in three lost scripts.
data Options {
  seed: Int?,  // play this stone, and not a random one
}

Options is cli.Cli { seed as "--seed N" }

fn main() -> u8 {
  options = cli.read<Options>("stone") catch e { return cli.report(e) }
  seed = options.seed else Random.below(1_000_000_000)
  (exit_code, received) = sockets.until_signal([:int], interrupt_grace, () => play(seed))
  if received is some(signal) { Signals.exit_with_signal(signal) }
  exit_code
}

// Plays until the game ends or Ctrl-C cancels it, and then tells the seed.
fn play(seed: Int) -> u8 {
  var session = Session(seed), input = io.stdin()
  Console.print(session.opening())
  while not session.is_finished {
    line = input.read_line() catch e {
      if tasks.is_canceled() { break }
      return io.report(2, "stone: {e}")
    }

    reply = if line is some(typed) { session.respond(typed.utf8_lossy()) } else { session.finish() }

    // After Ctrl-C no reply is shown, since it might be the glossary.
    if not tasks.yield_now() { break }
    Console.print(reply)
  }

  if tasks.is_canceled() { Console.print("") }  // This ends the line on which ^C was echoed.
  Console.print("To play this stone again, use --seed {seed}.")
  _ = Stdout.flush()  // Once this function returns, Ctrl-C would lose what's still buffered.
  0
}
