import cli
import io
import ./picture
import ./puzzle { Number, Series }
import ./session { Session }

// Three Claws at Once: cut down the leaves, and leave the nests aloft.
data Options {
  thicket: Number = 1,  // the number of the thicket or tangle to begin with
  tangle: Bool,         // begin with a tangle, which can't be won without a plan
}

Options is cli.Cli { thicket as "THICKET" }

fn show(text: Str) {
  has_color = Terminal.is_terminal(:output) and Env.get("NO_COLOR") is none
  Console.print(if has_color { "{picture.colored(text)}\n" } else { "{text}\n" })
}

fn play(number: Number, series: Series) {
  var session = Session(number, series), input = io.stdin()
  show(session.welcome())
  while input.read_line() is some(line) {
    reply = session.answer(line) else return
    show(reply)
  }
}

fn main() -> u8 {
  options = cli.read<Options>("claws") catch e { return cli.report(e) }
  series: Series = if options.tangle { :tangle } else { :thicket }
  play(options.thicket, series) catch e { return io.report(2, "claws: {e}") }

  0
}
