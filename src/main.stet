import cli
import io
import ./puzzle { Number }
import ./session { Session }

// Three Claws at Once: cut down the leaves, and leave the nests aloft.
data Options {
  thicket: Number = 1,  // the number of the thicket to begin with
}

Options is cli.Cli { thicket as "THICKET" }

fn play(number: Number) {
  var session = Session(number), input = io.stdin()
  Console.print("{session.welcome()}\n")
  while input.read_line() is some(line) {
    reply = session.answer(line) else return
    Console.print("{reply}\n")
  }
}

fn main() -> u8 {
  options = cli.read<Options>("claws") catch e { return cli.report(e) }
  play(options.thicket) catch e { return io.report(2, "claws: {e}") }

  0
}
