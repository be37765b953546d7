// The command line. Only this module touches files.
import cli
import io
import system
import ./card { Card, Refusal }
import ./report { report }
import ./words { Mistake }

// Interlaces a card's poses for a sheet of ribbed plastic, and shows what each eye will see.
type Command =
  | report(card: cli.File)  // describe the job

Command is cli.Cli

const refused: u8 = 1
const bad_input: u8 = 2
const not_written: u8 = 3

type Failure { exit_code: u8, message: Text }

fn read_card(file: cli.File) -> Card {
  text = io.read_text(file.path()) catch e { fail Failure { exit_code: bad_input, message: "{e}" } }

  Card.read(text) catch problem {
    fail match problem {
      Refusal(refusal) => refuse(refusal)
      Mistake(mistake) => {
        line = if mistake.line_number is some(number) { ":{number}" } else { "" }
        Failure { exit_code: bad_input, message: "{file.text()}{line}: {mistake.message}" }
      }
    }
  }
}

fn refuse(refusal: Refusal) -> Failure {
  Failure { exit_code: refused, message: "refused: {refusal.explanation()}" }
}

fn run(command: Command) {
  match command {
    :report(file) => print_text(report(read_card(file)))
  }
}

fn print_text(text: Str) {
  io.with_stdout(add => add(text)) catch e {
    fail Failure { exit_code: not_written, message: "the output is incomplete: {e}" }
  }
}

fn main() -> u8 {
  command = cli.read<Command>("ribbed") catch e { return cli.report(e) }
  run(command) catch failure {
    return io.report(failure.exit_code, "ribbed: {system.unquoted_line(failure.message)}")
  }

  0
}
