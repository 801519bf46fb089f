// The command line. Only this module reads files and prints.
import cli
import io
import system
import ./compact
import ./cycle { Cycle }
import ./pattern
import ./rotation

// Expands, checks and compares crew rotations, such as "(2E 2L 2N 4R)x3 5E 2R".
type Command =
  | expand(pattern: Text)            // print each day of a pattern's cycle
  | same(first: Text, second: Text)  // say whether two patterns are the same rotation
  | standard(pattern: Text)          // print the standard way to write a pattern

Command is cli.Cli

// Input that can't be used, with the message for the user.
type BadInput { message: Text }

const exit_ok: u8 = 0
const exit_no: u8 = 1
const exit_trouble: u8 = 2

fn read_pattern(text: Str, label: Str = "pattern") -> Cycle {
  pattern.parse(text) catch e {
    fail BadInput { message: "{label}, character {text[..e.offset].char_count() + 1}: {e.message}" }
  }
}

fn expand(text: Str) -> u8 {
  Console.print(read_pattern(text).spelled_out())
  exit_ok
}

fn compare(first_text: Str, second_text: Str) -> u8 {
  first = read_pattern(first_text, "first pattern")
  second = read_pattern(second_text, "second pattern")
  skipped = rotation.find_start(first, second) else {
    Console.print("Different rotations.")
    return exit_no
  }

  Console.print("The same rotation: the second starts on day {skipped + 1} of the first.")
  exit_ok
}

fn print_standard(text: Str) -> u8 {
  standard = rotation.standardize(read_pattern(text))
  Console.print(compact.write(standard.cycle))
  Console.print("It starts on day {standard.skipped + 1} of the given pattern.")
  exit_ok
}

fn run(command: Command) -> u8 {
  match command {
    :expand(text) => expand(text)
    :same(first, second) => compare(first, second)
    :standard(text) => print_standard(text)
  }
}

fn main() -> u8 {
  command = cli.read<Command>("rota") catch e { return cli.report(e) }
  run(command) catch e {
    io.report(exit_trouble, "rota: {system.unquoted_line(e.message)}")
  }
}
