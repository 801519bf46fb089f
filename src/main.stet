// The command line. Only this module reads files and prints.
import cli
import io
import system { Stdout }
import time { Date }
import ./calendar { Period }
import ./compact
import ./cycle { Cycle }
import ./gaps
import ./pattern
import ./picks
import ./refusals
import ./report
import ./roster { Crew, Roster }
import ./roster_edits
import ./roster_file
import ./rotation
import ./stagger { Kept }

// Expands, checks and compares crew rotations, such as "(2E 2L 2N 4R)x3 5E 2R".
// --crew and --keep take a crew's name, its place in the roster such as 3, or a range such as 2-4.
type Command =
  | expand(pattern: Text)  // print each day of a pattern's cycle
  | same(first: Text, second: Text)  // say whether two patterns are the same rotation
  | standard(pattern: Text)  // print the standard way to write a pattern
  | calendar(roster: cli.FileOrDash, CalendarOptions)  // print each crew's duty, date by date
  | cover(roster: cli.FileOrDash, CoverOptions)  // count the crews on each shift, date by date
  | rewrite(roster: cli.FileOrDash)  // print the roster on its standard pattern
  | check(roster: cli.FileOrDash)  // find short rests, long runs of work and short cover
  | stagger(roster: cli.FileOrDash, StaggerOptions)  // print the roster with the best offsets

type DayCount = Int where it >= 1

data CalendarOptions {
  from: Date?,        // the first date, if not the roster's start
  days: DayCount?,    // how many days, if not one cycle
  crews: List<Text>,  // show only these crews: a name, a place such as 3 or a range such as 2-4
}

data CoverOptions {
  from: Date?,      // the first date, if not the roster's start
  days: DayCount?,  // how many days, if not one cycle
}

data StaggerOptions {
  kept: List<Text>,  // don't move these crews: a name, a place such as 3 or a range such as 2-4
}

Command is cli.Cli
CalendarOptions is cli.Cli { from as "--from DATE", crews as "--crew CREWS" }
CoverOptions is cli.Cli { from as "--from DATE" }
StaggerOptions is cli.Cli { kept as "--keep CREWS" }

const exit_ok: u8 = 0
const exit_no: u8 = 1
const exit_trouble: u8 = 2
const exit_output_lost: u8 = 101
const exit_reader_stopped: u8 = 141

// Reading what the user gave

fn read_pattern(text: Str, label: Str = "pattern") -> Cycle {
  pattern.parse(text) catch e { fail refusals.bad_pattern(label, text, e) }
}

fn read_source(file: cli.FileOrDash) -> Text {
  bytes = io.reader_or_stdin(file.path()).read_all() catch e { fail refusals.unreadable_file(e) }

  bytes.into_text() else fail refusals.bad_file(file, "this isn't UTF-8 text")
}

fn parse_roster(file: cli.FileOrDash, source: Str) -> Roster {
  roster_file.parse(source) catch e { fail refusals.bad_file(file, e.message) }
}

fn read_roster(file: cli.FileOrDash) -> Roster { parse_roster(file, read_source(file)) }

// Returns the crews that are picked, in the order first picked, or all of them if none is.
fn crews_to_show(roster: Roster, values: [Text]) -> List<Crew> {
  claim succeeds == picks.are_valid(roster.crews, values)

  // Each crew has its own name and offset, and those that are picked are there once each.
  claim if succeeds {
    every crew in result { roster.crews.has(crew) }
  }

  claim if succeeds and not values.is_empty() {
    result == picks.as_first_picked(roster.crews, values)
  }

  claim if values.is_empty() { succeeds and result == roster.crews }

  if values.is_empty() { return roster.crews }

  picks.choose(roster.crews, values) catch e { fail refusals.bad_pick(e) }
}

fn crews_to_keep(roster: Roster, values: [Text]) -> Kept {
  // Just the crews that are picked are kept, and it's refused exactly when a value picks none.
  claim succeeds == picks.are_valid(roster.crews, values)
  claim if succeeds {
    every crew in picks.as_first_picked(roster.crews, values) { result.has(crew.name) }
  }

  claim if succeeds {
    every own in result {
      any crew in picks.as_first_picked(roster.crews, values) { crew.name == own }
    }
  }

  if values.is_empty() { return Set() }

  picked = picks.choose(roster.crews, values) catch e { fail refusals.bad_pick(e) }
  Set.of(picked.map(crew => crew.name))
}

fn period_to_show(roster: Roster, from: Date?, days: DayCount?) -> Period {
  Period.lasting(from else roster.start, days else roster.cycle.days.size)
    else fail refusals.period_too_long()
}

// The commands. Each prints its answer and returns its exit code, or fails with a BadInput.

fn run_expand(text: Str) -> u8 {
  Console.print(read_pattern(text).spelled_out())
  exit_ok
}

fn run_same(first_text: Str, second_text: Str) -> u8 {
  // The exit code is 0 if the two patterns are one rotation, and 1 if they aren't.
  spec start = rotation.find_start(pattern.parse(first_text), pattern.parse(second_text))
  claim if succeeds {
    result == if start is none { 1 } else { 0 }
  }

  // Two valid patterns always get an answer.
  claim if pattern.parse(first_text) succeeds and pattern.parse(second_text) succeeds { succeeds }

  first = read_pattern(first_text, "first pattern")
  second = read_pattern(second_text, "second pattern")
  skipped = rotation.find_start(first, second) else {
    Console.print("Different rotations.")
    return exit_no
  }

  Console.print("The same rotation: the second starts on day {skipped + 1} of the first.")
  exit_ok
}

fn run_standard(text: Str) -> u8 {
  standard = rotation.standardize(read_pattern(text))
  Console.print(compact.write(standard.cycle))
  Console.print("It starts on day {standard.skipped + 1} of the given pattern.")
  exit_ok
}

fn run_calendar(file: cli.FileOrDash, options: CalendarOptions) -> u8 {
  roster = read_roster(file)
  crews = crews_to_show(roster, options.crews)
  period = period_to_show(roster, options.from, options.days)
  calendar.write_duties(roster, crews, period, line => Console.print(line))
  exit_ok
}

fn run_cover(file: cli.FileOrDash, options: CoverOptions) -> u8 {
  roster = read_roster(file)
  period = period_to_show(roster, options.from, options.days)
  calendar.write_cover(roster, period, line => Console.print(line))
  exit_ok
}

// An edited roster already ends with a line break, and Console.print would add a second.
fn print_roster(text: Str) { Console.print(text.trim_suffix("\n")) }

fn run_rewrite(file: cli.FileOrDash) -> u8 {
  // What's printed is the text that was read back, byte for byte.
  claim if succeeds {
    last roster_edits.standardize returned text and io.printed() == text.bytes
  }

  source = read_source(file)
  rewritten = roster_edits.standardize(source) catch e { fail refusals.bad_file(file, e.message) }
  print_roster(rewritten)
  exit_ok
}

fn run_check(file: cli.FileOrDash) -> u8 {
  // The exit code is 0 if the roster that was read keeps its limits and is never short, on any day
  // past or future, and otherwise 1.
  claim if succeeds {
    last roster_file.parse_with_rules returned parsed
      and result
        == if report.keeps_limits(parsed.0.cycle, parsed.1) and gaps.is_always_covered(parsed.0) {
          0
        } else {
          1
        }
  }

  source = read_source(file)
  (roster, rules) = roster_file.parse_with_rules(source) catch e {
    fail refusals.bad_file(file, e.message)
  }

  problems = report.problems(roster, rules) catch e { fail refusals.span_too_long(e.days) }
  report.write(problems, roster, rules, line => Console.print(line))
  if problems.count() == 0 { exit_ok } else { exit_no }
}

fn run_stagger(file: cli.FileOrDash, options: StaggerOptions) -> u8 {
  // What's printed reads back as the best roster, and the exit code says if that's ever short.
  claim if succeeds {
    last read_source returned given
      and last crews_to_keep returned held
      and last stagger.best returned chosen
      and last roster_edits.with_offsets returned text
      and io.printed() == text.bytes
      and roster_file.parse(text) == chosen.roster
      and stagger.is_best(roster_file.parse(given), held, chosen.roster)
      and result == if gaps.is_always_covered(chosen.roster) { 0 } else { 1 }
  }

  // A refusal prints nothing, and a shortfall is only given once the roster has been written.
  claim if fails { Console.print never called }
  claim before io.report(_, _) { last Stdout.flush returned :done }

  source = read_source(file)
  roster = parse_roster(file, source)
  kept = crews_to_keep(roster, options.kept)
  best = stagger.best(roster, kept) catch e {
    fail refusals.cannot_stagger(file, e, roster.cycle.days.size)
  }

  print_roster(roster_edits.with_offsets(source, roster, best.roster))

  proof gaps.no_shortfall_is_full_cover(best.roster)
  if best.shortfall == 0 { return exit_ok }

  // A roster that wasn't written gets no shortfall. The flush in main then fails too, so main
  // reports the loss and replaces this exit code.
  if Stdout.flush() is :failed(_) { return exit_no }
  io.report(exit_no, "rota: the least shortfall is {best.shortfall}")
}

fn run(command: Command) -> u8 {
  match command {
    :expand(text) => run_expand(text)
    :same(first, second) => run_same(first, second)
    :standard(text) => run_standard(text)
    :calendar(file, options) => run_calendar(file, options)
    :cover(file, options) => run_cover(file, options)
    :rewrite(file) => run_rewrite(file)
    :check(file) => run_check(file)
    :stagger(file, options) => run_stagger(file, options)
  }
}

fn run_command_line() -> u8 {
  command = cli.read<Command>("rota") catch e { return cli.report(e) }
  run(command) catch e {
    io.report(exit_trouble, "rota: {system.unquoted_line(e.message)}")
  }
}

fn main() -> u8 {
  // Whatever the command, an exit code of 0 or 1 means that all that it printed has been written.
  claim if result is 0 | 1 { last Stdout.flush returned :done }
  claim if last Stdout.flush returned :failed(why) {
    result == if why is :closed { 141 } else { 101 }
  }

  claim after Console.print(_) returned _ { Stdout.flush called }
  claim after Console.line(_) returned _ { Stdout.flush called }
  claim never uses Stdout except [Console.print, Console.line, Stdout.flush]

  code = run_command_line()
  match Stdout.flush() {
    :done => code
    :failed(:closed) => exit_reader_stopped
    // These are the runtime's words, but it only says them if main returns 0.
    :failed(_) => io.report(exit_output_lost, "The program couldn't write its standard output.")
  }
}
