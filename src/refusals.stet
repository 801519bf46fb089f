// Words every refusal of a command's input. The command prints the message, and exits with 2.
import cli
import io
import scan
import ./picks { BadPick }
import ./stagger

// Input that can't be used, with the message for the user.
pub data BadInput { message: Text }

// `label` says which pattern `text` is, such as "second pattern".
pub fn bad_pattern(label: Str, text: Str, mistake: scan.ParseError) -> BadInput {
  character = text[..mistake.offset].char_count() + 1
  BadInput { message: "{label}, character {character}: {mistake.message}" }
}

pub fn unreadable_file(reason: io.Error) -> BadInput { BadInput { message: "{reason.unquoted()}" } }

pub fn bad_file(file: cli.FileOrDash, problem: Str) -> BadInput {
  BadInput { message: "{file.text()}: {problem}" }
}

pub fn bad_pick(bad: BadPick) -> BadInput {
  message = match bad {
    :unknown_name(value) => "the roster has no crew named {value}"
    :unknown_places(value) => "the roster has no crews at {value}"
    :names_only(value) => {
      reason = "places can't be used because a crew's name clashes with them"
      "the roster has no crew named {value}, and {reason}"
    }
  }

  BadInput { message }
}

pub fn period_too_long() -> BadInput {
  BadInput { message: "the dates would run past the year 9999, so give fewer --days" }
}

pub fn span_too_long(days: Int) -> BadInput {
  BadInput { message: "checking cover for {days.with_commas()} days would run past the year 9999" }
}

// `days` is the length of the roster's cycle.
pub fn cannot_stagger(file: cli.FileOrDash, reason: stagger.Refusal, days: Int) -> BadInput {
  problem = match reason {
    :no_needs => `there is no "need" line`
    :long_cycle =>
      "the cycle has {days.with_commas()} days, and stagger takes at most {stagger.max_cycle_days}"
    :too_many_choices(movable) => {
      limit = "over {stagger.max_choices.with_commas()} choices of offsets"
      "{movable.with_commas()} crews on {days} days have {limit}, so hold some still with --keep"
    }
  }

  bad_file(file, problem)
}
