// Runs the real main on a simulated machine, and tests what all the commands share. The files in
// end_to_end/ use these helpers to test each command.
import server/scenarios { CommandResult, run_command, write_file }
import ./sample_rosters { depot, usual_rules, with_min_rest }

pub fn with_tool(scene: fn()) {
  scenarios.run(main, autostart: false, files: [("depot", depot)], scene)
}

pub fn printed(lines: Str, exit_code: u8 = 0) -> CommandResult {
  CommandResult { exit_code, stdout: "{lines}\n" }
}

pub fn refused(message: Str) -> CommandResult {
  CommandResult { exit_code: 2, stderr: "rota: {message}\n" }
}

pub fn left_short(roster: Str, shortfall: Int) -> CommandResult {
  CommandResult {
    ..printed(roster, exit_code: 1),
    stderr: "rota: the least shortfall is {shortfall}\n",
  }
}

// Adds shift times and limits to a roster, and checks it.
pub fn check_roster(roster: Str, rules: Str = usual_rules) -> CommandResult {
  run_command("check -", input: "{roster}\n{rules}\n")
}

test "there is help, and a wrong command line exits with 2" with scenarios {
  with_tool(() => {
    expect run_command("--help").stdout.contains("usage")
    expect run_command("").exit_code == 2
    expect run_command("expand 2E 2R").exit_code == 2
  })
}

const bad_limit = "-: line 6, column 10: expected a time with its unit, such as 11h, 11h30m or 690m"

test "every command refuses a rest limit of 11.30h" with scenarios {
  command = each("check", "calendar", "cover", "rewrite", "stagger")
  with_tool(() => {
    expect run_command("{command} -", input: with_min_rest("11.30h")) == refused(bad_limit)
  })
}

test "every command refuses a weekday that's needed twice" with scenarios {
  command = each("check", "calendar", "cover", "rewrite", "stagger")
  roster = "pattern E R\nstart 2027-01-04\ncrew Alpha 0\nneed E 1 Mon-Fri\nneed E 2 Fri Sat\n"
  with_tool(() => {
    expect run_command("{command} -", input: roster)
      == refused("-: line 5, column 10: Fri is given twice for E")
  })
}

test "no command prints anything from a roster that's wrong at its end" with scenarios {
  command = each("calendar", "cover", "rewrite", "check", "stagger")
  with_tool(() => {
    expect run_command("{command} -", input: "{depot}\ncrew D x")
      == refused("-: line 6, column 8: expected an offset in days")

    write_file("latin", concat([depot, " # caf"]) + [u8(0xe9)])
    expect run_command("{command} latin") == refused("latin: this isn't UTF-8 text")
  })
}

test "a crew isn't lost in a comment that ends with a bare carriage return" with scenarios {
  with_tool(() => {
    expect run_command("cover -", input: "{depot}\n# new\rcrew D 4\r")
      == refused("-: line 6, column 6: a line has to end with LF or CR LF")
  })
}
