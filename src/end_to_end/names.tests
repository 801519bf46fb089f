// When two names are one crew, both in a roster and on the command line.
import server/scenarios { CommandResult, run_command }
import ../main { check_roster, printed, refused, with_tool }
import ../sample_rosters { depot, yard }
import ../samples { choice }

test "a no-break space before a name doesn't make it another crew" with scenarios {
  with_tool(() => {
    expect run_command("calendar - --crew '\u{a0}Alpha'", input: "{depot}\ncrew \u{a0}Alpha 1")
      == refused("-: line 6, column 1: \"crew \u{a0}Alpha\" is given twice")
  })
}

// The need is only met if the two names count as two crews.
fn check_pair(first: Str, second: Str) -> CommandResult {
  check_roster("pattern 5E 2R\nstart 2027-01-04\ncrew {first} 0\ncrew {second} 0\nneed E 2 Mon-Fri")
}

test "a zero-width space after a name doesn't make it another crew" with scenarios {
  with_tool(() => {
    expect check_pair("Alpha", "Alpha\u{200b}")
      == refused("-: line 4, column 1: \"crew Alpha\u{200b}\" is given twice")
  })
}

test "a Turkish name in capitals isn't another crew" with scenarios {
  (name, capitals) = each(("İzmir", "İZMİR"), ("Işık", "IŞIK"))
  with_tool(() => {
    expect check_pair(name, capitals)
      == refused("-: line 4, column 1: \"crew {capitals}\" is given twice")
  })
}

test "--keep finds a name that has a soft hyphen, and it stays as written" with scenarios {
  roster = yard([0, 0, 2, 4]).replace("Alpha", "Al\u{ad}pha")
  with_tool(() => {
    expect run_command("stagger - --keep alpha", input: roster)
      == printed(roster.replace("Bravo 0", "Bravo 6"))
  })
}

test "--crew finds a name by any kind of i, but not by another accent" with scenarios {
  roster = "pattern E L N R\nstart 2027-01-04\ncrew Ízmir 0\ncrew İzmir 1\n"
  with_tool(() => {
    expect run_command("calendar - --days 1 --crew İZMİR --crew izmir", input: roster)
      == printed("Date            İzmir\nMon 2027-01-04  L")
  })
}

const name_edges: List<Text> = ["", "\u{a0}", "\u{3000}", "\u{200b}", "\u{301}"]
const name_middles: List<Text> = ["e", "E", "é", "E\u{301}", "ß", "SS", "班"]

// A name made of a few parts, so that two are often nearly the same.
type DrawnName { before: u8, middle: u8, after: u8 }

fn DrawnName.spelled(self) -> Text {
  choice(name_edges, @before) + choice(name_middles, @middle) + choice(name_edges, @after)
}

test "two crews may be listed exactly when --crew can tell them apart" (drawn: [DrawnName; 2])
    with scenarios {
  first = drawn[0].spelled()
  second = drawn[1].spelled()
  roster = "pattern E R\nstart 2027-01-04\ncrew {first} 0"
  command = "calendar - --days 1 --crew '{second}'"
  with_tool(() => {
    finds_first = run_command(command, input: roster).exit_code == 0
    ran = run_command(command, input: "{roster}\ncrew {second} 1")
    expect ran
      == if finds_first {
        refused("-: line 4, column 1: \"crew {second}\" is given twice")
      } else {
        printed("Date            {second}\nMon 2027-01-04  R")
      }
  })
}
