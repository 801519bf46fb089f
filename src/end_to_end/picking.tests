// Picking crews with --crew and --keep.
import server/scenarios { CommandResult, run_command }
import ../main { left_short, printed, refused, with_tool }
import ../sample_rosters { three_crews, yard }
import ../samples { choice }

// By name

test "calendar shows each crew that's named, once, in the order first named" with scenarios {
  with_tool(() => {
    expect run_command("calendar - --days 2 --crew Cedar --crew alpha", input: three_crews)
      == printed("Date            Cedar  Alpha\nMon 2027-01-04  N      E\nTue 2027-01-05  R      L")
    expect run_command(
      "calendar - --days 1 --crew bravo --crew Alpha --crew BRAVO",
      input: three_crews,
    ) == printed("Date            Bravo  Alpha\nMon 2027-01-04  L      E")
  })
}

test "calendar refuses an unknown crew that's named before a known one" with scenarios {
  with_tool(() => {
    expect run_command("calendar - --crew Nobody --crew Bravo", input: three_crews)
      == refused("the roster has no crew named Nobody")
  })
}

test "stagger leaves alone every crew that --keep names" with scenarios {
  roster = yard([0, 1, -3, 3]) + "\n"
  with_tool(() => {
    expect run_command("stagger - --keep alpha", input: roster) == printed(yard([0, 2, 4, 6]))
    expect run_command("stagger - --keep ALPHA --keep Cedar --keep '\u{a0}alpha'", input: roster)
      == left_short(yard([0, 1, -3, 3]), 3)
    expect run_command("stagger - --keep Nobody --keep Alpha --keep Else", input: roster)
      == refused("the roster has no crew named Nobody")
  })
}

// Each row has ways to spell one crew's name, of which a roster uses the first.
const spellings: [[Str; 3]; 5] = [
  ["Alpha", "ALPHA", "\u{a0}alpha"],
  ["Zoë", "zoe\u{308}", "ZOË"],
  ["\u{410}lpha", "\u{430}lpha", "\u{410}LPHA"],  // This begins with a Cyrillic A.
  ["Zoe", "zoe", "ZOE"],
  ["Al", "al", "AL"],
]

type CrewNumber = Int where 0 <= it <= 4
type SpellingNumber = Int where 0 <= it <= 2
type Request { crew: CrewNumber, spelling: SpellingNumber }

fn Request.name(self) -> Text { spellings[@crew][@spelling] }

test "a calendar has every named crew once, with its own duties, or nothing is printed" (
  first: Request,
  others: List<Request>,
  offsets: [u8; 5],
) with scenarios {
  last_listed = each(0..=4)
  var roster = "pattern E L N R\nstart 2027-01-04\n"
  for crew in 0..=last_listed { roster.add("crew {spellings[crew][0]} {offsets[crew]}\n") }

  requests = [first] + others
  options = requests.map(request => "--crew '{request.name()}'").join(" ")
  with_tool(() => {
    ran = run_command("calendar - {options}", input: roster)
    if requests.first_where(request => request.crew > last_listed) is some(unknown) {
      expect ran == refused("the roster has no crew named {unknown.name()}")
      return
    }

    shown = Set.of(requests.map(request => request.crew)).keys()
    rows = ran.stdout.lines().map(line => line.words().map(cell => "{cell}"))
    expect (ran.exit_code, rows.size) == (0, 5)
    expect rows[0][1..] == shown.map(crew => "{spellings[crew][0]}")
    for day in 0..4 {
      expect rows[day + 1][2..]
        == shown.map(crew => choice(["E", "L", "N", "R"], offsets[crew] + day))
    }
  })
}

// By place or range

const unsorted_crews = """
  # Four crews.
  pattern E L N R
  crew Delta 3
  start 2027-01-04
  # crew Old 0
  crew Alpha 0

  crew Cedar 2
  crew Bravo 1
  """

test "calendar picks crews by place, range and name, counting only crew lines" with scenarios {
  expected = """
    Date            Alpha  Cedar  Bravo
    Mon 2027-01-04  E      N      L
    Tue 2027-01-05  L      R      N
    """
  mixed = "--crew 04 --crew alpha --crew 1-2 --crew 4-4"
  with_tool(() => {
    expect run_command("calendar - --days 2 --crew 2-4", input: unsorted_crews) == printed(expected)
    expect run_command("calendar - --days 1 {mixed}", input: unsorted_crews)
      == printed("Date            Bravo  Alpha  Delta\nMon 2027-01-04  L      E      R")
  })
}

test "stagger keeps crews by place, and they don't count toward its limit" with scenarios {
  var eleven = "pattern 7E 77R\nstart 2027-01-04\n"
  for at, name in "ABCDEFGHIJK".char_list() { eleven.add("crew {name} {7 * at}\n") }
  with_tool(() => {
    expect run_command("stagger - --keep 1", input: yard([0, 1, -3, 3]) + "\n")
      == printed(yard([0, 2, 4, 6]))
    expect run_command("stagger - --keep 1-8 --keep i", input: "{eleven}crew L 3\nneed E 1\n")
      == printed("{eleven}crew L 77\nneed E 1")
  })
}

test "the first wrong place, range or name is reported as it was typed" with scenarios {
  (command, option) = each(("calendar", "--crew"), ("stagger", "--keep"))
  (values, missing) = each(
    ("1 2-9 Nobody", "crews at 2-9"),
    ("3-02 0", "crews at 3-02"),
    ("0", "crews at 0"),
    ("4 5", "crews at 5"),
    ("18446744073709551617", "crews at 18446744073709551617"),
    ("Alpha-Cedar 5", "crew named Alpha-Cedar"),
    ("2-", "crew named 2-"),
    ("+2", "crew named +2"),
  )

  options = values.words().map(value => "{option} {value}").join(" ")
  roster = each(unsorted_crews, yard([0, 1, -3, 3]))
  with_tool(() => {
    expect run_command("{command} - {options}", input: roster)
      == refused("the roster has no {missing}")
  })
}

// A range of crews, whose ends may be drawn in either order.
type DrawnRange { ends: [CrewNumber; 2], is_padded: Bool, is_named: Bool }

test "picking by place gives the same answer as picking by name" (
  ranges: List<DrawnRange>,
  offsets: [i8; 5],
) with scenarios {
  (command, option) = each(("calendar", "--crew"), ("stagger", "--keep"))
  var roster = "pattern E L N 2R\nstart 2027-01-04\nneed E 1\n", mixed = "", by_name = ""
  for at, offset in offsets {
    roster.add("crew {spellings[at][0]} {offset}\n# crew Old 0\n")
  }

  for range in ranges {
    first = min(range.ends[0], range.ends[1]) + 1
    last = max(range.ends[0], range.ends[1]) + 1
    names = spellings[first - 1..last].map(ways => " {option} {ways[1]}").join("")
    from = first.zero_pad(if range.is_padded { 3 } else { 1 })
    value = if first == last { from } else { "{from}-{last}" }
    mixed.add(if range.is_named { names } else { " {option} {value}" })
    by_name.add(names)
  }

  with_tool(() => {
    ran = run_command("{command} -{mixed}", input: roster)
    expect not ran.stdout.is_empty()
    expect ran == run_command("{command} -{by_name}", input: roster)
  })
}

test "help gives the ways to pick crews" with scenarios {
  command = each("--help", "calendar --help", "stagger --help")
  with_tool(() => {
    help = run_command(command).stdout
    expect ["name", "place", "range such as 2-4"].all(form => help.contains(form))
  })
}

// Where crews have numbers for names

const numbered_crews = """
  pattern E L N R
  start 2027-01-04
  crew 2 0
  crew 101 1
  crew 3 2
  crew 3-4 3
  need E 1
  """

const numbered_yard = yard([0, 0, 2, 4], names: ["2", "3", "4", "5"])

fn refused_for_clash(value: Str) -> CommandResult {
  reason = "places can't be used because a crew's name clashes with them"
  refused("the roster has no crew named {value}, and {reason}")
}

test "places work if each numbered crew is at its own place, or past the last" with scenarios {
  roster = "pattern E L N R\nstart 2027-01-04\ncrew 1 0\ncrew 2 1\ncrew 101 2\n"
  with_tool(() => {
    expect run_command("calendar - --days 1 --crew 101 --crew 1-2", input: roster)
      == printed("Date            101  1  2\nMon 2027-01-04  N    E  L")
  })
}

test "where a name clashes with a place, each name picks just its crew" with scenarios {
  (name, duty) = each(("2", "E"), ("101", "L"), ("3", "N"), ("3-4", "R"))
  with_tool(() => {
    expect run_command("calendar - --days 1 --crew {name}", input: numbered_crews)
      == printed("Date            {name}\nMon 2027-01-04  {duty}")
  })
}

test "--keep 2 keeps the crew named 2, though another is at that place" with scenarios {
  with_tool(() => {
    expect run_command("stagger - --keep 2", input: numbered_yard)
      == printed(numbered_yard.replace("crew 3 0", "crew 3 6"))
  })
}

test "where a name clashes with a place, any other value is an unknown name" with scenarios {
  command = each("calendar - --crew", "stagger - --keep")
  with_tool(() => {
    for value in ["1", "02", "03-4"] {
      expect run_command("{command} {value}", input: numbered_crews) == refused_for_clash(value)
    }

    for value in ["Nobody", "2-", "+2"] {
      expect run_command("{command} {value}", input: numbered_crews)
        == refused("the roster has no crew named {value}")
    }
  })
}

test "stagger refuses places if a crew's name clashes with them" with scenarios {
  value = each("2-3", "02", "1", "0", "6", "3-2")
  with_tool(() => {
    expect run_command("stagger - --keep {value}", input: numbered_yard) == refused_for_clash(value)
  })
}

test "a name clashes if it's a range of several crews, even with its own among them"
    with scenarios {
  roster = three_crews.replace("Alpha", "1-2")
  with_tool(() => {
    expect run_command("calendar - --crew 1-2 --crew 03", input: roster) == refused_for_clash("03")
  })
}

test "an invisible character doesn't hide a name's clash with a place" with scenarios {
  roster = numbered_yard.replace("crew ", "crew \u{2060}")
  with_tool(() => {
    expect run_command("stagger - --keep 2-3", input: roster) == refused_for_clash("2-3")
    expect run_command("stagger - --keep 2", input: roster) == printed(roster.replace("3 0", "3 6"))
  })
}
