// Lays out a roster as a table with a row for each date. Rows are passed on as they're made, since
// there may be a great many.
import time { Date }
import unicode
import zone
import ./cycle { Duty }
import ./roster { Crew, Day, Roster }

// The dates to show, including both ends.
pub data Period { first: Date, last: Date }

// Returns none if the period would run past the year 9999.
pub fn Period.lasting(first: Date, days: Int) -> Period? {
  require days >= 1

  Period { first, last: try first.plus_days(days - 1) }
}

// Shows each crew's duty.
pub fn write_duties(roster: Roster, crews: [Crew], period: Period, print: fn(Str)) {
  write_table(roster.start, period, crews.map(crew => crew.name), print, day => {
    crews.map(crew => crew.duty_on(roster.cycle, day).symbol())
  })
}

// Shows how many crews have each duty.
pub fn write_cover(roster: Roster, period: Period, print: fn(Str)) {
  write_table(roster.start, period, Duty.all.map(duty => "{duty.title}"), print, day => {
    Duty.all.map(duty => "{roster.crews_on(duty, day)}".pad_start(duty.title.size))
  })
}

pub fn date_label(date: Date) -> Text { zone.format("%a %F", date.start_of_day()) }

const date_width = "Mon 2027-01-04".size

// Each column is as wide as its heading, and has room for a letter even if that takes none.
fn write_table(
  start: Date,
  period: Period,
  headings: [Text],
  print: fn(Str),
  cells_on: fn(Day) -> List<Text>,
) {
  widths = headings.map(heading => max(unicode.display_width(heading), 1))
  print(row("Date", headings, widths))
  for number in period.first.day_number()..=period.last.day_number() {
    date = Date.from_day_number(number)
    print(row(date_label(date), cells_on(time.days_between(start, date)), widths))
  }
}

fn row(label: Str, cells: [Text], widths: [Int]) -> Text {
  var line = label.pad_end(date_width)
  for column, cell in cells { line.add("  {unicode.pad_end(cell, widths[column])}") }
  line.trim_end()
}
