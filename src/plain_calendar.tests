// A slow model of who works what on each date. It shares no logic with the program.
import ./plain_dates
import ./sample_rosters { roster_text }

// A roster, and the dates to show of it, as plain_dates counts them.
pub data Viewing { letters: Text, offsets: List<Int>, start: Int, from: Int?, days: Int? }

pub fn Viewing.file(self) -> Text { roster_text(@letters, @offsets, plain_dates.text(@start)) }

pub fn Viewing.options(self) -> Text {
  var options = ""
  if @from is some(date) { options.add(" --from {plain_dates.text(date)}") }
  if @days is some(days) { options.add(" --days {days}") }
  options
}

pub fn Viewing.first_date(self) -> Int { @from else @start }
pub fn Viewing.day_count(self) -> Int { @days else @letters.size }

// Returns each crew's letter.
pub fn Viewing.duties(self, date: Int) -> List<Text> {
  @offsets.map(offset => {
    at = (offset % @letters.size + date - @start).floor_mod(@letters.size)
    "{@letters[at..at + 1]}"
  })
}
