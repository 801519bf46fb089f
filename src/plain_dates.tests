// A slow calendar that shares nothing with std's. A date is a count of days since 0000-01-01.

pub type Year = Int where 0 <= it <= 9999
pub type Month = Int where 1 <= it <= 12

fn is_leap(year: Int) -> Bool { year % 4 == 0 and (year % 100 != 0 or year % 400 == 0) }

fn year_length(year: Int) -> Int {
  if is_leap(year) { 366 } else { 365 }
}

fn month_lengths(year: Int) -> List<Int> {
  [31, if is_leap(year) { 29 } else { 28 }, 31, 30, 31, 30, 31, 31, 30, 31, 30, 31]
}

const days_in_400_years = 400 * 365 + 97

pub fn first_of(year: Year, month: Month) -> Int {
  var date = year / 400 * days_in_400_years
  for earlier in year / 400 * 400..year { date += year_length(earlier) }
  date + month_lengths(year)[..month - 1].sum()
}

pub type DaysIn = Int where 0 <= it <= 30
pub data DrawnDate { year: Year, month: Month, days_in: DaysIn }

pub fn DrawnDate.number(self) -> Int { first_of(@year, @month) + @days_in }

pub fn is_past_9999(date: Int) -> Bool { date >= 25 * days_in_400_years }

pub fn text(date: Int) -> Text {
  var year = date / days_in_400_years * 400, month = 0, left = date % days_in_400_years
  while left >= year_length(year) {
    left -= year_length(year)
    year += 1
  }

  while left >= month_lengths(year)[month] {
    left -= month_lengths(year)[month]
    month += 1
  }

  "{year.zero_pad(4)}-{(month + 1).zero_pad(2)}-{(left + 1).zero_pad(2)}"
}

pub fn weekday(date: Int) -> Text { ["Sat", "Sun", "Mon", "Tue", "Wed", "Thu", "Fri"][date % 7] }

test "the plain calendar knows some real dates" {
  expect text(first_of(2000, 2) + 28) == "2000-02-29"
  expect text(first_of(2100, 2) + 28) == "2100-03-01"
  expect weekday(first_of(1970, 1)) == "Thu"
}
