// A slow model of needs, gaps and the best offsets, as README.md describes them. It shares no logic
// with the program.
import ./cycle { Duty }
import ./plain_dates
import ./sample_rosters { roster_text }
import ./samples { word }

const weekdays: List<Text> = ["Mon", "Tue", "Wed", "Thu", "Fri", "Sat", "Sun"]

pub type SmallNeed = Int where 0 <= it <= 3

// What's asked of one shift. A weekday may have no line.
pub type Asked = daily(SmallNeed) | weekly([SmallNeed?; 7])

// `start` is a date as plain_dates counts them, and `asked` is for E, L and N.
pub data Depot { days: List<Duty>, start: Int, offsets: List<Int>, asked: [Asked; 3] }

pub data Shortage { date: Int, letter: Text, crews: Int, need: Int }

fn letter(shift: Int) -> Text { "ELN"[shift..shift + 1] }

pub fn Depot.file(self) -> Text {
  var file = roster_text(word(@days), @offsets, plain_dates.text(@start))
  for shift, asked in @asked {
    match asked {
      :daily(need) => file.add("need {letter(shift)} {need}\n")
      :weekly(week) => for at, name in weekdays {
        if week[at] is some(need) { file.add("need {letter(shift)} {need} {name}\n") }
      }
    }
  }

  file
}

fn Depot.need(self, shift: Int, date: Int) -> Int {
  match @asked[shift] {
    :daily(need) => need
    :weekly(week) => week[weekdays.find(plain_dates.weekday(date)) else panic("a weekday")] else 0
  }
}

pub fn Depot.span(self) -> Int {
  is_steady = every shift in 0..3 {
    every date in 0..7 { @need(shift, date) == @need(shift, date + 1) }
  }

  var span = @days.size
  while not is_steady and span % 7 != 0 { span += @days.size }
  span
}

pub fn Depot.shortages(self, first: Int, days: Int) -> List<Shortage> {
  var found = List<Shortage>()
  for date in first..first + days {
    duties =
      @offsets.map(offset => @days[(offset % @days.size + date - @start).floor_mod(@days.size)])
    for shift in 0..3 {
      crews = duties.count(duty => Int(duty) == shift)
      need = @need(shift, date)
      if crews < need {
        found.push(Shortage { date, letter: letter(shift), crews, need })
      }
    }
  }

  found
}

pub fn Depot.shortfall(self) -> Int { @shortages(@start, @span()).sum(gap => gap.need - gap.crews) }

// Tries every choice of offsets. `kept` has the positions of the crews that mustn't move.
pub fn Depot.staggered(self, kept: [Int]) -> Depot {
  size = @days.size
  var choices: List<List<Int>> = [[]]
  for at, own in @offsets {
    remainders = List.filled_by(size, each => each).filter(each => each != own.floor_mod(size))
    offsets = if kept.has(at) { List.filled(1, own) } else { remainders + [own] }
    choices = choices.flat_map(earlier => offsets.map(offset => earlier + [offset]))
  }

  best = choices.min_by(offsets => {
    moved = List.filled_by(offsets.size, at => Int(offsets[at] != @offsets[at])).sum()
    (Depot { ..self, offsets }.shortfall(), moved, offsets.map(offset => offset.floor_mod(size)))
  })

  Depot { ..self, offsets: best else panic("there's always the choice of moving nobody") }
}
