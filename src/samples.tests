// Inputs and helpers that several modules' tests share.
import ./cycle { Cycle, Duty }

// Returns every cycle of 1 to `longest` days.
pub fn all_cycles(longest: Int) -> List<Cycle> {
  var cycles = List<Cycle>()
  for size in 1..=longest {
    for number in 0..Int(4).pow(size) {
      cycles.push(Cycle {
        days: List.filled_by(size, day => Duty.all[number / Int(4).pow(day) % 4]),
      })
    }
  }

  cycles
}

// Returns a letter for each day, as in EELR.
pub fn word(days: [Duty]) -> Text {
  var letters = ""
  for duty in days { letters.push(duty.letter) }
  letters
}

// Returns the choice that a drawn number stands for, however large it is.
pub fn choice(choices: [Text], number: Int) -> Text { choices[number % choices.size] }
