// The people who finished the race.
import time { Date }
import ./columns { Column, Columns }
import ./race_time { RaceTime }
import ./visible

pub type Gender = woman | man | nonbinary

pub table RaceClock | column: Column {
  gun               | :gun
  chip              | :chip
}

pub data Finisher {
  bib: Text,
  name: Text,
  gender: Gender?,
  age: Int?,  // On race day.
  gun: RaceTime?,
  chip: RaceTime?,
  // The cells of the columns that the rules test, as `detail_key`s, by heading.
  details: Map<Text, Text> = Map(),
} where gun is not none or chip is not none

pub fn parse_gender(text: Str) -> Gender? {
  match text.lower_ascii() {
    "f" | "w" | "female" | "woman" => :woman
    "m" | "male" | "man" => :man
    "x" | "nb" | "nonbinary" | "non-binary" => :nonbinary
    else => none
  }
}

// What a cell and a `where` clause's value are compared by. A gender's spellings all have one key.
pub fn detail_key(columns: Columns, heading: Str, text: Str) -> Text {
  key = visible.key(text)
  is_gender = columns.is_headed(:gender, heading)
  if is_gender and parse_gender(key) is some(gender) { gender.name } else { key }
}

// A runner whom the start mat missed is timed from the gun, which can't give them an advantage.
// A gun time is only missing from a file that has none, and then no category may ask for it.
pub fn Finisher.time_on(self, clock: RaceClock) -> RaceTime {
  claim if @gun is none or (clock is :chip and @chip is not none) {
    @chip == result
  } else {
    @gun == result
  }

  time = match clock {
    :gun => @gun else @chip
    :chip => @chip else @gun
  }

  time else panic("a finisher has at least one time")
}

// Whether this runner has nothing that the file doesn't give, and a gun time if it gives those.
pub spec fn Finisher.fits(self, columns: Columns) -> Bool {
  (@gun is not none) == columns.has(:gun)
    and (@chip is none or columns.has(:chip))
    and (@gender is none or columns.has(:gender))
    and (@age is none or columns.has(:born) or columns.has(:age))
}

pub fn age_on(day: Date, born: Date) -> Int {
  // Someone's age is the number of the last birthday that has come, even if it came on this day.
  claim (born.year + result, born.month, born.day) <= (day.year, day.month, day.day)
  claim (born.year + result + 1, born.month, born.day) > (day.year, day.month, day.day)

  has_had_birthday = (day.month, day.day) >= (born.month, born.day)
  day.year - born.year - if has_had_birthday { 0 } else { 1 }
}

// Everyone who finished, in an order that owes nothing to the order of the results file. Code that
// picks or prints winners only ever sees the finishers in this form.
pub type Field { pub readonly finishers: List<Finisher> }
  claim every i in 0..@finishers.size {
    every j in 0..i { @finishers[j].bib < @finishers[i].bib }
  }

// Returns none if two finishers have the same bib.
pub fn Field.of(take rows: List<Finisher>) -> Field? {
  claim (result is not none) == (old rows).all_distinct(finisher => finisher.bib)
  claim if result is some(field) { is_permutation(field.finishers, old rows) }

  finishers = rows.sorted_by(finisher => finisher.bib[..])
  for i in 1..finishers.size {
    if finishers[i - 1].bib == finishers[i].bib { return none }
  }

  Field { finishers }
}
