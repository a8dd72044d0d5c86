// Picks the row that counts for a runner whom the finish mat read more than once.
import ./finishers { Finisher }

// Keeps one whole row for each bib.
pub fn keep_first(take rows: List<Finisher>) -> List<Finisher> {
  var kept = Map<Text, Finisher>()
  for row in take rows {
    if kept.get(row.bib) is some(best) and not comes_before(row, best) { continue }
    kept[row.bib] = row
  }

  kept.values()
}

// Equal times are settled by the rest of what the rows say, with blanks last. Going by their places
// in the file would let a shuffle change who wins.
fn comes_before(a: Finisher, b: Finisher) -> Bool {
  if times(a) != times(b) { return times(a) < times(b) }
  if gender_and_age(a) != gender_and_age(b) { return gender_and_age(a) < gender_and_age(b) }
  tested_cells(a) < tested_cells(b)
}

// In a file with no gun times, the first of these is the chip time.
fn times(row: Finisher) -> (Int, (Bool, Int)) { (row.time_on(:gun), blank_last(row.chip)) }

fn gender_and_age(row: Finisher) -> ((Bool, Int), (Bool, Int)) {
  (blank_last(row.gender.map(gender => Int(gender))), blank_last(row.age))
}

fn tested_cells(row: Finisher) -> List<(Text, Bool, Text)> {
  row.details.map((heading, cell) => (heading, cell.is_empty(), cell))
}

fn blank_last(value: Int?) -> (Bool, Int) {
  if value is some(number) { (false, number) } else { (true, 0) }
}
