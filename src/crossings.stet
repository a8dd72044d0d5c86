// Checks the rows of a runner whom the finish mat read more than once, and picks the one that
// counts.
part proofs/crossings

import ./finishers { Finisher }
import ./mistakes { Mistake }

// The positions of the rows that all of a bib's are compared with: the top one that gives a gender,
// and the top one that gives an age. Comparing every pair would be too slow for a mat that sticks.
data References { gender: Size, age: Size }

// Reports each row that can't be one runner with the others of its bib. `lines` has each row's
// line.
pub fn disagreements(rows: [Finisher], lines: [Int]) -> List<Mistake> {
  require lines.size == rows.size
  claim result.is_empty() == agree(rows)

  references = references_by_bib(rows)
  var found = List<Mistake>()
  for i, row in rows {
    own = references.get(row.bib) else panic("every bib has references")
    (other, subject) = disagreement(row, own, rows) else continue
    both = "line {lines[other]} and line {lines[i]}"
    message = "bib {row.bib} is on {both}, which disagree about {subject}"
    found.push(Mistake { line: lines[i], message })
  }

  found
}

fn references_by_bib(rows: [Finisher]) -> Map<Text, References> {
  var references = Map<Text, References>()
  for i, row in rows {
    edit own = references.get_or_insert(row.bib, References { gender: i, age: i })
    if rows[own.gender].gender is none { own.gender = i }
    if rows[own.age].age is none { own.age = i }
  }

  references
}

// The position of a row that this one disagrees with, and what about.
fn disagreement(row: Finisher, own: References, rows: [Finisher]) -> (Size, Text)? {
  if row.gender is not none and row.gender != rows[own.gender].gender {
    return (own.gender, "the gender")
  }

  if row.age is not none and row.age != rows[own.age].age { return (own.age, "the age") }
  none
}

// Keeps one whole row for each bib.
pub fn keep_first(take rows: List<Finisher>) -> List<Finisher> {
  claim are_first_finishes(result, old rows)
  claim are_preferred(result, old rows)

  var kept = Map<Text, Finisher>()
  for i, row in take rows {
    invariant every bib, best in kept { best.bib == bib and is_among(best, (old rows)[..i]) }
    invariant every earlier in (old rows)[..i] {
      kept.get(earlier.bib) is some(best) and not precedes(earlier, best)
    }

    if kept.get(row.bib) is some(best) and not comes_before(row, best) { continue }
    kept[row.bib] = row
  }

  kept.values()
}

// Whether each bib's rows can be made into one runner.
pub spec fn agree(rows: [Finisher]) -> Bool {
  every a in rows {
    every b in rows {
      if a.bib == b.bib {
        could_be_one_person(a, b)
          and if is_first(a, rows) and is_first(b, rows) { say_the_same(a, b) }
      }
    }
  }
}

spec fn could_be_one_person(a: Finisher, b: Finisher) -> Bool {
  (a.gender is none or b.gender is none or a.gender == b.gender)
    and (a.age is none or b.age is none or a.age == b.age)
}

spec fn is_first(row: Finisher, rows: [Finisher]) -> Bool {
  every other in rows { other.bib != row.bib or not is_later(row, other) }
}

spec fn say_the_same(a: Finisher, b: Finisher) -> Bool {
  a.chip == b.chip
    and a.gender == b.gender
    and a.age == b.age
    and a.details.entry_list() == b.details.entry_list()
}

// Each bib is kept once, with one of its own rows, whole, and none of its rows has an earlier time.
pub spec fn are_first_finishes(kept: [Finisher], rows: [Finisher]) -> Bool {
  kept.all_distinct(runner => runner.bib)
    and (every runner in kept { is_among(runner, rows) })
    and every row in rows {
      any runner in kept { runner.bib == row.bib and not is_later(runner, row) }
    }
}

spec fn is_among(runner: Finisher, rows: [Finisher]) -> Bool {
  any row in rows { identical(row, runner) }
}

spec fn is_later(a: Finisher, b: Finisher) -> Bool {
  (a.gun else a.chip) is some(own) and (b.gun else b.chip) is some(other) and own > other
}

pub spec fn are_preferred(kept: [Finisher], rows: [Finisher]) -> Bool {
  every runner in kept {
    every row in rows { row.bib != runner.bib or not precedes(row, runner) }
  }
}

// Equal times are settled by the rest of what the rows say, with blanks last. Going by their places
// in the file would let a shuffle change who wins.
fn comes_before(a: Finisher, b: Finisher) -> Bool {
  claim result == precedes(a, b)

  if rank(a) != rank(b) { rank(a) < rank(b) } else { tested_cells(a) < tested_cells(b) }
}

type BlankLast = (Bool, Int)

fn rank(row: Finisher) -> (BlankLast, BlankLast, BlankLast, BlankLast) {
  gender = row.gender.map(each => Int(each))
  (blank_last(row.gun), blank_last(row.chip), blank_last(gender), blank_last(row.age))
}

fn blank_last(value: Int?) -> BlankLast {
  if value is some(number) { (false, number) } else { (true, 0) }
}

fn tested_cells(row: Finisher) -> List<(Text, Bool, Text)> {
  claim identical(result[..], cells_of(row))

  row.details.entry_list().map(cell => (cell.key, cell.value.is_empty(), cell.value))
}
