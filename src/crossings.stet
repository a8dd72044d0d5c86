// Checks the rows of a runner whom the finish mat read more than once, and picks the one that
// counts.
part proofs/crossings

import ./finishers { Finisher }
import ./mistakes { Mistake }

// The positions of the rows that all of a bib's are compared with: the top one that gives a gender,
// that gives an age, and that has the lowest time. Comparing every pair would be too slow for a mat
// that reads someone thousands of times.
data References { gender: Size, age: Size, first: Size }

// Reports each row that can't be one runner with the others of its bib. `lines` has each row's
// line.
pub fn disagreements(rows: [Finisher], lines: [Int]) -> List<Mistake> {
  require lines.size == rows.size
  claim result.is_empty() == agree(rows)

  references = references_by_bib(rows)
  var found = List<Mistake>()
  for i, row in rows {
    invariant found.is_empty() == every earlier in rows[..i] {
      references.get(earlier.bib) is some(theirs) and matches(earlier, theirs, rows)
    }

    own = references.get(row.bib) else panic("every bib has references")
    (other, subject) = disagreement(row, own, rows) else continue
    both = "line {lines[other]} and line {lines[i]}"
    message = "bib {row.bib} is on {both}, which disagree about {subject}"
    found.push(Mistake { line: lines[i], message })
  }

  proof references_are_enough(rows, references)
  found
}

fn references_by_bib(rows: [Finisher]) -> Map<Text, References> {
  claim every row in rows {
    result.get(row.bib) is some(own) and stand_for(own, row, rows)
  }

  claim never panics

  var references = Map<Text, References>()
  for i, row in rows {
    invariant every bib, theirs in references { are_of_bib(theirs, bib, rows) }
    invariant every earlier in rows[..i] {
      references.get(earlier.bib) is some(theirs) and stand_for(theirs, earlier, rows)
    }

    edit own = references.get_or_insert(row.bib, References { gender: i, age: i, first: i })
    if rows[own.gender].gender is none { own.gender = i }
    if rows[own.age].age is none { own.age = i }
    if finish_time(row) < finish_time(rows[own.first]) { own.first = i }
  }

  references
}

// The position of a row that this one disagrees with, and what about.
fn disagreement(row: Finisher, own: References, rows: [Finisher]) -> (Size, Text)? {
  proved require are_of_bib(own, row.bib, rows)
  claim (result is none) == matches(row, own, rows)

  if row.gender is not none and row.gender != rows[own.gender].gender {
    return (own.gender, "the gender")
  }

  if row.age is not none and row.age != rows[own.age].age { return (own.age, "the age") }
  if finish_time(row) != finish_time(rows[own.first]) { return none }
  (own.first, try difference(row, rows[own.first]))
}

// Names something that could decide a prize, and that these rows differ in, if only by a blank.
fn difference(a: Finisher, b: Finisher) -> Text? {
  claim (result is none) == say_the_same(a, b)

  if a.chip != b.chip { return "the chip time" }
  if a.gender != b.gender { return "the gender" }
  if a.age != b.age { return "the age" }
  if a.details.entry_list() == b.details.entry_list() { return none }
  mistakes.quoted_list(a.details.keys().filter(key => a.details.get(key) != b.details.get(key)))
}

// This is the chip time in a file with no gun times.
fn finish_time(row: Finisher) -> Int { row.time_on(:gun) }

// Keeps one whole row for each bib. If the rows agree, any that has the lowest time will do.
pub fn keep_first(take rows: List<Finisher>) -> List<Finisher> {
  claim are_first_finishes(result, old rows)

  var kept = Map<Text, Finisher>()
  for i, row in take rows {
    invariant every bib, best in kept { best.bib == bib and is_among(best, (old rows)[..i]) }
    invariant every earlier in (old rows)[..i] {
      kept.get(earlier.bib) is some(best) and not is_later(best, earlier)
    }

    if kept.get(row.bib) is some(best) and finish_time(best) <= finish_time(row) { continue }
    kept[row.bib] = row
  }

  kept.values()
}

// Whether each bib's rows can be made into one runner.
pub spec fn agree(rows: [Finisher]) -> Bool {
  every a in rows {
    every b in rows {
      if a.bib == b.bib {
        could_be_one_person(a, b)
          and if is_first(a, rows) and is_first(b, rows) { say_the_same(a, b) }
      }
    }
  }
}

spec fn could_be_one_person(a: Finisher, b: Finisher) -> Bool {
  (a.gender is none or b.gender is none or a.gender == b.gender)
    and (a.age is none or b.age is none or a.age == b.age)
}

spec fn is_first(row: Finisher, rows: [Finisher]) -> Bool {
  every other in rows { other.bib != row.bib or not is_later(row, other) }
}

spec fn say_the_same(a: Finisher, b: Finisher) -> Bool {
  a.chip == b.chip
    and a.gender == b.gender
    and a.age == b.age
    and a.details.entry_list() == b.details.entry_list()
}

// Each bib is kept once, with one of its own rows, whole, and none of its rows has an earlier time.
pub spec fn are_first_finishes(kept: [Finisher], rows: [Finisher]) -> Bool {
  kept.all_distinct(runner => runner.bib)
    and (every runner in kept { is_among(runner, rows) })
    and every row in rows {
      any runner in kept { runner.bib == row.bib and not is_later(runner, row) }
    }
}

spec fn is_among(runner: Finisher, rows: [Finisher]) -> Bool {
  any row in rows { identical(row, runner) }
}

spec fn is_later(a: Finisher, b: Finisher) -> Bool {
  (a.gun else a.chip) is some(own) and (b.gun else b.chip) is some(other) and own > other
}
