// Checks the rows of a runner whom the finish mat read more than once, and picks the one that
// counts.
part proofs/crossings

import ./finishers { Finisher }
import ./mistakes { Mistake }

// A finisher's row, and the line of the results file that it's on.
data Crossing { runner: Finisher, line: Int }

// The positions of the rows that all of a bib's are compared with: the top one that gives a gender,
// that gives an age, and that has the lowest time. Comparing every pair would be too slow for a mat
// that reads someone thousands of times.
data TopRows { with_gender: Size, with_age: Size, earliest: Size }

// The finishers' rows of a file in which a bib may have several.
pub type Crossings { rows: List<Crossing> = [], tops: Map<Text, TopRows> = Map() }
  claim are_top_rows(@tops, @rows)

pub spec fn Crossings.runners(self) -> [Finisher] { runners_of(@rows) }

pub fn Crossings.new() -> Crossings {
  claim result.runners().is_empty()

  Crossings {}
}

pub fn Crossings.add(edit self, take runner: Finisher, line: Int) {
  claim identical(@runners(), (old self).runners() + [old runner])
  claim never panics

  i = @rows.size
  @rows.push(Crossing { runner, line })
  added = @rows[i].runner
  edit top = @tops.get_or_insert(added.bib, TopRows { with_gender: i, with_age: i, earliest: i })
  if @rows[top.with_gender].runner.gender is none { top.with_gender = i }
  if @rows[top.with_age].runner.age is none { top.with_age = i }
  if finish_time(added) < finish_time(@rows[top.earliest].runner) { top.earliest = i }
}

// Reports each row that can't be one runner with the others of its bib.
pub fn Crossings.disagreements(self) -> List<Mistake> {
  claim result.is_empty() == agree(@runners())

  var found = List<Mistake>()
  for i, row in @rows {
    invariant found.is_empty() == every above in @rows[..i] {
      @tops.get(above.runner.bib) is some(top) and agrees_with(above.runner, top, @rows)
    }

    top = @tops.get(row.runner.bib) else panic("every bib has top rows")
    (other, subject) = disagreement(row.runner, top, @rows) else continue
    both = "line {@rows[other].line} and line {row.line}"
    message = "bib {row.runner.bib} is on {both}, which disagree about {subject}"
    found.push(Mistake { line: row.line, message })
  }

  proof top_rows_are_enough(@rows, @tops)
  found
}

// The position of a row that this runner's disagrees with, and what about.
fn disagreement(runner: Finisher, top: TopRows, rows: [Crossing]) -> (Size, Text)? {
  proved require are_of_bib(top, runner.bib, rows)
  claim (result is none) == agrees_with(runner, top, rows)

  if runner.gender is not none and runner.gender != rows[top.with_gender].runner.gender {
    return (top.with_gender, "the gender")
  }

  if runner.age is not none and runner.age != rows[top.with_age].runner.age {
    return (top.with_age, "the age")
  }

  earliest = rows[top.earliest].runner
  if finish_time(runner) != finish_time(earliest) { return none }
  (top.earliest, try difference(runner, earliest))
}

// Names something that could decide a prize, and that these rows differ in, if only by a blank.
fn difference(a: Finisher, b: Finisher) -> Text? {
  claim (result is none) == say_the_same(a, b)

  if a.chip != b.chip { return "the chip time" }
  if a.gender != b.gender { return "the gender" }
  if a.age != b.age { return "the age" }
  if a.details.entry_list() == b.details.entry_list() { return none }
  mistakes.quoted_list(a.details.keys().filter(key => a.details.get(key) != b.details.get(key)))
}

// This is the chip time in a file with no gun times.
fn finish_time(row: Finisher) -> Int { row.time_on(:gun) }

// Keeps one whole row for each bib. If the rows agree, any that has the lowest time will do.
pub fn Crossings.keep_first(self) -> List<Finisher> {
  claim are_first_finishes(result, @runners())

  @tops.values().map(top => @rows[top.earliest].runner)
}

// Whether each bib's rows can be made into one runner.
pub spec fn agree(rows: [Finisher]) -> Bool {
  every a in rows {
    every b in rows {
      if a.bib == b.bib {
        could_be_one_person(a, b)
          and if is_first(a, rows) and is_first(b, rows) { say_the_same(a, b) }
      }
    }
  }
}

spec fn could_be_one_person(a: Finisher, b: Finisher) -> Bool {
  (a.gender is none or b.gender is none or a.gender == b.gender)
    and (a.age is none or b.age is none or a.age == b.age)
}

spec fn is_first(row: Finisher, rows: [Finisher]) -> Bool {
  every other in rows { other.bib != row.bib or not is_later(row, other) }
}

spec fn say_the_same(a: Finisher, b: Finisher) -> Bool {
  a.chip == b.chip
    and a.gender == b.gender
    and a.age == b.age
    and a.details.entry_list() == b.details.entry_list()
}

// Each bib is kept once, with one of its own rows, whole, and none of its rows has an earlier time.
pub spec fn are_first_finishes(kept: [Finisher], rows: [Finisher]) -> Bool {
  kept.all_distinct(runner => runner.bib)
    and (every runner in kept { is_among(runner, rows) })
    and every row in rows {
      any runner in kept { runner.bib == row.bib and not is_later(runner, row) }
    }
}

spec fn is_among(runner: Finisher, rows: [Finisher]) -> Bool {
  any row in rows { identical(row, runner) }
}

spec fn is_later(a: Finisher, b: Finisher) -> Bool {
  (a.gun else a.chip) is some(own) and (b.gun else b.chip) is some(other) and own > other
}
