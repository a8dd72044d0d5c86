// Reads one row of a results file. No other row has any bearing on what it says.
import time { Date }
import unicode
import ./bounds { Bounds, one_day }
import ./columns { Column, Columns }
import ./dates
import ./finishers { Finisher, Gender, age_on, detail_key, parse_gender }
import ./race_time { RaceTime }
import ./rules { Rules }
import ./visible

// What it takes to read a row. `tested_columns` is the rules' own, worked out once for all rows.
// Both lists are of `visible.key`s.
pub data Layout { rules: read Rules, headings: List<Text>, tested_columns: List<Text> }

pub type Entry =
  | finished(Finisher)
  | did_not_finish(bib: Text)
  // It has no bib or name if the bib is blank, or its cells are out of place.
  | bad(bib: Text?, name: Text?, message: Text)

data Row { layout: read Layout, cells: [Text] }
type BadRow { message: Text }

pub fn Entry.bib(self) -> Text? {
  match self {
    :finished(finisher) => finisher.bib
    :did_not_finish(bib) => bib
    :bad(bib, _, _) => bib
  }
}

// The name on a finisher's row, or on a bad row that may be a finisher's once it's mended.
pub fn Entry.finisher_name(self) -> Text? {
  match self {
    :finished(finisher) => finisher.name
    :did_not_finish(_) => none
    :bad(_, name, _) => name
  }
}

pub fn Layout.entry(self, cells: [Text]) -> Entry {
  spec written = Row { layout: self, cells }

  // One of these words is enough to keep a runner from winning, whatever else the row says.
  claim if result is :finished(_) { not says_no_finish(written) }
  claim if result is :finished(_) { not has_misplaced_status(written) }

  // Nobody else is quietly left out, unless they have no status and no time.
  claim if result is :did_not_finish(_) {
    says_no_finish(written)
      or every column in [Column.status, :gun, :chip] { cell(written, column).is_empty() }
  }

  // A runner has their own row's bib, and a finisher has its times, each on the right clock.
  claim if result is not :bad(_, _, _) { result.bib() is some(own) and own == cell(written, :bib) }
  claim if result is :finished(runner) {
    gives_time(written, :gun, runner.gun) and gives_time(written, :chip, runner.chip)
  }

  claim if result is :finished(runner) { runner.fits(@rules.columns) }
  claim if result is :finished(runner) { runner.gender == parse_gender(cell(written, :gender)) }
  claim if result is :finished(runner) { runner.time_on(:chip) <= runner.time_on(:gun) }
  claim if result is :finished(runner) { gives_age(written, runner.age, @rules.race_day) }
  claim if result is :finished(runner) { @rules.bounds.allow(runner) }

  if cells.size != @headings.size {
    return :bad(none, none, "a row has a different number of cells than the header")
  }

  row = Row { layout: self, cells }
  bib = cell(row, :bib)
  if bib.is_empty() { return :bad(none, none, "the bib is blank") }
  read_runner(row, bib) catch BadRow { message } { :bad(bib, read_name(row), message) }
}

// The only rows that the bounds turn bad are those of the finishers who are beyond them.
pub proof fn bounds_reject_nobody_else(layout: Layout, cells: [Text]) {
  spec no_limits = Rules { ..layout.rules, bounds: Bounds { slowest_time: Int.max_value() } }
  spec lenient = Layout { ..layout, rules: no_limits }

  claim if layout.entry(cells) returns bounded and lenient.entry(cells) returns unbounded {
    match unbounded {
      :finished(runner) => (bounded is :finished(_)) == layout.rules.bounds.allow(runner)
      :did_not_finish(_) => bounded is :did_not_finish(_)
      :bad(_, _, _) => bounded is :bad(_, _, _)
    }
  }
}

spec fn says_no_finish(row: Row) -> Bool {
  any column in [Column.status, :gun, :chip] { is_no_finish_word(cell(row, column)) }
}

// If no column is headed as the status, it could be any but the bib and the name's parts.
spec fn has_misplaced_status(row: Row) -> Bool {
  not (any heading in row.layout.headings { row.columns().keys(:status).has(heading) })
    and any i, heading in row.layout.headings {
      not row.columns().keys(:bib).has(heading)
        and not row.columns().keys(:name).has(heading)
        and row.cells.get(i) is some(text)
        and is_no_finish_word(visible.trim(text))
    }
}

spec fn is_no_finish_word(text: Str) -> Bool { ["dnf", "dns", "dq", "dsq"].has(text.lower_ascii()) }

spec fn gives_time(row: Row, column: Column, time: RaceTime?) -> Bool {
  if time is none {
    cell(row, column).is_empty()
  } else {
    race_time.parse(cell(row, column)) == time
  }
}

spec fn gives_age(row: Row, age: Int?, race_day: Date) -> Bool {
  if row.columns().has(:age) { return states_age(cell(row, :age), age) }
  years = age else return cell(row, :born).is_empty()
  born = dates.parse(cell(row, :born), row.columns().date_order) else return false
  born <= race_day
    and has_turned(years, born, race_day)
    and not has_turned(years + 1, born, race_day)
}

spec fn states_age(text: Str, age: Int?) -> Bool {
  stated = age else return text is "" | "0" | "00" | "000"
  stated > 0 and text.size <= 3 and text.parse_digits(10) == stated
}

// This is put in terms of birthdays, so that it shares no arithmetic with the code.
spec fn has_turned(age: Int, born: Date, day: Date) -> Bool {
  (born.year + age, born.month, born.day) <= (day.year, day.month, day.day)
}

fn Row.columns(self) -> read Columns { @layout.rules.columns }

// A column that the file doesn't give reads as blank.
fn cell(row: Row, column: Column) -> Str {
  key = row.columns().keys(column).first() else return ""
  visible.trim(untrimmed_cell(row, key))
}

// A column that the file may leave out reads as blank.
fn untrimmed_cell(row: Row, key: Str) -> Str {
  position = row.layout.headings.find_where(heading => heading == key) else return ""
  row.cells[position]
}

fn read_runner(row: Row, bib: Str) -> Entry {
  (gun_text, chip_text) = (cell(row, :gun), cell(row, :chip))
  status = cell(row, :status)
  if [status, gun_text, chip_text].any(text => means_no_finish(text)) {
    return :did_not_finish(bib)
  }

  if status.lower_ascii() is not "" | "ok" | "finished" {
    fail bad_cell("status", status, "blank, OK, finished, DNF, DNS, DQ or DSQ")
  }

  if status.is_empty() and gun_text.is_empty() and chip_text.is_empty() {
    return :did_not_finish(bib)
  }

  check_for_misplaced_status(row)
  (gun, chip) = read_times(gun_text, chip_text, row.layout.rules)
  :finished(Finisher {
    bib,
    name: read_name(row),
    gender: read_gender(cell(row, :gender)),
    age: read_age(row),
    gun,
    chip,
    details: Map.of(
      row.layout.tested_columns,
      key => (key, detail_key(row.columns(), key, visible.trim(untrimmed_cell(row, key)))),
    ),
  })
}

// A DQ under another heading may be a status or a team's initials, and only the director knows.
fn check_for_misplaced_status(row: Row) {
  claim fails == has_misplaced_status(row)

  if row.layout.headings.any(heading => row.columns().is_headed(:status, heading)) { return }
  for i, heading in row.layout.headings {
    if row.columns().is_headed(:bib, heading) or row.columns().is_headed(:name, heading) {
      continue
    }

    text = visible.trim(row.cells[i])
    if not means_no_finish(text) { continue }
    kind = if row.columns().is_headed(:age, heading) { "age column" } else { "column" }
    column = if heading.is_empty() { "column {i + 1}" } else { "the {kind} \"{heading}\"" }
    fail BadRow {
      message: "{column} says \"{text}\", so head it \"status\", or add a \"status\" column",
    }
  }
}

// This is asked of nearly every cell, and the size spares most of them a copy.
fn means_no_finish(text: Str) -> Bool {
  text.size <= 3 and text.lower_ascii() is "dnf" | "dns" | "dq" | "dsq"
}

// Invisible characters are kept, since a joiner can change how the end of a name is drawn.
fn read_name(row: Row) -> Text {
  keys = row.columns().keys(:name)
  if keys is [whole] { return unicode.trim(untrimmed_cell(row, whole)) }
  parts = keys.map(key => unicode.trim(untrimmed_cell(row, key)))
  parts.filter(each => not visible.trim(each).is_empty()).join(" ")
}

// A chip time may be blank only if there's a gun time to stand in for it.
fn read_times(gun_text: Str, chip_text: Str, rules: Rules) -> (RaceTime?, RaceTime?) {
  if not rules.columns.has(:gun) {
    return (none, read_time("chip time", chip_text, rules.bounds))
  }

  gun = read_time("gun time", gun_text, rules.bounds)
  if chip_text.is_empty() { return (gun, none) }
  chip = read_time("chip time", chip_text, rules.bounds)
  if chip > gun {
    fail BadRow { message: "the chip time {chip_text} is longer than the gun time {gun_text}" }
  }

  (gun, chip)
}

fn read_time(what: Str, text: Str, bounds: Bounds) -> RaceTime {
  elapsed =
    race_time.parse(text) else fail bad_cell(what, text, "a time such as 38:10 or 1:02:03.4")
  if bounds.fastest_time is some(fastest) and elapsed < fastest {
    fail BadRow {
      message: "the {what} {text} is below the rules' fastest time, {race_time.format(fastest)}",
    }
  }

  if bounds.slowest_time is some(slowest) and elapsed > slowest {
    fail BadRow {
      message: "the {what} {text} is above the rules' slowest time, {race_time.format(slowest)}",
    }
  }

  if bounds.slowest_time is none and elapsed >= one_day {
    fail BadRow {
      message: "the {what} {text} is 24 hours or more, and the rules give no `slowest time`",
    }
  }

  elapsed
}

fn read_gender(text: Str) -> Gender? {
  if text.is_empty() { return none }
  gender = parse_gender(text) else fail bad_cell("gender", text, "F, M, X or blank")
  gender
}

fn read_age(row: Row) -> Int? {
  rules = row.layout.rules
  born = if rules.columns.has(:age) { none } else { read_birth_date(cell(row, :born), rules) }
  age = if born is some(date) {
    age_on(rules.race_day, date)
  } else {
    try read_stated_age(cell(row, :age))
  }

  if rules.bounds.oldest_age is some(oldest) and age > oldest {
    start = if born is some(date) {
      "the birth date {date} gives an age of {age},"
    } else {
      "the age {age} is"
    }

    fail BadRow { message: "{start} above the rules' oldest age, {oldest}" }
  }

  age
}

fn read_stated_age(text: Str) -> Int? {
  claim if succeeds { states_age(text, result) }

  if text.is_empty() { return none }
  digits = if text.size <= 3 { text.parse_digits(10) } else { none }
  age = digits else fail bad_cell("age", text, "one to three digits, or blank")
  if age == 0 { none } else { age }  // Timers write zero for an age that they don't know.
}

fn read_birth_date(text: Str, rules: Rules) -> Date? {
  if text.is_empty() { return none }
  date_order = rules.columns.date_order
  born = dates.parse(text, date_order) else {
    other = if date_order is some(order) { " or {order.example}" } else { "" }
    fail bad_cell("birth date", text, "a date such as 1985-03-27{other}")
  }

  if born > rules.race_day {
    fail BadRow { message: "the birth date {born} is after race day" }
  }

  born
}

fn bad_cell(what: Str, text: Str, expected: Str) -> BadRow {
  BadRow { message: "the {what} is \"{text}\", but should be {expected}" }
}
