// Reads a results file, which is CSV with a row for each runner.
import csv
import time { Date }
import unicode
import ./finishers { Field, Finisher, Gender }
import ./mistakes { Mistake, Mistakes }
import ./race_time { RaceTime }
import ./sheet

const required_columns: List<Text> = ["bib", "name", "gender", "born", "gun", "chip"]

data Row { headings: [Text], cells: [Text] }
type BadRow { message: Text }

// Fails with every row that's wrong, since any of them might have been a winner's.
pub fn read(text: Str, race_day: Date, detail_columns: [Text] = []) -> Field {
  var found = List<Mistake>(), rows = List<Finisher>(), bib_lines = Map<Text, Int>()
  (strict, separator) = sheet.tidy(text, required_columns)
  var reader = csv.reader(strict, separator)
  {
    headings = sheet.read_headings(edit reader)
    check_columns(headings, reader.line, detail_columns)
    while sheet.next_row(edit reader) {
      row = Row { headings, cells: reader.row }
      {
        if row.cells.size != headings.size {
          fail BadRow { message: "{csv.ErrorKind.wrong_cell_count.message()}" }
        }

        record_bib(edit bib_lines, cell(row, "bib"), reader.line)
        if read_finisher(row, race_day, detail_columns) is some(finisher) { rows.push(finisher) }
      } catch BadRow { message } {
        found.push(Mistake { line: reader.line, message })
      }
    }
  } catch csv.ParseError { line, kind } {
    found.push(Mistake { line, message: "{kind.message()}" })
  }

  if not found.is_empty() { fail Mistakes { list: found } }
  Field.of(rows) else panic("a repeated bib has been reported")
}

fn check_columns(headings: [Text], line: Int, detail_columns: [Text]) {
  missing =
    Set.of(required_columns + detail_columns).keys().filter(column => not headings.has(column))
  if missing.is_empty() { return }
  fail mistakes.at(line, "the first row has no heading for {mistakes.quoted_list(missing)}")
}

// A column that the file may leave out reads as blank.
fn cell(row: Row, column: Str) -> Str {
  position = row.headings.find_where(heading => heading == column) else return ""
  unicode.trim(row.cells[position])
}

// Runners who didn't finish count here too, or a disqualified runner's other row could win.
fn record_bib(edit bib_lines: Map<Text, Int>, bib: Str, line: Int) {
  if bib.is_empty() { fail BadRow { message: "the bib is blank" } }
  if bib_lines.get(bib) is some(first) {
    fail BadRow { message: "bib {bib} is also on line {first}" }
  }

  bib_lines[bib] = line
}

// Returns none for a runner who didn't finish.
fn read_finisher(row: Row, race_day: Date, detail_columns: [Text]) -> Finisher? {
  (gun_text, chip_text) = (cell(row, "gun"), cell(row, "chip"))
  status = cell(row, "status")
  if [status, gun_text, chip_text].any(text => means_no_finish(text)) { return none }
  if status.lower_ascii() is not "" | "ok" | "finished" {
    fail bad_cell("status", status, "blank, OK, finished, DNF, DNS, DQ or DSQ")
  }

  if status.is_empty() and gun_text.is_empty() and chip_text.is_empty() { return none }
  gun = read_time("gun time", gun_text)
  chip: RaceTime? = if chip_text.is_empty() { none } else { read_time("chip time", chip_text) }
  if chip is some(net) and net > gun {
    fail BadRow { message: "the chip time {chip_text} is longer than the gun time {gun_text}" }
  }

  Finisher {
    bib: cell(row, "bib"),
    name: cell(row, "name"),
    gender: read_gender(cell(row, "gender")),
    born: read_birth_date(cell(row, "born"), race_day),
    gun,
    chip,
    details: Map.of(detail_columns, column => (column, unicode.name_key(cell(row, column)))),
  }
}

fn means_no_finish(text: Str) -> Bool { text.lower_ascii() is "dnf" | "dns" | "dq" | "dsq" }

fn read_time(what: Str, text: Str) -> RaceTime {
  race_time.parse(text) else fail bad_cell(what, text, "a time such as 38:10 or 1:02:03.4")
}

fn read_gender(text: Str) -> Gender? {
  match text.lower_ascii() {
    "" => none
    "f" | "w" | "female" | "woman" => :woman
    "m" | "male" | "man" => :man
    "x" | "nb" | "nonbinary" | "non-binary" => :nonbinary
    else => fail bad_cell("gender", text, "F, M, X or blank")
  }
}

fn read_birth_date(text: Str, race_day: Date) -> Date? {
  if text.is_empty() { return none }
  born = Date.parse(text) else fail bad_cell("birth date", text, "a date such as 1985-03-27")
  if born > race_day {
    fail BadRow { message: "the birth date {born} is after race day" }
  }

  born
}

fn bad_cell(what: Str, text: Str, expected: Str) -> BadRow {
  BadRow { message: "the {what} is \"{text}\", but should be {expected}" }
}
