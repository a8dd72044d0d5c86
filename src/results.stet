// Reads a results file, which is CSV with a row for each runner.
import csv
import time { Date }
import ./bounds { Bounds }
import ./columns { Columns }
import ./entries { Layout }
import ./finishers { Field }
import ./mistakes { Mistakes }
import ./roster { Roster }
import ./sheet
import ./visible

// Fails with every row that's wrong, since any of them might have been a winner's.
pub fn read(
  text: Str,
  race_day: Date,
  detail_columns: [Text] = [],
  bounds: Bounds = Bounds {},
  columns: Columns = Columns(),
  keeps_first_finish: Bool = false,
) -> Field {
  claim if succeeds {
    every runner in result.finishers { bounds.allow(runner) and runner.fits(columns) }
  }

  wanted = columns.needed.map(heading => visible.key(heading))
  (strict, separator) = sheet.tidy(text, wanted)
  var reader = csv.reader(strict, separator)
  headings = sheet.read_headings(edit reader, separator, wanted)
  check_columns(headings, reader.line, columns, detail_columns)

  layout = Layout { headings, columns, race_day, detail_columns, bounds }
  var roster = Roster(keeps_first_finish)
  {
    while sheet.next_row(edit reader, separator) {
      invariant every entry in roster.entries {
        if entry is :finished(runner) { bounds.allow(runner) and runner.fits(columns) }
      }

      roster.add(layout.entry(reader.row), reader.line)
    }
  } catch broken {
    fail Mistakes { list: roster.mistakes() + broken.list }
  }

  roster.field()
}

fn check_columns(headings: [Text], line: Int, columns: Columns, detail_columns: [Text]) {
  var missing = Map.of(columns.needed, heading => (visible.key(heading), heading))
  for key in detail_columns { _ = missing.get_or_insert(key, key) }
  missing.retain((key, _) => not headings.has(key))
  if missing.is_empty() { return }
  fail mistakes.at(
    line,
    "the first row has no heading for {mistakes.quoted_list(missing.values())}",
  )
}
