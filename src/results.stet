// Reads a results file, which is CSV with a row for each runner.
import csv
import ./entries { Layout }
import ./finishers { Field }
import ./mistakes { Mistakes }
import ./roster { Roster }
import ./rules { Rules }
import ./sheet
import ./visible

// Fails with every row that's wrong, since any of them might have been a winner's.
pub fn read(text: Str, rules: Rules) -> Field {
  claim if succeeds {
    every runner in result.finishers { rules.bounds.allow(runner) and runner.fits(rules.columns) }
  }

  wanted = rules.columns.needed.map(heading => visible.key(heading))
  (strict, separator) = sheet.tidy(text, wanted)
  var reader = csv.reader(strict, separator)
  headings = sheet.read_headings(edit reader, separator, wanted)
  layout = Layout { rules, headings, tested_columns: rules.tested_columns() }
  check_columns(layout, reader.line)

  var roster = Roster(rules.keeps_first_finish)
  {
    while sheet.next_row(edit reader, separator) {
      invariant every entry in roster.entries {
        if entry is :finished(runner) { rules.bounds.allow(runner) and runner.fits(rules.columns) }
      }

      roster.add(layout.entry(reader.row), reader.line)
    }
  } catch broken {
    fail Mistakes { list: roster.mistakes() + broken.list }
  }

  roster.field()
}

fn check_columns(layout: Layout, line: Int) {
  var missing = Map.of(layout.rules.columns.needed, heading => (visible.key(heading), heading))
  for key in layout.tested_columns { _ = missing.get_or_insert(key, key) }
  missing.retain((key, _) => not layout.headings.has(key))
  if missing.is_empty() { return }
  fail mistakes.at(
    line,
    "the first row has no heading for {mistakes.quoted_list(missing.values())}",
  )
}
