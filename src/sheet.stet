// Splits CSV into rows of cells, forgiving the spaces and empty rows that people leave in it.
import csv
import unicode

const separators: List<csv.Separator> = [',', ';', '\t', '|']
const leniency = csv.Leniency { trim_around_quotes: true }

// Returns the text as strict CSV, and its separator, which is the one that finds the most `wanted`
// headings. The other rows have no say, because a guess from them would depend on their order.
pub fn tidy(text: Str, wanted: [Text]) -> (Text, csv.Separator) {
  separator = separators.max_by(each => count_headings(text, each, wanted))
    else panic("there are separators to choose from")

  // Repairing is slow, and most files have no need of it.
  has_spaced_quote = [" \"", "\" ", "\t\"", "\"\t"].any(pair => text.contains(pair))
  (if has_spaced_quote { csv.repair(text, separator, leniency) } else { text }, separator)
}

// This goes a line at a time, so that it needn't repair the whole text for each separator.
fn count_headings(text: Str, separator: csv.Separator, wanted: [Text]) -> Int {
  var reader = csv.line_reader_with(csv.Options { separator, leniency })
  for line in text.split('\n') {
    match reader.add_line(line.trim_suffix("\r")) {
      :row if not is_empty_row(reader.row) => {
        return reader.row.count(heading => wanted.has(unicode.name_key(heading)))
      }
      :row | :need_input => {}
      :invalid(_) => return 0
    }
  }

  0
}

// Reads the first row that isn't empty, as `unicode.name_key`s.
pub fn read_headings(edit reader: csv.Reader) -> List<Text> {
  if not next_row(edit reader) { return [] }
  headings = reader.row.map(heading => unicode.name_key(heading))
  named = headings.filter(heading => not heading.is_empty())
  if Set.of(named).size < named.size {
    fail csv.ParseError { line: reader.line, kind: :duplicate_column }
  }

  headings
}

// Moves to the next row that isn't empty.
pub fn next_row(edit reader: csv.Reader) -> Bool {
  while reader.next() {
    if not is_empty_row(reader.row) { return true }
  }

  false
}

fn is_empty_row(cells: [Text]) -> Bool { cells.all(cell => unicode.trim(cell).is_empty()) }
