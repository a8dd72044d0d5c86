// Splits CSV into rows of cells, forgiving the spaces and empty rows that people leave in it.
import csv
import ./mistakes
import ./visible

const separators: List<csv.Separator> = [',', ';', '\t', '|']
const leniency = csv.Leniency { trim_around_quotes: true }

// Returns the text as strict CSV, and its separator, which is the one that finds the most `wanted`
// headings. The other rows have no say, because a guess from them would depend on their order.
pub fn tidy(text: Str, wanted: [Text]) -> (Text, csv.Separator) {
  separator = separators.max_by(each => count_headings(text, each, wanted))
    else panic("there are separators to choose from")

  // Repairing is slow, and most files have no need of it.
  has_spaced_quote = [" \"", "\" ", "\t\"", "\"\t"].any(pair => text.contains(pair))
  (if has_spaced_quote { csv.repair(text, separator, leniency) } else { text }, separator)
}

// This goes a line at a time, so that it needn't repair the whole text for each separator.
fn count_headings(text: Str, separator: csv.Separator, wanted: [Text]) -> Int {
  var reader = csv.line_reader_with(csv.Options { separator, leniency })
  for line in text.split('\n') {
    match reader.add_line(line.trim_suffix("\r")) {
      :row if not is_empty_row(reader.row) => {
        return reader.row.count(heading => wanted.has(visible.key(heading)))
      }
      :row | :need_input => {}
      :invalid(_) => return 0
    }
  }

  0
}

// Reads the first row that isn't empty, as `visible.key`s.
pub fn read_headings(
  edit reader: csv.Reader,
  separator: csv.Separator,
  wanted: [Text],
) -> List<Text> {
  if not next_row(edit reader, separator) { return [] }
  if runs_into_a_row(reader.row, separator, wanted) {
    fail mistakes.at(
      reader.line,
      "a quote in the headings isn't closed until a line that looks like a runner's row",
    )
  }

  // Nothing tells these from headings that have taken in every runner.
  if has_several_lines(reader.row) and is_at_last_row(reader) {
    fail mistakes.at(
      reader.line,
      "the headings take several lines and no row follows, so look for a stray quote",
    )
  }

  headings = reader.row.map(heading => visible.key(heading))
  named = headings.filter(heading => not heading.is_empty())
  if Set.of(named).size < named.size {
    fail mistakes.at(reader.line, "two columns have the same name")
  }

  headings
}

// Moves to the next row that isn't empty. Fails where the CSV is broken.
pub fn next_row(edit reader: csv.Reader, separator: csv.Separator) -> Bool {
  loop {
    has_row = reader.next() catch e { fail mistakes.at(e.line, "{e.kind.message()}") }
    if not has_row { return false }
    if is_empty_row(reader.row) { continue }
    if has_swallowed_a_row(reader.row, separator) {
      fail mistakes.at(
        reader.line,
        "a quote isn't closed until a later line, and takes in a whole row's separators",
      )
    }

    return true
  }
}

// Stray quotes in two rows make valid CSV, with one cell that holds everything between them. If the
// joined row is as wide as the others, that cell has all the separators of the row that's lost.
fn has_swallowed_a_row(cells: [Text], separator: csv.Separator) -> Bool {
  cells.any(cell => cell.has('\n') and cell.split(separator).count() >= cells.size)
}

// The headings set the width, so there a join may have any. What gives it away is that their first
// line would do by itself, and a later one is just as wide.
fn runs_into_a_row(headings: [Text], separator: csv.Separator, wanted: [Text]) -> Bool {
  lines = unquoted_lines(headings, separator, wanted)
  wanted.all(heading => lines[0].has(heading))
    and lines[1..].any(later => later.size == lines[0].size)
}

// The keys that each line of the headings would have with no quotes. A wanted heading keeps its
// quotes if it may need them, for a separator or for a line break between its words.
fn unquoted_lines(headings: [Text], separator: csv.Separator, wanted: [Text]) -> List<List<Text>> {
  var lines = List<List<Text>>(), line = List<Text>()
  for heading in headings {
    key = visible.key(heading)
    if wanted.has(key) and (key.has(separator) or key.has(' ')) {
      line.push(key)
      continue
    }

    for i, piece in heading.split('\n').list() {
      if i > 0 { lines.push(replace(edit line, [])) }
      line += piece.split(separator).map(cell => visible.key(cell))
    }
  }

  lines + [line]
}

fn has_several_lines(cells: [Text]) -> Bool {
  cells.any(cell => cell.chars.any(c => visible.is_line_break(c)))
}

// Broken CSV counts as another row, and is reported when that's read.
fn is_at_last_row(reader: csv.Reader) -> Bool {
  var ahead = copy reader
  loop {
    has_row = ahead.next() catch _ { return false }
    if not has_row { return true }
    if not is_empty_row(ahead.row) { return false }
  }
}

fn is_empty_row(cells: [Text]) -> Bool { cells.all(cell => visible.trim(cell).is_empty()) }
