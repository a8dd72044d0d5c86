// Tests splitting a results file into rows and cells.
import random
import server/scenarios
import ./helpers {
  awards_for, bibs, complaints, full_header, open_by_chip, read_finishers, rejected, with_tool,
}

// The separator and the headings.

// A guess from the first 20 rows took the wrong separator unless Ann's row was among them.
test "the separator doesn't depend on which rows come first" {
  (separator, other) = each((";", ","), (",", "|"), ("\t", ";"), ("|", "\t"))
  weekdays = "Mon,Tue,Wed,Thu,Fri,Sat,Sun".replace(",", other)
  headings = "bib,name,gender,born,gun,chip,".replace(",", separator) + weekdays
  ann = "Ann,,,,30:00,,".replace(",", separator)
  others =
    List.filled_by(25, bib => "{bib},,,,40:00,,".replace(",", separator) + "y{other}n").join("\n")

  field = read_finishers("{headings}\n{ann}\n{others}")
  expect field.size == 26
  expect read_finishers("{headings}\n{others}\n{ann}") == field
}

test "the separator is found past a heading of two lines, or when a heading is missing" {
  expect bibs("\"Place,\noverall\";bib;name;gender;born;gun;chip\n1;7;Ann;;;30:00;") == ["7"]
  expect complaints("bib|name|gender|born|gun\n") == [`1: the first row has no heading for "chip"`]
}

test "a heading can't be repeated, unless it's blank" {
  expect complaints("bib,name,gender,born,gun,chip, GUN") == ["1: two columns have the same name"]
  expect bibs("bib,,name,gender,born,gun,chip, \n7,x,Ann,,,30:00,,y") == ["7"]
}

test "a disqualified runner doesn't win because of a second byte-order mark" {
  expect bibs("\u{feff}\u{feff}status,bib,name,gender,born,gun,chip\nDQ,7,Ann,,,30:00,") == []
}

test "a heading of two lines may be in any column" {
  var headings: List<Text> = ["bib", "name", "gender", "born", "gun", "chip"]
  var cells: List<Text> = ["7", "Ann", "", "", "30:00", ""]
  column = each(0..=6)
  headings.insert(column, "\"5K\nsplit\"")
  cells.insert(column, "15:00")
  expect bibs("{headings.join(",")}\n{cells.join(",")}") == ["7"]
}

// Spaces and empty rows.

test "spaces around a cell are ignored, even outside its quotes" {
  separator = each(",", ";", "\t", "|")
  (before, after) = (each("", "  "), each("", " "))
  quote = each("", "\"")
  rows = ["bib,name,gender,born,gun,chip,status", "7,Ann Lee,F,1985-03-27,38:10,,OK"]
  spaced = rows.map(row => {
    row.split(',').map(text => "{before}{quote}{text}{quote}{after}").join(separator)
  })

  expect read_finishers(each("", "\u{feff}") + spaced.join("\r\n"))
    == read_finishers(rows.join("\n"))
}

test "a quoted name keeps its separators, quotes and inner spaces" {
  name = each(` "Lee,  ""Ann"""`, "\t\"Lee,  \"\"Ann\"\"\"\t", `" Lee,  ""Ann"" " `)
  expect read_finishers("{full_header}7,{name},,,30:00,,")[0].name == `Lee,  "Ann"`
}

test "a lone space or tab is ignored on either side of the quotes" {
  name = each(` "Ann"`, `"Ann" `, "\t\"Ann\"", "\"Ann\"\t")
  expect read_finishers("{full_header}7,{name},,,30:00,,")[0].name == "Ann"
}

test "an empty row is ignored wherever it is, however many cells it has" {
  separator = each(",", ";", "\t", "|")
  empty = each("", "   ", "\t", "\u{a0}", ",,", " , ,,,,, ", ",,,,,,,,,", ` "" ," "`)
  lines = [empty, full_header.trim(), empty, "1,A,,,30:00,,", empty, "2,B,,,40:00,,", empty]
  expect bibs(lines.join("\n").replace(",", separator)) == ["1", "2"]
}

test "empty rows still count toward a mistake's line" {
  expect complaints(" \n,,\nbib,name,gender,born,gun")
    == [`3: the first row has no heading for "chip"`]
  expect complaints(" \n{full_header} \n1, \"A\nB\" ,,,30:00,,\n,,,,40:00,,")
    == ["6: the bib is blank"]
}

// Stray quotes.

const swallows = "a quote isn't closed until a later line, and takes in a whole row's separators"

test "two ditto marks don't turn the row between them into a cell" {
  (bea, cat) = (`2,Bea,F,,31:00,,"`, `3,Cat,F,,30:00,,"`)
  rows = each("{bea}\n{cat}", "{cat}\n{bea}")
  expect complaints("bib,name,gender,born,gun,chip,city\n1,Ann,F,,32:00,,Easton\n{rows}")
    == ["3: {swallows}"]
}

test "a cell may have several lines, or a whole row's separators, but not both" {
  expect bibs("{full_header}7,\"{each("a,b,c\nd,e,f,g", "a,b,c,d,e,f,g,h")}\",,,30:00,,") == ["7"]
  expect complaints("{full_header}7,\"a,b,c,d\ne,f,g,h\",,,30:00,,") == ["2: {swallows}"]
}

// Every line here is a runner, or the headings, so however its quotes pair up, none may go missing.
test "stray quotes never hide a runner, in any order of the rows" (seed: u64) {
  var rng = random.new(seed)
  separator = [",", ";", "\t", "|"][rng.below(4)]
  var rows = List.filled_by(1 + rng.below(5), bib => "{bib},Ann,F,,30:00,,Easton")
  rows.insert(0, "bib,name,gender,born,gun,chip,city")
  columns = [rng.below(7), 1, 6]
  var lines = rows.map(row => {
    var cells = row.split(',').map(text => copy text)
    for _ in 0..rng.below(3) {
      edit text = cells[columns[rng.below(3)]]
      text = ["\"", "\"{text}", "{text}\"", " \"{text}"][rng.below(4)]
    }

    cells.join(separator)
  })

  before = read_finishers(lines.join("\n")) catch _ { none }
  if before is some(field) {
    // Two quotes by themselves are a blank cell, and a runner with no time didn't finish.
    timed = lines[1..].count(line => line.split_text(separator).list()[4].trim() != `""`)
    expect field.size == timed
  }

  rng.shuffle(edit lines[1..])
  expect (read_finishers(lines.join("\n")) catch _ { none }) == before
}

fn file_of(rows: [List<Text>], separator: Str, ending: Str) -> Text {
  (rows.map(row => row.join(",")).join("\n") + ending).replace(",", separator)
}

test "one pair of stray quotes never hides a runner, whatever else is quoted" {
  separator = each(",", ";", "\t", "|")
  (heading, note) = (each("note", `"a, b"`), each("", `"a, b"`, `"a, b, c"`, "\"a\nb\""))
  (runners, ending) = (each(1, 2), each("", "\r\n ,,\n\n"))
  var rows: List<List<Text>> = [["bib", "name", "gender", "born", "gun", "chip", heading, "city"]]
  for bib in 0..runners {
    rows.push(["{bib}", "Al", "M", "", "35:05", "35:00", note, "Easton"])
  }

  expect bibs(file_of(rows, separator, ending)).size == runners

  width = rows[0].size
  for closing in 0..rows.size * width {
    for opening in 0..closing {
      var cells = copy rows
      cells[opening / width][opening % width].insert(0, "\"")
      cells[closing / width][closing % width].add("\"")
      text = file_of(cells, separator, ending)
      expect not complaints(text).is_empty() or bibs(text).size == runners
    }
  }
}

test "a stray quote in the headings can't make a runner's row into more headings" {
  start = "bib,name,gender,born,gun,chip,\"city\n1,Ann\",F,,30:00,,Easton\n"
  expect complaints(start + each("", "2,Bea,F,,31:00,,\"Easton\n3,Cat\",F,,29:00,,Easton"))
    == ["1: a quote in the headings isn't closed until a line that looks like a runner's row"]
}

test "a stray quote in the headings doesn't leave a race with no finishers" with scenarios {
  row = "1,Al\",M,1990-01-01,35:05,35:00,\"a, b\"\n"
  with_tool(() => {
    expect awards_for(open_by_chip, row, more_headings: ",\"note") == rejected(
      "results:1: the headings take several lines and no row follows, so look for a stray quote"
    )
  })
}

test "a runner isn't taken for headings, whatever ends the line above" {
  line_break = each("\n", "\r\n", "\r", "\u{b}", "\u{c}", "\u{85}", "\u{2028}", "\u{2029}")
  quote = each("", "\"")
  text = "bib,name,gender,born,gun,chip,{quote}city{line_break}7,Al{quote},M,,35:05,,Easton"
  if complaints(text).is_empty() { expect bibs(text) == ["7"] }
}

test "headings of several lines need a row after them, whatever else is wrong with them" {
  headings = each(
    "bib,name,gender,born,gun,chip,\"5K\nsplit\"",
    "bib,name,gender,born,\"gun\n7,Al\",M,,35:05",
    "bib,name,gender,born,gun,chip,\"note\n7,Al\",M,,35:00,35:00,\"a, b\"",
  )
  expect complaints(headings + each("", "\n", "\r\n , ,\n\n"))
    == ["1: the headings take several lines and no row follows, so look for a stray quote"]
}

test "broken CSV after headings of several lines is reported where it is" {
  expect complaints("bib,name,gender,born,gun,chip,\"5K\nsplit\"\n7,\"Al,,,30:00,,")
    == ["3: a quote isn't closed"]
}
