// Tests which rows have one bib. crossings.tests has those that may share it.
import random
import unicode
import server/scenarios
import ./helpers {
  awards_for, bibs, complaints, full_header, keep_first_line, open, read_finishers, rejected,
  with_tool,
}
import ./visible

test "bibs are kept as they're written, without the spaces around them" {
  expect bibs(full_header + "a7,A,,,30:00,,\n007,B,,,30:00,,\nA07,C,,,30:00,,")
    == ["007", "A07", "a7"]
  expect complaints(full_header + "7,A,,,30:00,,\n 7 ,B,,,30:00,,")
    == ["3: bib 7 is also on line 2"]
}

test "a blank or repeated bib is rejected for a runner who didn't finish, and after a bad row" {
  expect complaints(full_header + ",A,,,DNF,,\n7,B,,,30:00,,\n7,B,,,,,DQ\n8,C,,,0:00,,\n8,D,,,,,")
    == [
      "2: the bib is blank",
      "4: bib 7 is also on line 3",
      `5: the gun time is "0:00", but should be a time such as 38:10 or 1:02:03.4`,
      "6: bib 8 is also on line 5",
    ]
}

test "a bib that's written two ways can't win twice, or in spite of a DQ" with scenarios {
  (rules, first, bib, times) = each(
    (keep_first_line, "7", "007", "35:20,35:15"),
    ("", "7", "007", "35:20,35:15"),
    ("", "A7", "a7", "DQ,"),
  )
  rows = """
    {first},Al,M,1990-01-01,35:00,34:55
    2,Bo,M,1990-01-01,36:00,35:55
    {bib},Al,M,1990-01-01,{times}
    """
  with_tool(() => {
    expect awards_for(rules + open, rows) == rejected(
      "results:4: bib {bib} is also on line 2, but for case, invisible characters or leading zeros"
    )
  })
}

// Writes a bib in any case, with any zeros before it and invisible characters anywhere.
fn respell(bib: Str, edit rng: random.Rng) -> Text {
  var written = ""
  for c in ("0".repeat(rng.below(3)) + bib).chars {
    written += ["", "", "", "\u{200b}", "\u{ad}", "\u{feff}"][rng.below(6)]
    written.push_char(if rng.below(2) == 0 { c } else { unicode.lower_char(c) })
  }

  written
}

test "rows clash exactly if they have one bib, however each writes it" (seed: u64) {
  var rng = random.new(seed)
  different_bibs = ["0", "7", "70", "700", "A7", "A07", "A 7", "A-7", "7A", "E7", "É7", "Ж7", "O7"]
  meant = List.filled_by(2 + rng.below(4), _ => different_bibs[rng.below(different_bibs.size)])
  written = meant.map(bib => copy visible.trim(respell(bib, edit rng)))
  rows = written.map(bib => {
    "{bib},{["Al", "Bo"][rng.below(2)]},,,{["30:00", "31:00", "DQ"][rng.below(3)]},,"
  })

  keeps_first_finish = rng.below(2) == 0
  var expected = List<Text>()
  for i, bib in meant {
    top = meant.find(bib) else panic("it's in the list")
    is_read_again = written[i] == written[top]
      and rows[i].contains("Al") == rows[top].contains("Al")
      and not (rows[i] + rows[top]).contains("DQ")
    if i == top or (keeps_first_finish and is_read_again) { continue }
    expected.push("{i + 2}: bib {written[i]} is also on line {top + 2}")
  }

  file = full_header + rows.join("\n")
  rules = if keeps_first_finish { "keep first finish" } else { "" }
  expect complaints(file, rules).map(each => copy each.cut(',').0) == expected
  if expected == [] {
    expect read_finishers(file, rules).all(runner => written.has(runner.bib))
  }
}
