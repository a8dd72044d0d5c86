// Tests the command line, the exit codes, and what is printed when a file is rejected.
import server/scenarios { CommandResult, run_command, start_command, write_file }
import ./helpers { awards_for, open, printed, race, rejected, with_tool }

const readme: [u8] = embed "../README.md"
const park_rules: [u8] = embed "../example/park.rules"
const park_results: [u8] = embed "../example/park.csv"

// Whether README.md has this whole text as an indented block.
fn is_in_readme(bytes: [u8]) -> Bool {
  lines = bytes.utf8_lossy().lines().map(line => if line.is_empty() { "" } else { "    {line}" })
  readme.contains(".\n\n{lines.join("\n")}\n\n")
}

test "the first example in README.md runs as it's shown" with scenarios {
  with_tool(() => {
    write_file("rules", park_rules)
    write_file("results", park_results)
    run = run_command("rules results")
    expect run.exit_code == 0 and is_in_readme(run.stdout)
    expect is_in_readme(park_rules) and is_in_readme(park_results)
  })
}

test "rules can be checked before there are any results" with scenarios {
  women = `category "Women" for women age groups 0-39, 40+ places 1 clock chip `
  with_tool(() => {
    write_file("rules", race + women + open + `precedence "Open" over "Women"`)
    expect run_command("rules") == printed("""
      10K, 2027-05-16: the rules are valid

      Categories, in the order that they're decided
        Open: 2 places by gun time
        Women 0-39: 1 place by chip time
        Women 40+: 1 place by chip time
      """)
  })
}

test "checking the rules shows how a category breaks ties" with scenarios {
  rules = """
    category "Masters" for women aged 40+ places 2 clock chip break ties by gun
    category "Overall" for everyone places 1 clock gun
    precedence "Overall" over "Masters"
    """
  with_tool(() => {
    write_file("rules", race + rules)
    expect run_command("rules") == printed("""
      10K, 2027-05-16: the rules are valid

      Categories, in the order that they're decided
        Overall: 1 place by gun time
        Masters: 2 places by chip time, ties broken by gun time
      """)
  })
}

test "a mistake in either file stops all awards" with scenarios {
  with_tool(() => {
    expect awards_for("category", "") == rejected(
      "rules:2: expected a category's name in double quotes, but found the end of the file"
    )
    expect awards_for(open, "1,Ann,,,40:00,\n1,Bea,,,41:00,\n,Cal,,,42:00,")
      == rejected("results:3: bib 1 is also on line 2\nresults:4: the bib is blank")
  })
}

test "a circle is named before the results are even read" with scenarios {
  with_tool(() => {
    write_file(
      "rules",
      race + open + open.replace("Open", "B") + `precedence "Open" over "B" over "Open"`,
    )
    expect run_command("rules missing") == rejected(
      `rules:4: precedence goes in a circle: "Open" over "B" (line 4), "B" over "Open" (line 4)`
    )
  })
}

test "a missing file or argument exits with 2" with scenarios {
  with_tool(() => {
    expect run_command("x y")
      == CommandResult { exit_code: 2, stderr: "awards: \"x\": no such file or folder\n" }
    expect run_command("").exit_code == 2
    expect run_command("--help").stdout.contains("usage")
  })
}

test "valid rules with a missing results file exit with 2" with scenarios {
  with_tool(() => {
    write_file("rules", race + open)
    expect run_command("rules results.csv")
      == CommandResult { exit_code: 2, stderr: "awards: \"results.csv\": no such file or folder\n" }
  })
}

test "a reader that goes away ends the tool with 141" with scenarios {
  with_tool(() => {
    _ = awards_for(open, "")
    process = start_command("rules results")
    process.close_output()
    expect process.wait_for_exit(1m) == 141
  })
}

// Changes one byte of a file, or cuts the file off there.
fn damage(intact: [u8], position: u16, new_byte: u8?) -> List<u8> {
  var bytes = copy intact
  index = Int(position) % bytes.size
  if new_byte is some(byte) { bytes[index] = byte } else { bytes.truncate(index) }
  bytes
}

const example_rules: [u8] = embed "../example/riverside.rules"
const example_results: [u8] = embed "../example/riverside.csv"

test "a damaged file gets a report or a message, and never both" (
  is_in_rules: Bool,
  position: u16,
  new_byte: u8?,
) with scenarios {
  with_tool(() => {
    write_file("rules", example_rules)
    write_file("results", example_results)
    (name, intact) = if is_in_rules {
      ("rules", example_rules)
    } else {
      ("results", example_results)
    }

    damaged = damage(intact, position, new_byte)
    write_file(name, damaged)

    run = run_command("rules results")
    if damaged.utf8() is none { expect run.exit_code == 2 } else { expect run.exit_code is 0 | 1 }
    expect run.stdout.is_empty() == (run.exit_code != 0)
    expect run.stderr.is_empty() == (run.exit_code == 0)
  })
}
