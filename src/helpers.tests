// What the other test files share. They can try a rules file alone, a results file alone, or the
// whole command, which runs on a simulated machine.
import server/scenarios { CommandResult, run_command, write_file }
import ./finishers { Finisher }
import ./language
import ./main
import ./mistakes { Mistakes }
import ./plan { Plan }
import ./results

pub const race = "race \"10K\" on 2027-05-16\n"
pub const open = "category \"Open\" for everyone places 2 clock gun\n"
pub const open_by_chip = "category \"Open\" for everyone places 1 clock chip\n"
pub const keep_first_line = "keep first finish\n"

pub const header = "bib,name,gender,born,gun,chip"
pub const full_header = "bib,name,gender,born,gun,chip,status\n"

fn with_lines(mistakes: Mistakes) -> List<Text> {
  mistakes.list.map(each => "{each.line}: {each.message}")
}

// The mistake that a whole rules file is rejected for, or "accepted".
pub fn rules_complaint(source: Str) -> Text {
  _ = Plan(language.parse(source)) catch e { return with_lines(e).join("\n") }
  "accepted"
}

// Reads a results file. `lines` are added to rules that have a race and one category.
pub fn read_finishers(file: Str, lines: Str = "") -> List<Finisher> {
  rules = language.parse(race + open + lines) catch _ { panic("a test's rules are valid") }
  results.read(file, rules).finishers
}

pub fn bibs(file: Str) -> List<Text> { read_finishers(file).map(runner => runner.bib) }

// The mistakes that `read_finishers` fails with, if any.
pub fn complaints(file: Str, lines: Str = "") -> List<Text> {
  _ = read_finishers(file, lines) catch e { return with_lines(e) }
  []
}

pub fn with_tool(scene: fn()) { scenarios.run(main.main, autostart: false, scene) }

// Runs the command, inside `with_tool`. The rules start on line 2, after the race's.
pub fn awards_for(rules: Str, rows: Str, more_headings: Str = "") -> CommandResult {
  awards_from(rules, "{header}{more_headings}\n{rows}")
}

pub fn awards_from(rules: Str, file: Str) -> CommandResult {
  write_file("rules", race + rules)
  write_file("results", file)
  run_command("rules results")
}

pub fn printed(text: Str) -> CommandResult { CommandResult { stdout: "{text}\n" } }

pub fn rejected(text: Str) -> CommandResult { CommandResult { exit_code: 1, stderr: "{text}\n" } }
