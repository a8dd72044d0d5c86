// awards RULES [RESULTS]
//
// This is the only module that reads files or prints.
import cli
import io
import printf
import ./awards
import ./finishers { Field }
import ./language
import ./mistakes { Mistakes }
import ./plan { Plan }
import ./report
import ./results
import ./rules { Rules }

// Picks a road race's award winners, by the rules in RULES, from the CSV file RESULTS. Without
// RESULTS, it checks the rules and lists the categories.
data Options { rules: cli.File, results: cli.File? }

Options is cli.Cli { rules as "RULES", results as "RESULTS" }

const exit_rejected: u8 = 1
const exit_unreadable: u8 = 2
const exit_output_lost: u8 = 3

type Rejected { file: Text, mistakes: Mistakes }

fn read_plan(path: Path) -> Plan {
  Plan(language.parse(io.read_text(path))) catch Mistakes(mistakes) {
    fail Rejected { file: "{path}", mistakes }
  }
}

fn read_field(path: Path, rules: Rules) -> Field {
  claim if succeeds {
    every runner in result.finishers { rules.bounds.allow(runner) and runner.fits(rules.columns) }
  }

  results.read(io.read_text(path), rules) catch Mistakes(mistakes) {
    fail Rejected { file: "{path}", mistakes }
  }
}

fn run(options: Options) -> Text {
  claim if succeeds and options.results is not none {
    any report.show_awards(_, _, _) returned text { text == result }
  }

  plan = read_plan(options.rules.path())
  results_file = options.results else return report.show_plan(plan)
  field = read_field(results_file.path(), plan.rules)
  report.show_awards(plan.rules, field, awards.decide(plan, field))
}

fn report_rejection(rejected: Rejected) -> u8 {
  for mistake in rejected.mistakes.list {
    io.print_error(
      printf.replace_control_chars("{rejected.file}:{mistake.line}: {mistake.message}")
    )
  }

  exit_rejected
}

fn main() -> u8 {
  // The report is printed whole and alone, and nothing is printed if a file is rejected.
  claim every run(_) returned output { result != 0 or io.printed() == output.bytes }
  claim if run failed _ { result != 0 and io.printed() == [] }

  options = cli.read<Options>("awards") catch e { return cli.report(e) }
  output = run(options) catch failure {
    return match failure {
      Rejected(rejected) => report_rejection(rejected)
      io.Error(e) => io.report(exit_unreadable, "awards: {e}")
    }
  }

  io.with_stdout(add => add(output)) catch e {
    return io.report(exit_output_lost, "awards: the output is incomplete: {e}")
  }

  0
}
