// What a rules file says. A category is referred to by its position in `categories`.
import time { Date }
import ./bounds { Bounds }
import ./categories { Category, Condition }
import ./columns { Columns }

pub data Precedence { higher: Int, lower: Int, line: Int }

// A runner may take only one award among these categories.
pub data OneAward { members: Set<Int>, line: Int }

pub data Rules {
  race: Text,
  race_day: Date,
  categories: List<Category>,
  precedences: List<Precedence> = [],
  one_awards: List<OneAward> = [],
  bounds: Bounds = Bounds {},
  columns: Columns = Columns(),
  keeps_first_finish: Bool = false,
}

// Every category's `where` clauses, in the order that they're written.
pub fn Rules.conditions(self) -> List<Condition> {
  @categories.flat_map(category => category.eligibility.conditions)
}

// The columns of the results file that `where` clauses test.
pub fn Rules.tested_columns(self) -> List<Text> {
  Set.of(@conditions().map(condition => condition.column.key)).keys()
}

// Returns the line of a rule that stops a runner from winning both categories, if there is one.
pub fn Rules.one_award_line(self, a: Int, b: Int) -> Int? {
  claim (result is not none) == @are_rivals(a, b)
  claim if result is some(line) { @has_one_award_rule(a, b, line) }

  @one_awards.first_where(rule => rule.members.has(a) and rule.members.has(b))?.line
}

pub spec fn Rules.are_rivals(self, a: Int, b: Int) -> Bool {
  any rule in @one_awards { rule.members.has(a) and rule.members.has(b) }
}

pub spec fn Rules.has_one_award_rule(self, a: Int, b: Int, line: Int) -> Bool {
  any rule in @one_awards {
    rule.line == line and rule.members.has(a) and rule.members.has(b)
  }
}

// Whether a chain of precedences leads down from `higher` to `lower`.
pub spec fn Rules.takes_precedence(self, higher: Int, lower: Int) -> Bool {
  any steps: Int { @leads_down(higher, lower, steps) }
}

pub spec fn Rules.leads_down(self, higher: Int, lower: Int, steps: Int) -> Bool {
  higher == lower
    or (steps > 0 and any rule in @precedences {
      rule.higher == higher and @leads_down(rule.lower, lower, steps - 1)
    })
}
