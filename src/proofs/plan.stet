// Lemmas for the claims in plan.stet.
part of plan

// Each precedence leads to a later turn, so a chain of them can't come back to where it began.
spec fn Plan.turn_of(self, category: Int) -> Int {
  @order.find_where(each => each == category) else @order.size
}

proof fn step_moves_forward(plan: Plan, step: Precedence) {
  require plan.rules.precedences.has(step)
  claim plan.turn_of(step.higher) < plan.turn_of(step.lower)
}

proof fn chain_moves_forward(plan: Plan, steps: [Precedence], last: Int) {
  require 0 <= last < steps.size, every step in steps { plan.rules.precedences.has(step) }
  require every i in 1..steps.size { steps[i - 1].lower == steps[i].higher }
  claim plan.turn_of(steps[0].higher) < plan.turn_of(steps[last].lower)

  step_moves_forward(plan, steps[last])
  if last > 0 { chain_moves_forward(plan, steps, last - 1) }
}

// Each category is the start, or is directly over one that comes before it.
spec fn is_climb(rules: Rules, start: Int, reached: [Int]) -> Bool {
  every i, category in reached {
    category == start or any j in 0..i {
      any rule in rules.precedences { rule.higher == category and rule.lower == reached[j] }
    }
  }
}

proof fn climb_leads_down(rules: Rules, start: Int, reached: [Int], steps: Int) {
  require is_climb(rules, start, reached), 0 <= steps <= reached.size
  claim every i in 0..steps { rules.leads_down(reached[i], start, steps) }

  if steps > 0 { climb_leads_down(rules, start, reached, steps - 1) }
}

proof fn climb_takes_precedence(rules: Rules, start: Int, reached: [Int]) {
  require is_climb(rules, start, reached), reached.size <= Int.max_value()
  claim every category in reached { rules.takes_precedence(category, start) }

  climb_leads_down(rules, start, reached, reached.size)
}
