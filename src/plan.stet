// Checks that the rules make sense together, and orders the categories by precedence.
import graph { Graph }
import ./mistakes { Mistakes }
import ./rules { Precedence, Rules }

// Awards can only be decided from a Plan, so none is made under rules that have a circle.
pub type Plan { pub readonly rules: Rules, pub readonly order: List<Int> }
  // The order has every category, and nothing else.
  claim @order.size == @rules.categories.size
  claim every category in @order { 0 <= category < @rules.categories.size }
  claim every category in 0..@rules.categories.size { @order.has(category) }
  // No category is decided before one that takes precedence over it.
  claim every rule in @rules.precedences { @order.has(rule.lower) }
  claim every rule in @rules.precedences {
    every i, category in @order {
      if category == rule.lower { @order[..i].has(rule.higher) }
    }
  }

pub proof fn no_plan_has_a_circle(plan: Plan, steps: [Precedence]) {
  require steps.size > 0, every step in steps { plan.rules.precedences.has(step) }
  require every i in 1..steps.size { steps[i - 1].lower == steps[i].higher }

  claim steps[steps.size - 1].lower != steps[0].higher

  chain_moves_forward(plan, steps, steps.size - 1)
}

spec fn Plan.turn_of(self, category: Int) -> Int {
  @order.find_where(each => each == category) else @order.size
}

proof fn step_moves_forward(plan: Plan, step: Precedence) {
  require plan.rules.precedences.has(step)
  claim plan.turn_of(step.higher) < plan.turn_of(step.lower)

  prove plan.order[..plan.turn_of(step.lower)].has(step.higher)
}

proof fn chain_moves_forward(plan: Plan, steps: [Precedence], last: Int) {
  require 0 <= last < steps.size, every step in steps { plan.rules.precedences.has(step) }
  require every i in 1..steps.size { steps[i - 1].lower == steps[i].higher }
  claim plan.turn_of(steps[0].higher) < plan.turn_of(steps[last].lower)

  step_moves_forward(plan, steps[last])
  if last > 0 { chain_moves_forward(plan, steps, last - 1) }
}

pub fn Plan.new(take rules: Rules) -> Plan {
  claim if succeeds { identical(result.rules, old rules) }

  edges = rules.precedences.map(rule => (rule.lower, rule.higher))
  yields_to = Graph.from_edges(rules.categories.size, edges)
    else panic("a precedence only names categories that exist")
  order = yields_to.reverse_toposort() catch cycle {
    fail name_circle(rules, cycle.nodes.map(node => Int(node)).reversed())
  }

  plan = Plan { rules, order: order.map(node => Int(node)) }
  check_rivals_are_ranked(plan, yields_to)
  plan
}

// Without this, the prize that a runner keeps would depend on how unrelated categories happened to
// be ordered.
fn check_rivals_are_ranked(plan: Plan, yields_to: Graph) {
  for i, later in plan.order {
    is_higher = yields_to.reached([later])
    for earlier in plan.order[..i] {
      if is_higher[earlier] { continue }
      (a, b) = (plan.rules.categories[earlier], plan.rules.categories[later])
      if a.eligibility.overlaps(b.eligibility)
          and plan.rules.one_award_line(earlier, later) is some(line) {
        fail mistakes.at(
          line,
          "a runner could win both \"{a.name}\" and \"{b.name}\", so say which takes precedence",
        )
      }
    }
  }
}

// Each category in `circle` takes precedence over the next, and the last over the first.
fn name_circle(rules: Rules, circle: [Int]) -> Mistakes {
  steps = List.filled_by(circle.size, i => {
    (higher, lower) = (circle[i], circle[(i + 1) % circle.size])
    rules.precedences.first_where(rule => rule.higher == higher and rule.lower == lower)
      else panic("each step of a circle comes from a rule")
  })

  start = steps.find_min_by(step => (step.line, step.higher)) else panic("a circle isn't empty")
  named = (steps[start..] + steps[..start]).map(step => describe(rules, step)).join(", ")
  mistakes.at(steps[start].line, "precedence goes in a circle: {named}")
}

fn describe(rules: Rules, step: Precedence) -> Text {
  (higher, lower) = (rules.categories[step.higher], rules.categories[step.lower])
  "\"{higher.name}\" over \"{lower.name}\" (line {step.line})"
}
