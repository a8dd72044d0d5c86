// Checks that the rules make sense together, and orders the categories by precedence.
part proofs/plan

import graph { Graph }
import ./mistakes { Mistakes }
import ./rules { Precedence, Rules }

// Awards can only be decided from a Plan, so none is made under rules that have a circle.
pub type Plan { pub readonly rules: Rules, pub readonly order: List<Int> }
  // The order has every category, and nothing else.
  claim @order.size == @rules.categories.size
  claim every category in @order { 0 <= category < @rules.categories.size }
  claim every category in 0..@rules.categories.size { @order.has(category) }
  // No category is decided before one that takes precedence over it.
  claim every rule in @rules.precedences { @order.has(rule.lower) }
  claim every rule in @rules.precedences {
    every i, category in @order {
      if category == rule.lower { @order[..i].has(rule.higher) }
    }
  }
  // If a runner might have to choose between two categories, the earlier one takes precedence.
  claim every i, later in @order {
    every earlier in @order[..i] { is_ranked(@rules, earlier, later) }
  }
  // No category goes by a gender, an age or a clock that the file doesn't give.
  claim every category in @rules.categories { category.can_be_decided_from(@rules.columns) }

pub spec fn is_ranked(rules: Rules, earlier: Int, later: Int) -> Bool {
  a = rules.categories.get(earlier) else return false
  b = rules.categories.get(later) else return false
  not rules.are_rivals(earlier, later)
    or not a.eligibility.overlaps(b.eligibility)
    or rules.takes_precedence(earlier, later)
}

pub proof fn no_plan_has_a_circle(plan: Plan, steps: [Precedence]) {
  require steps.size > 0, every step in steps { plan.rules.precedences.has(step) }
  require every i in 1..steps.size { steps[i - 1].lower == steps[i].higher }

  claim steps[steps.size - 1].lower != steps[0].higher

  chain_moves_forward(plan, steps, steps.size - 1)
}

pub proof fn no_category_comes_twice(plan: Plan) {
  claim plan.order.all_distinct(category => category)

  pigeonhole(range_list(0, plan.order.size), category => category, plan.order)
}

pub fn Plan.new(take rules: Rules) -> Plan {
  claim if succeeds { identical(result.rules, old rules) }

  edges = rules.precedences.map(rule => (rule.lower, rule.higher))
  yields_to = Graph.from_edges(rules.categories.size, edges)
    else panic("a precedence only names categories that exist")
  sorted = yields_to.reverse_toposort() catch cycle {
    fail name_circle(rules, cycle.nodes.map(node => Int(node)).reversed())
  }

  check_needs_are_met(rules)
  order = sorted.map(node => Int(node))
  for i, later in order {
    invariant every j in 0..i {
      every earlier in order[..j] { is_ranked(rules, earlier, order[j]) }
    }

    // allow(slow-guard): The guard loops over the starting nodes, and there's only one.
    reached = yields_to.reachable([later]).map(node => Int(node))
    proof climb_takes_precedence(rules, later, reached)
    check_rivals_are_ranked(rules, order[..i], later, Set.of(reached))
  }

  Plan { rules, order }
}

fn check_needs_are_met(rules: Rules) {
  claim succeeds
    == every category in rules.categories { category.can_be_decided_from(rules.columns) }

  for category in rules.categories {
    need = category.unmet_need(rules.columns) else continue
    fail mistakes.at(
      category.line,
      "\"{category.name}\" needs {need}, which the rules say the file doesn't give",
    )
  }
}

// Without this, the prize that a runner keeps would depend on how unrelated categories happened to
// be ordered.
fn check_rivals_are_ranked(rules: Rules, decided: [Int], later: Int, higher: Set<Int>) {
  proved require every category in higher { rules.takes_precedence(category, later) }
  claim if succeeds {
    every earlier in decided { is_ranked(rules, earlier, later) }
  }

  for earlier in decided {
    (a, b) = (rules.categories[earlier], rules.categories[later])
    if higher.has(earlier) or not a.eligibility.overlaps(b.eligibility) { continue }
    line = rules.one_award_line(earlier, later) else continue
    fail mistakes.at(
      line,
      "a runner could win both \"{a.name}\" and \"{b.name}\", so say which takes precedence",
    )
  }
}

// Each category in `circle` takes precedence over the next, and the last over the first.
fn name_circle(rules: Rules, circle: [Int]) -> Mistakes {
  steps = List.filled_by(circle.size, i => {
    (higher, lower) = (circle[i], circle[(i + 1) % circle.size])
    rules.precedences.first_where(rule => rule.higher == higher and rule.lower == lower)
      else panic("each step of a circle comes from a rule")
  })

  start = steps.find_min_by(step => (step.line, step.higher)) else panic("a circle isn't empty")
  named = (steps[start..] + steps[..start]).map(step => describe(rules, step)).join(", ")
  mistakes.at(steps[start].line, "precedence goes in a circle: {named}")
}

fn describe(rules: Rules, step: Precedence) -> Text {
  (higher, lower) = (rules.categories[step.higher], rules.categories[step.lower])
  "\"{higher.name}\" over \"{lower.name}\" (line {step.line})"
}
