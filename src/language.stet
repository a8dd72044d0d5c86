// Parses a rules file. README.md describes the language.
import time { Date }
import ./bounds { Bounds }
import ./categories { Ages, Category, Condition, Eligibility, Places, Quoted }
import ./columns { Column, ColumnRule, Columns }
import ./dates { DateOrder }
import ./finishers { Gender, RaceClock, detail_key }
import ./mistakes
import ./race_time
import ./rules { OneAward, Precedence, Rules }
import ./tokens { Tokens }
import ./visible

// A category's name, a heading or a value, as a rule writes it. What it stands for may depend on a
// later line, so that's worked out last.
data Mention { written: Text, line: Int }

data OneAwardDraft { mentions: List<Mention>, line: Int }
data ConditionDraft { column: Mention, values: List<Mention>, is_negated: Bool }

// The category's own list of conditions is still empty.
data CategoryDraft { category: Category, conditions: List<ConditionDraft> }

// What may follow the `race` line. No two of these start with the same word.
table Statement     | keywords: Str       | may_repeat: Bool {
  category          | "category"          | true
  precedence        | "precedence"        | true
  one_award         | "one award among"   | true
  column            | "column"            | true
  no_column         | "no column"         | true
  dates             | "dates"             | false
  keep_first_finish | "keep first finish" | false
  fastest_time      | "fastest time"      | false
  slowest_time      | "slowest time"      | false
  oldest_age        | "oldest age"        | false
}

// The rules so far.
type Draft {
  race: Text,
  race_day: Date,
  given: Set<Statement> = Set(),
  categories: List<CategoryDraft> = [],
  positions: Map<Text, List<Int>> = Map(),  // A name stands for all of its age groups.
  chains: List<List<Mention>> = [],
  one_awards: List<OneAwardDraft> = [],
  column_rules: List<ColumnRule> = [],
  date_order: DateOrder? = none,
  bounds: Bounds = Bounds {},
}

// Fails with the first mistake.
pub fn parse(source: Str) -> Rules {
  var tokens = Tokens(source)
  tokens.expect_words("race")
  race = tokens.quoted("the race's name")
  tokens.expect_words("on")
  var draft = Draft { race, race_day: tokens.date() }
  while not tokens.is_at_end() { draft.add_statement(edit tokens) }
  if draft.categories.is_empty() { fail tokens.expected("`category`") }
  draft.into_rules()
}

fn next_statement(tokens: Tokens) -> Statement? {
  Statement.all.first_where(statement => tokens.is_at(statement.keywords.cut(' ').0))
}

fn list_statements() -> Text {
  all = Statement.all.map(statement => "`{statement.keywords}`")
  "{all[..all.size - 1].join(", ")} or {all[all.size - 1]}"
}

fn Draft.add_statement(edit self, edit tokens: Tokens) {
  line = tokens.line
  statement = next_statement(tokens) else fail tokens.expected(list_statements())
  tokens.expect_words(statement.keywords)
  is_new = @given.add(statement)
  if not is_new and not statement.may_repeat {
    fail mistakes.at(line, "the rules already have `{statement.keywords}`")
  }

  match statement {
    :category => {
      (category, age_groups) = parse_category(edit tokens, line)
      if age_groups is some(groups) {
        @add_age_groups(category, groups)
      } else {
        @add_category(category)
      }
    }
    :precedence => @chains.push(parse_chain(edit tokens))
    :one_award => @one_awards.push(parse_one_award(edit tokens, line))
    :column => @column_rules.push(parse_column_rule(edit tokens, line))
    :no_column => {
      column = parse_column(edit tokens, [:gender, :born, :gun, :chip])
      @column_rules.push(ColumnRule { column, headings: [], line })
    }
    :dates => @date_order = parse_date_order(edit tokens)
    :keep_first_finish => {}  // It's enough that it was given.
    :fastest_time => @bounds.fastest_time = tokens.race_time()
    :slowest_time => @bounds.slowest_time = tokens.race_time()
    :oldest_age => @bounds.oldest_age = tokens.number("an age such as 100")
  }

  check_time_limits(@bounds, line)
}

fn Draft.into_rules(take self) -> Rules {
  columns.check(@column_rules)
  described = Columns(@column_rules, @date_order)
  precedences = @precedences()
  one_awards = @one_awards.map(rule => @resolve_one_award(rule))
  var categories = List<Category>()
  for draft in take @categories { categories.push(draft.into_category(described)) }
  Rules {
    race: @race,
    race_day: @race_day,
    categories,
    precedences,
    one_awards,
    bounds: @bounds,
    columns: described,
    keeps_first_finish: @given.has(:keep_first_finish),
  }
}

fn check_time_limits(bounds: Bounds, line: Int) {
  (some(fastest), some(slowest)) = (bounds.fastest_time, bounds.slowest_time) else return
  if slowest >= fastest { return }
  (below, above) = (race_time.format(slowest), race_time.format(fastest))
  fail mistakes.at(line, "the slowest time, {below}, is below the fastest time, {above}")
}

fn Draft.add_category(edit self, take draft: CategoryDraft) {
  @add_name(draft.category.name, draft.category.line, [@categories.size])
  @categories.push(draft)
}

// Each group becomes a category of its own, with a name such as "Women 40-49".
fn Draft.add_age_groups(edit self, draft: CategoryDraft, groups: [Ages]) {
  (whole, first) = (draft.category, @categories.size)
  @add_name(whole.name, whole.line, List.filled_by(groups.size, i => first + i))
  for ages in groups {
    eligibility = Eligibility { ..whole.eligibility, ages }
    category = Category { ..whole, name: "{whole.name} {ages}", eligibility }
    @add_category(CategoryDraft { category, conditions: draft.conditions })
  }
}

fn Draft.add_name(edit self, name: Str, line: Int, take positions: List<Int>) {
  key = visible.key(name)
  if @positions.has(key) {
    fail mistakes.at(line, "there's already a category named \"{name}\"")
  }

  @positions[key] = positions
}

fn Draft.look_up(self, mention: Mention) -> [Int] {
  @positions.get(visible.key(mention.written))
    else fail mistakes.at(mention.line, "there's no category named \"{mention.written}\"")
}

fn CategoryDraft.into_category(take self, described: Columns) -> Category {
  @category.eligibility.conditions = @conditions.map(each => each.resolve(described))
  @category
}

// A value's key depends on whether its column is the gender's.
fn ConditionDraft.resolve(self, described: Columns) -> Condition {
  column = @column.with_key(visible.key(@column.written))
  values = @values.map(value => value.with_key(detail_key(described, column.key, value.written)))
  Condition { column, values, is_negated: @is_negated }
}

fn Mention.with_key(self, take key: Text) -> Quoted {
  Quoted { key, written: @written, line: @line }
}

fn Draft.precedences(self) -> List<Precedence> {
  var precedences = List<Precedence>()
  for chain in @chains {
    for i in 1..chain.size {
      for higher in @look_up(chain[i - 1]) {
        for lower in @look_up(chain[i]) {
          precedences.push(Precedence { higher, lower, line: chain[i].line })
        }
      }
    }
  }

  precedences
}

fn Draft.resolve_one_award(self, rule: OneAwardDraft) -> OneAward {
  var members = Set<Int>()
  for mention in rule.mentions {
    for category in @look_up(mention) {
      if not members.add(category) {
        name = @categories[category].category.name
        fail mistakes.at(mention.line, "\"{name}\" is already in this rule")
      }
    }
  }

  OneAward { members, line: rule.line }
}

fn parse_mention(edit tokens: Tokens, what: Str = "a category's name") -> Mention {
  line = tokens.line
  Mention { written: tokens.quoted(what), line }
}

// "A" over "B" over "C"
fn parse_chain(edit tokens: Tokens) -> List<Mention> {
  var chain: List<Mention> = [parse_mention(edit tokens)]
  while tokens.eat("over") { chain.push(parse_mention(edit tokens)) }
  if chain.size < 2 { fail tokens.expected("`over`") }
  chain
}

// "A", "B", "C"
fn parse_one_award(edit tokens: Tokens, line: Int) -> OneAwardDraft {
  var mentions: List<Mention> = [parse_mention(edit tokens)]
  while tokens.eat_symbol(",") { mentions.push(parse_mention(edit tokens)) }
  if mentions.size < 2 { fail tokens.expected("a comma and another category") }
  OneAwardDraft { mentions, line }
}

// name is "First Name", "Last Name"
fn parse_column_rule(edit tokens: Tokens, line: Int) -> ColumnRule {
  column = parse_column(edit tokens, Column.all)
  tokens.expect_words("is")
  var headings: List<Text> = [tokens.quoted("a column's heading")]
  while tokens.eat_symbol(",") {
    if column != :name {
      fail mistakes.at(line, "only `name` may have several headings")
    }

    headings.push(tokens.quoted("a column's heading"))
  }

  ColumnRule { column, headings, line }
}

fn parse_column(edit tokens: Tokens, choices: [Column]) -> Column {
  for column in choices {
    if tokens.eat(column.name) { return column }
  }

  fail tokens.expected("one of " + choices.map(column => "`{column.name}`").join(", "))
}

fn parse_date_order(edit tokens: Tokens) -> DateOrder {
  is_month_first = tokens.eat("month")
  if not is_month_first and not tokens.eat("day") { fail tokens.expected("`month` or `day`") }
  tokens.expect_words("first")
  if is_month_first { :month_first } else { :day_first }
}

// A category's clauses may come in any order.
data Clauses {
  people: Eligibility? = none,
  conditions: List<ConditionDraft> = [],
  age_groups: List<Ages>? = none,
  places: Places? = none,
  clock: RaceClock? = none,
  tie_clock: RaceClock? = none,
}

fn parse_category(edit tokens: Tokens, line: Int) -> (CategoryDraft, List<Ages>?) {
  name = tokens.quoted("a category's name")
  clauses = parse_clauses(edit tokens)
  if not tokens.is_at_end() and next_statement(tokens) is none {
    fail tokens.expected(
      "`for`, `where`, `age groups`, `places`, `clock`, `break ties by` or the next rule"
    )
  }

  eligibility = clauses.people else fail lacks(name, line, "for everyone")
  places = clauses.places else fail lacks(name, line, "places 3")
  clock = clauses.clock else fail lacks(name, line, "clock gun")
  if clauses.tie_clock == clock {
    fail mistakes.at(line, "\"{name}\" can't break ties by the clock that they're tied on")
  }

  if eligibility.ages is not none and clauses.age_groups is not none {
    fail mistakes.at(line, "\"{name}\" can't have both `aged` and `age groups`")
  }

  category = Category { name, line, eligibility, places, clock, tie_clock: clauses.tie_clock }
  (CategoryDraft { category, conditions: clauses.conditions }, clauses.age_groups)
}

fn lacks(name: Str, line: Int, example: Str) -> mistakes.Mistakes {
  mistakes.at(line, "\"{name}\" needs a line such as `{example}`")
}

fn parse_clauses(edit tokens: Tokens) -> Clauses {
  var clauses = Clauses {}
  loop {
    line = tokens.line
    if tokens.eat("for") {
      set_once(edit clauses.people, parse_people(edit tokens), "for", line)
    } else if tokens.eat("where") {
      clauses.conditions.push(parse_condition(edit tokens))
    } else if tokens.eat("age") {
      set_once(edit clauses.age_groups, parse_age_groups(edit tokens), "age groups", line)
    } else if tokens.eat("places") {
      places = Places.of(tokens.number("a number of places"))
        else fail mistakes.at(line, "a category needs at least 1 place")
      set_once(edit clauses.places, places, "places", line)
    } else if tokens.eat("clock") {
      set_once(edit clauses.clock, parse_clock(edit tokens), "clock", line)
    } else if tokens.eat("break") {
      tokens.expect_words("ties by")
      set_once(edit clauses.tie_clock, parse_clock(edit tokens), "break ties by", line)
    } else {
      return clauses
    }
  }
}

fn set_once<T>(edit clause: T?, take value: T, keyword: Str, line: Int) {
  if clause is not none {
    fail mistakes.at(line, "this category already has `{keyword}`")
  }

  clause = value
}

fn parse_people(edit tokens: Tokens) -> Eligibility {
  gender = parse_gender(edit tokens)
  Eligibility { gender, ages: if tokens.eat("aged") { parse_ages(edit tokens) } else { none } }
}

fn parse_gender(edit tokens: Tokens) -> Gender? {
  if tokens.eat("everyone") { return none }
  if tokens.eat("women") { return :woman }
  if tokens.eat("men") { return :man }
  if tokens.eat("nonbinary") { return :nonbinary }
  fail tokens.expected("`everyone`, `women`, `men` or `nonbinary`")
}

fn parse_ages(edit tokens: Tokens) -> Ages {
  line = tokens.line
  youngest = tokens.number("ages such as 40-49 or 60+")
  if tokens.eat_symbol("+") { return Ages { youngest, oldest: none } }
  if not tokens.eat_symbol("-") { fail tokens.expected("`-` or `+`, as in 40-49 or 60+") }
  oldest = tokens.number("the oldest age")
  if oldest < youngest {
    fail mistakes.at(line, "the ages {youngest}-{oldest} run backward")
  }

  Ages { youngest, oldest }
}

// "club" is not "Harriers" or "Striders"
fn parse_condition(edit tokens: Tokens) -> ConditionDraft {
  column = parse_mention(edit tokens, "a column's heading")
  tokens.expect_words("is")
  is_negated = tokens.eat("not")
  var values = List<Mention>()
  loop {
    values.push(parse_mention(edit tokens, "a value"))
    if not tokens.eat("or") { return ConditionDraft { column, values, is_negated } }
  }
}

// groups 0-19, 20-39, 40+
fn parse_age_groups(edit tokens: Tokens) -> List<Ages> {
  tokens.expect_words("groups")
  var groups = List<Ages>()
  loop {
    line = tokens.line
    ages = parse_ages(edit tokens)
    if groups.first_where(group => group.overlaps(ages)) is some(group) {
      fail mistakes.at(line, "the age groups {group} and {ages} overlap")
    }

    groups.push(ages)
    if not tokens.eat_symbol(",") { return groups }
  }
}

fn parse_clock(edit tokens: Tokens) -> RaceClock {
  for clock in RaceClock.all {
    if tokens.eat(clock.name) { return clock }
  }

  fail tokens.expected("`gun` or `chip`")
}
