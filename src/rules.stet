// What a rules file says. A category is referred to by its position in `categories`.
import time { Date }
import ./categories { Category }

pub data Precedence { higher: Int, lower: Int, line: Int }

pub data Rules {
  race: Text,
  race_day: Date,
  categories: List<Category>,
  precedences: List<Precedence> = [],
}
