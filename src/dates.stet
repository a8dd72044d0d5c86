// Birth dates, as timing companies write them.
import time { Date }

pub table DateOrder | example: Str {
  month_first       | "3/27/1985"
  day_first         | "27.03.1985"
}

// Without an order, this only reads a date such as 1985-03-27, even if just one order makes sense.
pub fn parse(text: Str, order: DateOrder?) -> Date? {
  claim if order is none or Date.parse(text) is not none { result == Date.parse(text) }

  Date.parse(text) else parse_year_last(text, try order)
}

fn parse_year_last(text: Str, order: DateOrder) -> Date? {
  gap: u8 = if text.has('/') { '/' } else if text.has('.') { '.' } else { '-' }
  [first, second, year] = text.split(gap).list() else return none
  if first.size > 2 or second.size > 2 or year.size != 4 { return none }
  (month, day) = match order {
    :month_first => (first, second)
    :day_first => (second, first)
  }

  Date.of(try year.parse_digits(10), try month.parse_digits(10), try day.parse_digits(10))
}

test "any date is read in either order, with any gap, and with or without zeros" (date: Date) {
  (month, day) = (date.month.zero_pad(each(1, 2)), date.day.zero_pad(each(1, 2)))
  (gap, year) = (each("/", ".", "-"), date.year.zero_pad(4))
  expect parse([month, day, year].join(gap), :month_first) == date
  expect parse([day, month, year].join(gap), :day_first) == date
  expect parse("{date}", each(DateOrder.all)) == date
}

test "nothing is guessed" {
  expect parse(each("3/27/1985", "27.03.1985", "5-5-1985"), none) is none
  expect parse("3/27/1985", :day_first) is none and parse("27.03.1985", :month_first) is none
}

test "any other form is refused, and so is a date that doesn't exist" {
  order = each(DateOrder.all)
  for text in [
    "3/4/85", "3/4/985", "3/4/01985", "003/4/1985", "3/004/1985", "3/4.1985", "3-4/1985",
    "3 4 1985", "1985/03/04", "1985-3-4", "85-03-04", "/4/1985", "3//1985", "3/4/1985/",
    "+3/4/1985", "3/ 4/1985", "3/4/-985", "0/4/1985", "2/29/1985", "29/2/1985", "4/31/1985",
    "31/4/1985",
  ] {
    expect parse(text, order) is none
  }
}
