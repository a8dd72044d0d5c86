// Reads the words, numbers and quoted names of a rules file. Line breaks and indentation mean
// nothing, and # starts a comment.
import scan
import time
import unicode
import ./mistakes { Mistakes }
import ./race_time { RaceTime }
import ./visible { is_line_break }

const word_bytes = ascii_set_where(c => c is 'a'..='z' | 'A'..='Z' | '0'..='9')
const date_bytes = ascii_set("0123456789-")
const time_bytes = ascii_set_where(c => word_bytes.has(c) or c is ':' | '.')

// The scanner is always at the next token, and `line` is the line that it's on.
pub type Tokens { scanner: scan.Scanner, pub readonly line: Int = 1 }

pub fn Tokens.new(source: Str) -> Tokens {
  var tokens = Tokens { scanner: scan.new(source) }
  tokens.skip_to_token()
  tokens
}

// A comment has to end at any kind of line break, or it would hide the rules below it.
fn Tokens.skip_to_token(edit self) {
  loop {
    gap = @scanner.eat_chars_while(c => visible.is_blank(c))
    @line += gap.char_list().count(c => is_line_break(c)) - gap.count("\r\n")
    if not @scanner.eat("#") { return }
    _ = @scanner.eat_chars_while(c => not is_line_break(c))
  }
}

pub fn Tokens.is_at_end(self) -> Bool { @scanner.is_at_end() }

pub fn Tokens.is_at(self, word: Str) -> Bool {
  var ahead = copy @scanner
  ahead.eat_keyword(word, word_bytes)
}

pub fn Tokens.eat(edit self, word: Str) -> Bool { @is_at(word) and @eat_symbol(word) }

pub fn Tokens.eat_symbol(edit self, symbol: Str) -> Bool {
  if not @scanner.eat(symbol) { return false }
  @skip_to_token()
  true
}

pub fn Tokens.expect_words(edit self, phrase: Str) {
  for word in phrase.words() {
    if not @eat(word) { fail @expected("`{word}`") }
  }
}

pub fn Tokens.number(edit self, what: Str) -> Int {
  var ahead = copy @scanner
  number = ahead.eat_word(word_bytes).parse_digits(10) else fail @expected(what)
  @scanner = ahead
  @skip_to_token()
  number
}

pub fn Tokens.date(edit self) -> time.Date {
  var ahead = copy @scanner
  date =
    time.Date.parse(ahead.eat_word(date_bytes)) else fail @expected("a date such as 2027-05-16")
  @scanner = ahead
  @skip_to_token()
  date
}

pub fn Tokens.race_time(edit self) -> RaceTime {
  var ahead = copy @scanner
  elapsed = race_time.parse(ahead.eat_word(time_bytes))
    else fail @expected("a time such as 38:10 or 1:02:03.4")
  @scanner = ahead
  @skip_to_token()
  elapsed
}

pub fn Tokens.quoted(edit self, what: Str) -> Text {
  line = @line
  if not @scanner.eat("\"") { fail @expected("{what} in double quotes") }
  text: Text = unicode.trim(@scanner.eat_chars_while(c => c != '"' and not is_line_break(c)))
  if not @eat_symbol("\"") { fail mistakes.at(line, "a quote isn't closed") }
  if visible.trim(text).is_empty() { fail mistakes.at(line, "{what} can't be blank") }
  text
}

// The mistake of finding the next token in place of `what`.
pub fn Tokens.expected(self, what: Str) -> Mistakes {
  var ahead = copy @scanner
  next = ahead.eat_chars_while(c => not c.is_space())
  found = if @is_at_end() { "the end of the file" } else { "`{next}`" }
  mistakes.at(@line, "expected {what}, but found {found}")
}
