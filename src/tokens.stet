// Reads the words, numbers and quoted names of a rules file. Line breaks and indentation mean
// nothing, and # starts a comment.
import scan
import time
import unicode
import ./mistakes { Mistakes }

const word_bytes = ascii_set_where(c => c is 'a'..='z' | 'A'..='Z' | '0'..='9')
const date_bytes = ascii_set("0123456789-")
const name_enders = ascii_set("\"\r\n")

pub type Tokens { scanner: scan.Scanner, lines: scan.LineIndex }

pub fn Tokens.new(source: Str) -> Tokens {
  text = source.trim_prefix("\u{feff}")
  Tokens { scanner: scan.new(text, scan.Comments { line: "#" }), lines: scan.LineIndex.new(text) }
}

pub fn Tokens.is_at_end(edit self) -> Bool { @scanner.skip_to_token() is none }

// The line of the next token.
pub fn Tokens.line(edit self) -> Int {
  _ = @scanner.skip_to_token()
  @lines.line_at(@scanner.offset())
}

pub fn Tokens.is_at(self, word: Str) -> Bool {
  var ahead = copy @scanner
  ahead.eat_keyword(word, word_bytes)
}

pub fn Tokens.eat(edit self, word: Str) -> Bool { @scanner.eat_keyword(word, word_bytes) }

pub fn Tokens.eat_symbol(edit self, symbol: Str) -> Bool { @scanner.eat_token(symbol) }

pub fn Tokens.expect_words(edit self, phrase: Str) {
  for word in phrase.words() {
    if not @eat(word) { fail @expected("`{word}`") }
  }
}

pub fn Tokens.number(edit self, what: Str) -> Int {
  var ahead = copy @scanner
  number = ahead.eat_word(word_bytes).parse_digits(10) else fail @expected(what)
  @scanner = ahead
  number
}

pub fn Tokens.date(edit self) -> time.Date {
  var ahead = copy @scanner
  date =
    time.Date.parse(ahead.eat_word(date_bytes)) else fail @expected("a date such as 2027-05-16")
  @scanner = ahead
  date
}

pub fn Tokens.quoted(edit self, what: Str) -> Text {
  line = @line()
  if not @eat_symbol("\"") { fail @expected("{what} in double quotes") }
  text = unicode.trim(@scanner.eat_until_one_of(name_enders))
  if not @scanner.eat("\"") { fail mistakes.at(line, "a quote isn't closed") }
  if text.is_empty() { fail mistakes.at(line, "{what} can't be blank") }
  text
}

// The mistake of finding the next token in place of `what`.
pub fn Tokens.expected(edit self, what: Str) -> Mistakes {
  line = @line()
  var ahead = copy @scanner
  next = ahead.eat_chars_while(c => not c.is_space())
  found = if ahead.is_at_end() and next.is_empty() { "the end of the file" } else { "`{next}`" }
  mistakes.at(line, "expected {what}, but found {found}")
}
