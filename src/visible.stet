// Text as the director sees it. Files that were pasted together or saved again often have no-break
// spaces, byte-order marks and the like, which nobody could find by looking.
import unicode

// Whether this shows as a gap, or not at all.
pub fn is_blank(c: Char) -> Bool { c.is_space() or unicode.is_default_ignorable(c) }

// Whether an editor may show a new line here.
pub fn is_line_break(c: Char) -> Bool { c is '\n'..='\r' | '\u{85}' | '\u{2028}' | '\u{2029}' }

pub fn trim(text: Str) -> Str { unicode.trim_where(text, c => is_blank(c)) }

// What headings, `where` values and categories' names are compared by. It ignores case, invisible
// characters, and how many spaces of what kind there are between words.
pub fn key(text: Str) -> Text { unicode.name_key(unicode.words(shown(text)).join(" ")) }

// Two bibs have the same key if they differ only by case, invisible characters or leading zeros.
pub fn bib_key(bib: Str) -> Text {
  unicode.split_prefix_where(unicode.fold_full(shown(bib)), c => c == '0').1
}

fn shown(text: Str) -> Text {
  unicode.split_where(text, c => unicode.is_default_ignorable(c)).join("")
}
