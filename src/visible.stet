// Text as the director sees it. Files that were pasted together or saved again often have no-break
// spaces, byte-order marks and the like, which nobody could find by looking.
import unicode

// Whether this shows as a gap, or not at all.
pub fn is_blank(c: Char) -> Bool { c.is_space() or unicode.is_default_ignorable(c) }
