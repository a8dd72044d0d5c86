// What's wrong with a file that the director gave us.

pub data Mistake { line: Int, message: Text }
pub data Mistakes { list: List<Mistake> }

pub fn at(line: Int, message: Str) -> Mistakes { Mistakes { list: [Mistake { line, message }] } }

pub fn quoted_list(names: [Text]) -> Text { names.map(name => "\"{name}\"").join(", ") }
