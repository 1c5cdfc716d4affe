// Why a table or a pattern is refused.

// `message` says what to mend, in a whole sentence.
pub data Unusable { message: Text }

pub fn Unusable.at(line: Int, problem: Str) -> Unusable {
  Unusable { message: "Line {line}: {problem}" }
}
