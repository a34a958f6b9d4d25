// What's wrong with the way that a description is written.

pub data Mistake { message: Text }

pub fn Mistake.at(line: Int, reason: Str) -> Mistake {
  Mistake { message: "line {line}: {reason}" }
}
