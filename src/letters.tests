// With so few letters, generated words often repeat, nest and overlap.
pub table Letter | spelling: Str {
  x              | "x"
  y              | "y"
  accent         | "é"
}

pub fn spell(letters: [Letter]) -> Text { letters.map(letter => letter.spelling).join("") }
