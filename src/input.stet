// What the readers of the two input files share.

// A mistake in an input file. It has no line if it's about the file as a whole.
pub data Invalid { line: Int? = none, message: Text }

// A thousand kilometers. Beyond this, a float can't hold the last digit of a correction.
const max_magnitude = 1e9

// Reads the number that was given for `name` on a line.
pub fn number(text: Str, name: Str, line: Int) -> F64 {
  claim if succeeds { -1e9 <= result <= 1e9 }

  value = text.trim().to_float()
    else fail Invalid { line, message: "{name} should be a number, but is \"{text}\"" }
  if not (-max_magnitude <= value <= max_magnitude) {
    fail Invalid { line, message: "{name} should be between -1e9 and 1e9" }
  }

  value
}

expect number(" -2.5e1 ", "x", 1) == -25.0
expect number("nan", "x", 3) fails Invalid { line: 3, .. }
expect number("1e10", "x", 3) fails Invalid { line: 3, .. }
