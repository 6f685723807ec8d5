// Rules for the tests.
import random { Rng }
import ./pattern { Pattern, Rule }

pub fn rule(text: Str, priority: Int, action: u32 = 0) -> Rule<1> {
  Rule { pattern: Pattern<1>.parse(text) else panic("a test's pattern is valid"), priority, action }
}

// A pattern that only cares about some of the first few bits, so that many of them overlap.
pub fn random_text(edit rng: Rng, bit_count: Size, chance_of_care: F64) -> Text {
  var text = ""
  for _ in 0..bit_count {
    text.add(if not rng.chance(chance_of_care) { "*" } else if rng.chance(0.5) { "0" } else { "1" })
  }

  text
}

// A pattern that cares about roughly one bit in every 2 ^ sparseness.
pub fn random_pattern(edit rng: Rng, sparseness: Int) -> Pattern<2> {
  var care = [u32.max_value(); 2]
  for _ in 0..sparseness {
    for edit word in care { word &= u32.wrap(rng.next()) }
  }

  Pattern.new([u32.wrap(rng.next()), u32.wrap(rng.next())], care)
}
