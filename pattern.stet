// Patterns of zero, one and don't-care bits, and the rules that are made of them.
//
// Throughout the package, n is the width of a packet's key in 32-bit words. Bit 0 is the highest
// bit of the first word, so a pattern reads from left to right as a packet's header does.

// A bit of `care` is set where the key has to equal `value`. The other bits of `value` are 0.
pub type Pattern<n> { pub readonly value: [u32; n], pub readonly care: [u32; n] }
  claim every word in 0..n { (@value[word] & ~@care[word]) == 0 }

Pattern is Equal

// A packet gets the action of the rule with the highest priority that matches it. What an action
// means, such as a port or a next hop, is up to the caller.
pub data Rule<n> { pattern: Pattern<n>, priority: Int, action: u32 }

// Whether a chip would hold the same for both, since it knows no priorities.
internal fn Rule.is_like(self, other: Rule<n>) -> Bool {
  @pattern == other.pattern and @action == other.action
}

// Ignores the bits of `value` that aren't set in `care`.
pub fn Pattern.new(value: [u32; n], care: [u32; n]) -> Pattern<n> {
  claim result.care == care
  claim every word in 0..n { result.value[word] == value[word] & care[word] }

  var cared_for = value
  for word in 0..n { cared_for[word] = value[word] & care[word] }
  Pattern { value: cared_for, care }
}

// The pattern that matches every key.
pub fn Pattern.anything() -> Pattern<n> {
  claim every other: Pattern<n> { overlap(other, result) }

  Pattern { value: [0; n], care: [0; n] }
}

// Returns a pattern whose `width` bits from bit `at` on have to equal `bits`, and which is
// otherwise the same. For 10.0.0.0/8 at the start of a key, write `with_field(0, 8, 10)`.
pub fn Pattern.with_field(self, at: Size, width: Size, bits: u32) -> Pattern<n> {
  require width <= 32, at + width <= 32 * n, bits.bit_width() <= width

  if width == 0 { return self }

  // The field is lined up in 64 bits, of which any in the lower half belong to the next word.
  word = at / 32
  shift = 64 - at % 32 - width
  (mask, field) = (((u64(1) << width) - 1) << shift, u64(bits) << shift)
  var value = @value, care = @care
  value[word] = (value[word] & ~u32(mask >> 32)) | u32(field >> 32)
  care[word] |= u32(mask >> 32)
  if word + 1 < n {
    value[word + 1] = (value[word + 1] & ~u32.wrap(mask)) | u32.wrap(field)
    care[word + 1] |= u32.wrap(mask)
  }

  Pattern.new(value, care)
}

// Reads a pattern such as "10*1 0000", and skips its spaces. Any bits that are left at the end are
// don't-care. Returns none if there's another character, or there are more bits than a key has.
pub fn Pattern.parse(text: Str) -> Pattern<n>? {
  var pattern = Pattern<n>.anything(), at: Size = 0
  for symbol in text.bytes {
    if symbol == ' ' { continue }
    if at >= 32 * n { return none }
    match symbol {
      '0' => pattern = pattern.with_field(at, 1, 0)
      '1' => pattern = pattern.with_field(at, 1, 1)
      '*' => {}
      else => return none
    }

    at += 1
  }

  pattern
}

pub fn Pattern.matches(self, key: [u32; n]) -> Bool {
  claim result == every word in 0..n { (key[word] & @care[word]) == @value[word] }

  for word in 0..n {
    if (key[word] & @care[word]) != @value[word] { return false }
  }

  true
}

// Whether some key matches both patterns.
pub fn Pattern.overlaps(self, other: Pattern<n>) -> Bool {
  claim result == overlap(self, other)

  for word in 0..n {
    if ((@value[word] ^ other.value[word]) & @care[word] & other.care[word]) != 0 { return false }
  }

  true
}

// Neither has a 0 where the other has a 1.
pub spec fn overlap<n>(a: Pattern<n>, b: Pattern<n>) -> Bool {
  opaque
  every word in 0..n {
    ((a.value[word] ^ b.value[word]) & a.care[word] & b.care[word]) == 0
  }
}

pub proof fn overlap_is_mutual<n>(a: Pattern<n>, b: Pattern<n>) {
  about overlap(a, b)
  claim overlap(a, b) == overlap(b, a)
}

// If a packet can tell which of two rules comes first, they count as overlapping.
pub proof fn no_overlap_is_missed<n>(a: Pattern<n>, b: Pattern<n>, key: [u32; n]) {
  require a.matches(key), b.matches(key)
  claim a.overlaps(b)
}

// If two rules count as overlapping, there's a packet that matches both.
pub proof fn no_overlap_is_invented<n>(a: Pattern<n>, b: Pattern<n>, key: [u32; n]) {
  require a.overlaps(b), every word in 0..n { key[word] == a.value[word] | b.value[word] }
  claim a.matches(key) and b.matches(key)
}
