// Chooses the bits of a key that best tell some patterns apart. A bad choice only costs time.

import ./pattern { Pattern }

pub type Shift = Int where 0 <= it < 32

// A run of bits in one word of a key. `mask` has a 1 for each, once they're shifted down.
pub data Field { word: Size, shift: Shift, mask: u32 }

pub inline fn Field.of<n>(self, words: [u32; n]) -> u32 {
  claim result == @bits(words)

  word = words.get(@word) else panic("a field is within its key")
  (word >> @shift) & @mask
}

pub spec fn Field.bits<n>(self, words: [u32; n]) -> u32 {
  ((words.get(@word) else 0) >> @shift) & @mask
}

// Whether a pattern cares about all of it.
pub inline fn Field.is_fixed_in<n>(self, pattern: Pattern<n>) -> Bool {
  @mask == 0 or @of(pattern.care) == @mask
}

// A field that scores less than this would rule out too few patterns to be worth a branch.
const least_score = 0.05

// Finds a field that most of the patterns care about in full, and on which they differ the most.
pub fn best_field<n>(patterns: [Pattern<n>], max_width: Size) -> Field? {
  var best: Field? = none, best_score = least_score
  for word in 0..n {
    gains = digit_counts(patterns, word).map(counts => counts.gain())
    for shift in 0..32 {
      // Counts the patterns by how many bits in a row they care about, from this one up.
      var runs = [0; 33]
      for pattern in patterns { runs[(~(pattern.care[word] >> shift)).trailing_zeros()] += 1 }

      var caring = patterns.size, gain = 0.0
      for width in 1..=min(max_width, 32 - shift) {
        caring -= runs[width - 1]
        gain += gains[shift + width - 1]
        score = gain * (F64(caring) / F64(patterns.size)).powi(2)
        if score > best_score {
          best = Field { word, shift, mask: u32.max_value() >> (32 - width) }
          best_score = score
        }
      }
    }
  }

  best
}

// Finds the 8 bits in a row of each word that separate the most pairs of patterns, and returns
// their shifts. The bits of a field that has already separated them don't count.
pub fn best_bytes<n>(patterns: [Pattern<n>], used: Field?) -> [u8; n] {
  var shifts = [u8(0); n]
  for word in 0..n {
    var pairs = digit_counts(patterns, word).map(counts => counts.zeros * counts.ones)
    if used is some(field) and field.word == word {
      pairs[field.shift..field.shift + field.mask.bit_width()].fill(0)
    }

    var most = 0
    for shift in 0..=24 {
      separated = pairs[shift..shift + 8].sum()
      if separated >= most { (shifts[word], most) = (u8(shift), separated) }
    }
  }

  shifts
}

// How many patterns demand a 0 at some bit, and how many a 1.
data DigitCounts { zeros: Int, ones: Int }

fn digit_counts<n>(patterns: [Pattern<n>], word: Size) -> List<DigitCounts> {
  require word < n

  List.filled_by(32, shift => {
    caring = patterns.sum(pattern => Int((pattern.care[word] >> shift) & 1))
    ones = patterns.sum(pattern => Int((pattern.value[word] >> shift) & 1))
    DigitCounts { zeros: caring - ones, ones }
  })
}

// A bit gains the most if it splits the patterns evenly. It's a loss if nearly all go one way,
// since each bit doubles a branch's size.
fn DigitCounts.gain(self) -> F64 {
  4.0 * F64(@zeros * @ones) / F64(max(@zeros + @ones, 1)).powi(2) - 0.25
}
