// Sixteen patterns side by side, so that vector code can compare another with all of them at once.

import masks
import ./pattern { Pattern, overlap }

pub const lanes = 16

pub type Lane = Int where 0 <= it < lanes

pub type PatternBlock<n> { values: [[u32; lanes]; n], cares: [[u32; lanes]; n] }

pub fn PatternBlock.blank() -> PatternBlock<n> {
  PatternBlock { values: [[0; lanes]; n], cares: [[0; lanes]; n] }
}

pub fn PatternBlock.filled(pattern: Pattern<n>) -> PatternBlock<n> {
  claim every lane in 0..lanes { result.holds(lane, pattern) }

  var block = PatternBlock<n>.blank()
  for lane in 0..lanes { block.set(lane, pattern) }

  block
}

pub inline fn PatternBlock.get(self, lane: Lane) -> Pattern<n> {
  claim every pattern: Pattern<n> {
    if @holds(lane, pattern) { result == pattern }
  }

  var value = [u32(0); n], care = [u32(0); n]
  for word in 0..n {
    value[word] = @values[word][lane]
    care[word] = @cares[word][lane]
  }

  Pattern.new(value, care)
}

pub inline fn PatternBlock.set(edit self, lane: Lane, pattern: Pattern<n>) {
  claim @holds(lane, pattern)
  claim every other in 0..lanes {
    every held: Pattern<n> {
      if other != lane and (old self).holds(other, held) { @holds(other, held) }
    }
  }

  for word in 0..n {
    @values[word][lane] = pattern.value[word]
    @cares[word][lane] = pattern.care[word]
  }
}

// Returns a bit for each lane, which is set if the lane's pattern overlaps this one.
pub inline fn PatternBlock.overlapping(self, pattern: Pattern<n>) -> u64 {
  claim result < 1 << lanes
  claim every lane in 0..lanes {
    every held: Pattern<n> {
      if @holds(lane, held) { has_bit(result, lane) == overlap(held, pattern) }
    }
  }

  var differences = [u32(0); lanes]
  for word in 0..n {
    invariant every lane in 0..lanes { (differences[lane] == 0) == @agrees(lane, pattern, word) }

    (value, care) = (pattern.value[word], pattern.care[word])
    for lane in 0..lanes {
      differences[lane] |= (@values[word][lane] ^ value) & @cares[word][lane] & care
    }
  }

  prove every lane in 0..lanes {
    every held: Pattern<n> {
      if @holds(lane, held) { (differences[lane] == 0) == overlap(held, pattern) }
    }
  }

  masks.bitmask_x16(lane => differences[lane] == 0)
}

pub spec fn PatternBlock.holds(self, lane: Int, pattern: Pattern<n>) -> Bool {
  opaque
  0 <= lane < lanes and every word in 0..n {
    @values[word][lane] == pattern.value[word] and @cares[word][lane] == pattern.care[word]
  }
}

// Whether a lane overlaps a pattern in its first few words.
spec fn PatternBlock.agrees(self, lane: Lane, pattern: Pattern<n>, words: Int) -> Bool {
  every word in 0..min(words, n) {
    ((@values[word][lane] ^ pattern.value[word]) & @cares[word][lane] & pattern.care[word]) == 0
  }
}
