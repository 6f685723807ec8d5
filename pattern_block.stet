// Sixteen patterns side by side, so that vector code can compare another with all of them at once.

import masks
import ./pattern { Pattern }

pub const lanes = 16

pub type Lane = Int where 0 <= it < lanes

pub type PatternBlock<n> { values: [[u32; lanes]; n], cares: [[u32; lanes]; n] }

pub fn PatternBlock.blank() -> PatternBlock<n> {
  PatternBlock { values: [[0; lanes]; n], cares: [[0; lanes]; n] }
}

pub fn PatternBlock.filled(pattern: Pattern<n>) -> PatternBlock<n> {
  var block = PatternBlock<n>.blank()
  for lane in 0..lanes { block.set(lane, pattern) }
  block
}

pub inline fn PatternBlock.get(self, lane: Lane) -> Pattern<n> {
  var value = [u32(0); n], care = [u32(0); n]
  for word in 0..n {
    value[word] = @values[word][lane]
    care[word] = @cares[word][lane]
  }

  Pattern.new(value, care)
}

pub inline fn PatternBlock.set(edit self, lane: Lane, pattern: Pattern<n>) {
  for word in 0..n {
    @values[word][lane] = pattern.value[word]
    @cares[word][lane] = pattern.care[word]
  }
}

// Returns a bit for each lane, which is set if the lane's pattern overlaps this one.
pub inline fn PatternBlock.overlapping(self, pattern: Pattern<n>) -> u64 {
  var differences = [u32(0); lanes]
  for word in 0..n {
    (value, care) = (pattern.value[word], pattern.care[word])
    for lane in 0..lanes {
      differences[lane] |= (@values[word][lane] ^ value) & @cares[word][lane] & care
    }
  }

  masks.bitmask_x16(lane => differences[lane] == 0)
}
