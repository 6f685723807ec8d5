// Small rules that overlap heavily, and awkward orders for their priorities to come in.
import random { Rng }
import tcam { Pattern, Rule }

// It cares about each of the first `width` bits by chance, so chains of overlaps are long.
pub fn random_pattern(edit rng: Rng, width: Size, chance_of_care: F64) -> Pattern<1> {
  var pattern = Pattern<1>.anything()
  for at in 0..width {
    if rng.chance(chance_of_care) { pattern = pattern.with_field(at, 1, u32(rng.below(2))) }
  }

  pattern
}

// Rules with such patterns, and with this many different priorities and actions.
pub data Rules { width: Size, chance_of_care: F64, priorities: Int, actions: Int }

pub fn Rules.draw(self, edit rng: Rng) -> Rule<1> {
  pattern = random_pattern(edit rng, @width, @chance_of_care)
  Rule { pattern, priority: rng.below(@priorities), action: u32(rng.below(@actions)) }
}

// Shuffled priorities are within some distance of 0.
pub type PriorityOrder =
  | falling
  | rising
  | tied
  | in_two_ties
  | shuffled(Int)
  | inward
  | outward
  | sawtooth
  | extreme

pub fn PriorityOrder.priority_at(self, step: Int, edit rng: Rng) -> Int {
  sign = 1 - 2 * (step % 2)
  match self {
    :falling => -step
    :rising => step
    :tied => 0
    :in_two_ties => rng.below(2)
    :shuffled(distance) => rng.between(-distance, distance)
    :inward => sign * (10_000 - step)
    :outward => sign * step
    :sawtooth => -(step % 50)
    :extreme => if rng.chance(0.5) {
      Int.min_value() + rng.below(3)
    } else {
      Int.max_value() - rng.below(3)
    }
  }
}
