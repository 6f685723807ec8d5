// A driver for a switch chip's first-match table, which changes rules while packets keep flowing.

pub module

import ./pattern

pub type Pattern<n> = pattern.Pattern<n>
pub type Rule<n> = pattern.Rule<n>
