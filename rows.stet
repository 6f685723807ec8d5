// Reads and writes whole rows of the chip. The driver writes registers nowhere else.

import ./pattern { Rule }
import ./registers { Register, Registers }

const all_bits: u32 = 0xffff_ffff

pub fn is_enabled(row: Size) -> Bool { (Registers.read(row, :enable) & 1) == 1 }

pub fn disable(row: Size) { Registers.write(row, :enable, 0) }

// Puts a rule in a row that isn't in use, and enables it. A disabled row keeps its old contents, so
// only the registers that differ are written. They're read from the chip and not remembered, since
// an unused row can be corrupted too.
pub fn install<n>(row: Size, rule: Rule<n>) {
  // No other row is touched, and nothing is written once the row has been enabled.
  claim before Registers.write(written, _, _) {
    written == row and Registers.write(row: row, register: :enable, contents: 1) never called
  }

  // The rule's registers are only written after the row was found disabled, or was disabled.
  claim before Registers.write(_, register, _) {
    if register is not :enable {
      Registers.write(row: row, register: :enable, contents: 0) called
        or any Registers.read(checked, which) returned found {
          checked == row and which is :enable and (found & 1) == 0
        }
    }
  }

  // Whatever is written to them is the rule's.
  claim before Registers.write(_, register, contents) {
    match register {
      :value(word) => word < n and contents == rule.pattern.value[word]
      :care(word) => word < n and contents == rule.pattern.care[word]
      :action => contents == rule.action
      :enable => contents <= 1
    }
  }

  // The row is only enabled once each of them has been written, or was found to be right.
  spec value = rule.pattern.value
  spec care = rule.pattern.care
  claim before Registers.write(_, register, contents) {
    if register is :enable and contents == 1 {
      (Registers.write(row, :action, _) called
          or holds(row, :action, rule.action, all_bits) returned true)
        and every word in 0..n {
          (Registers.write(row, :value(word), _) called
              or holds(row, :value(word), value[word], care[word]) returned true)
            and (Registers.write(row, :care(word), _) called
              or holds(row, :care(word), care[word], all_bits) returned true)
        }
    }
  }

  claim Registers.write(row: row, register: :enable, contents: 1) called

  if is_enabled(row) { disable(row) }
  each_difference(row, rule, (register, contents) => Registers.write(row, register, contents))
  Registers.write(row, :enable, 1)
}

// Moves a rule to a row that isn't in use. For a moment it's in both rows, and it's never in none.
pub fn move<n>(rule: Rule<n>, from: Size, to: Size) {
  require from != to

  // The old row isn't touched until the new one is enabled, and then it's disabled.
  claim before Registers.write(written, _, _) {
    written == to
      or (written == from and Registers.write(row: to, register: :enable, contents: 1) called)
  }

  claim Registers.write(row: from, register: :enable, contents: 0) called

  install(to, rule)
  disable(from)
}

// Reads a row, and visits each register that doesn't hold its part of a rule, with what it should
// hold. The bits of a value that the rule doesn't care about may hold anything.
fn each_difference<n>(row: Size, rule: Rule<n>, visit: fn(Register, u32)) {
  for word in 0..n {
    value = rule.pattern.value[word]
    care = rule.pattern.care[word]
    if not holds(row, :value(word), value, care) { visit(:value(word), value) }
    if not holds(row, :care(word), care, all_bits) { visit(:care(word), care) }
  }

  if not holds(row, :action, rule.action, all_bits) { visit(:action, rule.action) }
}

// Reads a register, and compares the bits of it that are set in the mask.
fn holds(row: Size, register: Register, contents: u32, mask: u32) -> Bool {
  claim any Registers.read(checked, which) returned found {
    checked == row and which == register and result == ((found & mask) == contents)
  }

  (Registers.read(row, register) & mask) == contents
}
