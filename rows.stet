// Reads and writes whole rows of the chip. The driver writes registers nowhere else.

import ./pattern { Rule }
import ./registers { Register, Registers }

const all_bits: u32 = 0xffff_ffff

pub fn is_enabled(row: Size) -> Bool {
  claim any Registers.read(checked, which) returned found {
    checked == row and which is :enable and result == (found % 2 == 1)
  }

  (Registers.read(row, :enable) & 1) == 1
}

pub fn disable(row: Size) { Registers.write(row, :enable, 0) }

// Puts a rule in a row that isn't in use, and enables it. A disabled row keeps its old contents, so
// only the registers that differ are written. They're read from the chip and not remembered, since
// an unused row can be corrupted too.
pub fn install<n>(row: Size, rule: Rule<n>) {
  // No other row is touched, and nothing is written once the row has been enabled.
  claim before Registers.write(written, _, _) {
    written == row and Registers.write(row: row, register: :enable, contents: 1) never called
  }

  // The rule's registers are only written after the row was found disabled, or was disabled.
  claim before Registers.write(_, register, _) {
    if register is not :enable {
      Registers.write(row: row, register: :enable, contents: 0) called
        or any Registers.read(checked, which) returned found {
          checked == row and which is :enable and (found & 1) == 0
        }
    }
  }

  // Whatever is written to them is the rule's.
  claim before Registers.write(_, register, contents) { is_for(rule, register, contents) }

  // The row is only enabled once each of them has been written, or was found to be right.
  spec value = rule.pattern.value
  spec care = rule.pattern.care
  claim before Registers.write(_, register, contents) {
    if register is :enable and contents == 1 {
      (Registers.write(row, :action, _) called
          or holds(row, :action, rule.action, all_bits) returned true)
        and every word in 0..n {
          (Registers.write(row, :value(word), _) called
              or holds(row, :value(word), value[word], care[word]) returned true)
            and (Registers.write(row, :care(word), _) called
              or holds(row, :care(word), care[word], all_bits) returned true)
        }
    }
  }

  claim Registers.write(row: row, register: :enable, contents: 1) called

  pattern = rule.pattern
  if is_enabled(row) { disable(row) }
  for word in 0..n {
    correct(row, :value(word), pattern.value[word], pattern.care[word])
    correct(row, :care(word), pattern.care[word], all_bits)
  }

  correct(row, :action, rule.action, all_bits)
  Registers.write(row, :enable, 1)
}

// Moves a rule to a row that isn't in use. For a moment it's in both rows, and it's never in none.
pub fn move<n>(rule: Rule<n>, from: Size, to: Size) {
  require from != to

  // The old row isn't touched until the new one is enabled, and then it's disabled.
  claim before Registers.write(written, _, _) {
    written == to
      or (written == from and Registers.write(row: to, register: :enable, contents: 1) called)
  }

  claim Registers.write(row: from, register: :enable, contents: 0) called

  install(to, rule)
  disable(from)
}

pub type Rewrite = already_right | written | needs_another_row

// Makes a row hold a rule, if packets will see that happen in one step: either the row is disabled,
// or just one of its registers is wrong. Otherwise it writes nothing.
pub fn rewrite<n>(row: Size, rule: Rule<n>) -> Rewrite {
  claim (result is :written) == (Registers.write.calls.size > 0)

  // Whatever is written is the rule's.
  claim before Registers.write(_, register, contents) { is_for(rule, register, contents) }

  // A row that's enabled gets one write at most, and only if all its other registers are right.
  spec value = rule.pattern.value
  spec care = rule.pattern.care
  claim before Registers.write(written, register, _) {
    written == row
      and (is_enabled(row) returned false
        or (Registers.write never called
          and (register is :action or holds(row, :action, rule.action, all_bits) returned true)
          and every word in 0..n {
            (register == :value(word)
                or holds(row, :value(word), value[word], care[word]) returned true)
              and (register == :care(word)
                or holds(row, :care(word), care[word], all_bits) returned true)
          }))
  }

  // It only says that a row is right once it has read every register and found it so.
  claim if result is :already_right {
    is_enabled(row) returned true
      and holds(row, :action, rule.action, all_bits) returned true
      and every word in 0..n {
        holds(row, :value(word), value[word], care[word]) returned true
          and holds(row, :care(word), care[word], all_bits) returned true
      }
  }

  if not is_enabled(row) {
    install(row, rule)
    return :written
  }

  pattern = rule.pattern
  var wrong: (Register, u32)? = none
  for word in 0..n {
    invariant every done in 0..word {
      (wrong?.0 == :value(done) or holds(row, :value(done), value[done], care[done]) returned true)
        and (wrong?.0 == :care(done) or holds(row, :care(done), care[done], all_bits) returned true)
    }

    if not holds(row, :value(word), pattern.value[word], pattern.care[word]) {
      if wrong is not none { return :needs_another_row }
      wrong = (:value(word), pattern.value[word])
    }

    if not holds(row, :care(word), pattern.care[word], all_bits) {
      if wrong is not none { return :needs_another_row }
      wrong = (:care(word), pattern.care[word])
    }
  }

  if not holds(row, :action, rule.action, all_bits) {
    if wrong is not none { return :needs_another_row }
    wrong = (:action, rule.action)
  }

  (register, contents) = wrong else return :already_right
  Registers.write(row, register, contents)
  :written
}

fn correct(row: Size, register: Register, contents: u32, mask: u32) {
  if not holds(row, register, contents, mask) { Registers.write(row, register, contents) }
}

// Reads a register, and compares the bits of it that are set in the mask. A value's mask is its
// care bits, since the others may hold anything.
fn holds(row: Size, register: Register, contents: u32, mask: u32) -> Bool {
  claim any Registers.read(checked, which) returned found {
    checked == row and which == register and result == ((found & mask) == contents)
  }

  (Registers.read(row, register) & mask) == contents
}

spec fn is_for<n>(rule: Rule<n>, register: Register, contents: u32) -> Bool {
  match register {
    :value(word) => word < n and contents == rule.pattern.value[word]
    :care(word) => word < n and contents == rule.pattern.care[word]
    :action => contents == rule.action
    :enable => contents <= 1
  }
}
