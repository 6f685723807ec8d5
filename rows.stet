// Reads and writes whole rows of the chip. The driver writes registers nowhere else.

import ./mirror { Mirror, contents_of, exists, first_hit, is_on, shows, written }
import ./pattern { Pattern, Rule }
import ./registers { Register, Registers }

const all_bits: u32 = 0xffff_ffff

pub fn is_enabled<n>(row: Size, edit chip: Mirror<n>) -> Bool {
  proved require row < chip.rows.size
  claim chip.is_untouched(old chip) and if chip.is_true { result == is_on(chip.rows[row]) }
  claim any Registers.read(checked, which) returned found {
    checked == row and which is :enable and result == (found % 2 == 1)
  }

  (chip.read(row, :enable) & 1) == 1
}

// Returns what's in each row that's enabled. The chip knows no priorities, so they're all 0.
pub fn read_all<n>(row_count: Size, edit chip: Mirror<n>) -> List<Rule<n>?> {
  proved require row_count == chip.rows.size
  claim chip.is_untouched(old chip) and result.size == row_count
  claim if chip.is_true { chip.begins_with(result) }

  var found = List<Rule<n>?>()
  for row in 0..row_count {
    invariant chip.is_untouched(old chip) and found.size == row
    invariant if chip.is_true { chip.begins_with(found) }

    found.push(read(row, edit chip))
  }

  found
}

fn read<n>(row: Size, edit chip: Mirror<n>) -> Rule<n>? {
  proved require row < chip.rows.size
  claim chip.is_untouched(old chip)
  claim if chip.is_true {
    if result is some(rule) { shows(chip.rows[row], rule) } else { not is_on(chip.rows[row]) }
  }

  if not is_enabled(row, edit chip) { return none }

  var value = [u32(0); n], care = [u32(0); n]
  for word in 0..n {
    invariant chip.is_untouched(old chip)
    invariant if chip.is_true {
      is_on(chip.rows[row]) and every done in 0..word {
        value[done] == chip.rows[row].value[done] and care[done] == chip.rows[row].care[done]
      }
    }

    value[word] = chip.read(row, :value(word))
    care[word] = chip.read(row, :care(word))
  }

  Rule { pattern: Pattern.new(value, care), priority: 0, action: chip.read(row, :action) }
}

pub fn disable<n>(row: Size, edit chip: Mirror<n>) {
  proved require row < chip.rows.size
  claim chip.changed_only(old chip, row) and not is_on(chip.rows[row])
  claim chip.hits() == (old chip).hits().with_item_at(row, none)
  claim chip.answers == old chip.answers + [chip.answer()]

  chip.write(row, :enable, 0)
}

// Puts a rule in a row that isn't in use, and enables it. A disabled row keeps its old contents, so
// only the registers that differ are written. They're read from the chip and not remembered, since
// an unused row can be corrupted too.
pub fn install<n>(row: Size, rule: Rule<n>, edit chip: Mirror<n>) {
  proved require row < chip.rows.size

  // Whatever the row held, it ends up with the rule. Until the last write, no packet matches it.
  spec without_row = (old chip).hits().with_item_at(row, none)
  claim chip.changed_only(old chip, row)
  claim if chip.is_true {
    shows(chip.rows[row], rule) and chip.gave_only(old chip, first_hit(without_row), chip.answer())
  }

  // No other row is touched, and nothing is written once the row has been enabled.
  claim before Registers.write(written, _, _) {
    written == row and Registers.write(row: row, register: :enable, contents: 1) never called
  }

  // The rule's registers are only written after the row was found disabled, or was disabled.
  claim before Registers.write(_, register, _) {
    if register is not :enable {
      Registers.write(row: row, register: :enable, contents: 0) called
        or any Registers.read(checked, which) returned found {
          checked == row and which is :enable and (found & 1) == 0
        }
    }
  }

  // Whatever is written to them is the rule's.
  claim before Registers.write(_, register, contents) { is_for(rule, register, contents) }

  // The row is only enabled once each of them has been written, or was found to be right.
  spec value = rule.pattern.value
  spec care = rule.pattern.care
  claim before Registers.write(_, register, contents) {
    if register is :enable and contents == 1 {
      (Registers.write(row, :action, _) called
          or holds(row, :action, rule.action, all_bits) returned true)
        and every word in 0..n {
          (Registers.write(row, :value(word), _) called
              or holds(row, :value(word), value[word], care[word]) returned true)
            and (Registers.write(row, :care(word), _) called
              or holds(row, :care(word), care[word], all_bits) returned true)
        }
    }
  }

  claim Registers.write(row: row, register: :enable, contents: 1) called

  pattern = rule.pattern
  if is_enabled(row, edit chip) { disable(row, edit chip) }
  for word in 0..n {
    invariant chip.changed_only(old chip, row)
    invariant if chip.is_true { not is_on(chip.rows[row]) and chip.hits() == without_row }
    invariant if chip.is_true {
      chip.gave_only(old chip, first_hit(without_row), first_hit(without_row))
    }

    invariant if chip.is_true {
      every done in 0..word {
        chip.rows[row].care[done] == care[done]
          and chip.rows[row].value[done] & care[done] == value[done]
      }
    }

    correct(row, :value(word), pattern.value[word], pattern.care[word], edit chip)
    correct(row, :care(word), pattern.care[word], all_bits, edit chip)
  }

  correct(row, :action, rule.action, all_bits, edit chip)
  chip.write(row, :enable, 1)
}

// Moves a rule to a row that isn't in use. For a moment it's in both rows, and it's never in none.
pub fn move<n>(rule: Rule<n>, from: Size, to: Size, edit chip: Mirror<n>) {
  require from != to
  proved require from < chip.rows.size and to < chip.rows.size
  claim chip.has_moved(old chip, rule, from, to)

  // The old row isn't touched until the new one is enabled, and then it's disabled.
  claim before Registers.write(written, _, _) {
    written == to
      or (written == from and Registers.write(row: to, register: :enable, contents: 1) called)
  }

  claim Registers.write(row: from, register: :enable, contents: 0) called

  install(to, rule, edit chip)
  disable(from, edit chip)
}

pub type Rewrite = already_right | written | needs_another_row

// Makes a row hold a rule, if packets will see that happen in one step: either the row is disabled,
// or just one of its registers is wrong. Otherwise it writes nothing.
pub fn rewrite<n>(row: Size, rule: Rule<n>, edit chip: Mirror<n>) -> Rewrite {
  proved require row < chip.rows.size
  claim chip.changed_only(old chip, row) and (result is :written or chip.is_untouched(old chip))
  claim if chip.is_true {
    (result is :already_right) == shows((old chip).rows[row], rule)
      and (result is :needs_another_row or shows(chip.rows[row], rule))
      and chip.gave_only(old chip, (old chip).answer(), chip.answer())
  }

  claim (result is :written) == (Registers.write.calls.size > 0)

  // Whatever is written is the rule's.
  claim before Registers.write(_, register, contents) { is_for(rule, register, contents) }

  // A row that's enabled gets one write at most, and only if all its other registers are right.
  spec value = rule.pattern.value
  spec care = rule.pattern.care
  claim before Registers.write(written, register, _) {
    written == row
      and (is_enabled(row) returned false
        or (Registers.write never called
          and (register is :action or holds(row, :action, rule.action, all_bits) returned true)
          and every word in 0..n {
            (register == :value(word)
                or holds(row, :value(word), value[word], care[word]) returned true)
              and (register == :care(word)
                or holds(row, :care(word), care[word], all_bits) returned true)
          }))
  }

  // It only says that a row is right once it has read every register and found it so.
  claim if result is :already_right {
    is_enabled(row) returned true
      and holds(row, :action, rule.action, all_bits) returned true
      and every word in 0..n {
        holds(row, :value(word), value[word], care[word]) returned true
          and holds(row, :care(word), care[word], all_bits) returned true
      }
  }

  if not is_enabled(row, edit chip) {
    prove if chip.is_true { chip.hits().with_item_at(row, none) == chip.hits() }
    install(row, rule, edit chip)
    return :written
  }

  pattern = rule.pattern
  var wrong: (Register, u32)? = none
  for word in 0..n {
    invariant chip.is_untouched(old chip)
    invariant if wrong is some((register, contents)) {
      register is not (:enable | :action)
        and is_for(rule, register, contents)
        and if chip.is_true { not shows(chip.rows[row], rule) }
    }

    invariant if chip.is_true {
      is_on(chip.rows[row]) and every done in 0..word {
        (wrong?.0 == :value(done) or chip.rows[row].value[done] & care[done] == value[done])
          and (wrong?.0 == :care(done) or chip.rows[row].care[done] == care[done])
      }
    }

    invariant every done in 0..word {
      (wrong?.0 == :value(done) or holds(row, :value(done), value[done], care[done]) returned true)
        and (wrong?.0 == :care(done) or holds(row, :care(done), care[done], all_bits) returned true)
    }

    if not holds(row, :value(word), pattern.value[word], pattern.care[word], edit chip) {
      if wrong is not none { return :needs_another_row }
      wrong = (:value(word), pattern.value[word])
    }

    if not holds(row, :care(word), pattern.care[word], all_bits, edit chip) {
      if wrong is not none { return :needs_another_row }
      wrong = (:care(word), pattern.care[word])
    }
  }

  if not holds(row, :action, rule.action, all_bits, edit chip) {
    if wrong is not none { return :needs_another_row }
    wrong = (:action, rule.action)
  }

  (register, contents) = wrong else return :already_right
  prove if chip.is_true { shows(written(chip.rows[row], register, contents), rule) } by {
    cases register
  }

  chip.write(row, register, contents)
  :written
}

fn correct<n>(row: Size, register: Register, contents: u32, mask: u32, edit chip: Mirror<n>) {
  spec before = old chip
  proved require row < chip.rows.size and exists<n>(register) and register is not :enable
  claim chip.changed_only(before, row)
  claim chip.rows[row] == written(before.rows[row], register, contents)
    or (chip.rows == before.rows
      and (not chip.is_true or contents_of(chip.rows[row], register) & mask == contents))
  claim if not is_on(before.rows[row]) {
    chip.hits() == before.hits() and chip.gave_only(before, before.answer(), before.answer())
  }

  if not holds(row, register, contents, mask, edit chip) { chip.write(row, register, contents) }
}

// Reads a register, and compares the bits of it that are set in the mask. A value's mask is its
// care bits, since the others may hold anything.
fn holds<n>(row: Size, register: Register, contents: u32, mask: u32, edit chip: Mirror<n>) -> Bool {
  proved require row < chip.rows.size and exists<n>(register)
  claim chip.is_untouched(old chip)
  claim if chip.is_true {
    result == (contents_of(chip.rows[row], register) & mask == contents)
  }

  claim any Registers.read(checked, which) returned found {
    checked == row and which == register and result == ((found & mask) == contents)
  }

  (chip.read(row, register) & mask) == contents
}

spec fn is_for<n>(rule: Rule<n>, register: Register, contents: u32) -> Bool {
  match register {
    :value(word) => word < n and contents == rule.pattern.value[word]
    :care(word) => word < n and contents == rule.pattern.care[word]
    :action => contents == rule.action
    :enable => contents <= 1
  }
}
