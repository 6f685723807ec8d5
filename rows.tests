import ./pattern { Pattern }
import ./simulator { SimulatedChip }

fn rule_of(value: [u32; 2], care: [u32; 2], action: u32) -> Rule<2> {
  Rule { pattern: Pattern.new(value, care), priority: 0, action }
}

fn writes_so_far() -> List<(Int, Register, u32)> {
  Registers.write.calls.map(call => (Int(call.args.row), call.args.register, call.args.contents))
}

test "a move writes the new row, enables it, and then disables the old one"
    with Registers = SimulatedChip<2>.new(4) {
  var mirror = Mirror<2>.blank(4)
  move(rule_of([5, 0], [7, 0], action: 9), from: 0, to: 2, edit mirror)
  expect writes_so_far()
    == [(2, :value(0), 5), (2, :care(0), 7), (2, :action, 9), (2, :enable, 1), (0, :enable, 0)]
}

test "registers that are already right aren't written again"
    with Registers = SimulatedChip<2>.new(1) {
  var mirror = Mirror<2>.blank(1)
  install(0, rule_of([0xab, 1], [0xff, 1], action: 9), edit mirror)
  disable(0, edit mirror)
  before = Registers.writes

  // The old value agrees with this one on the bits that it cares about.
  install(0, rule_of([0xa0, 1], [0xf0, 1], action: 9), edit mirror)
  expect writes_so_far()[before..] == [(0, :care(0), 0xf0), (0, :enable, 1)]
}

test "a row holds its new rule, whatever was in it" (
  junk: [u32; 6],
  value: [u32; 2],
  care: [u32; 2],
  action: u32,
) {
  var chip = SimulatedChip<2>.new(1)
  registers: [Register; 6] = [:value(0), :value(1), :care(0), :care(1), :action, :enable]
  for index, register in registers { chip.corrupt(0, register, junk[index]) }

  var mirror = Mirror<2>.blank(1)
  with Registers = edit chip { install(0, rule_of(value, care, action), edit mirror) }
  row = chip.rows[0]
  expect row.is_enabled() and row.care == care and row.action == action
  expect chip.lookup(value) == action
}
