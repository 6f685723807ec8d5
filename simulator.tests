fn set_row(row: Size, value: u32, care: u32, action: u32) {
  Registers.write(row, :value(0), value)
  Registers.write(row, :care(0), care)
  Registers.write(row, :action, action)
  Registers.write(row, :enable, 1)
}

test "the first enabled row that matches gives the answer" {
  var chip = SimulatedChip<1>.new(4)
  expect chip.lookup([0]) is none

  with Registers = edit chip {
    set_row(1, value: 0b10, care: 0b11, action: 7)
    set_row(3, value: 0b11, care: 0b10, action: 8)
  }

  expect chip.lookup([0b110]) == 7 and chip.lookup([0b10]) == 7 and chip.lookup([0b11]) == 8
  expect chip.lookup([0b01]) is none

  with Registers = edit chip { Registers.write(1, :enable, 0) }
  expect chip.lookup([0b10]) == 8 and chip.writes == 9
}

test "corruption changes answers, and shows when it's read back" {
  var chip = SimulatedChip<1>.new(1)
  with Registers = edit chip { set_row(0, value: 1, care: 1, action: 4) }
  chip.corrupt(0, :action, 1)
  expect chip.lookup([1]) == 5

  action = with Registers = edit chip { Registers.read(0, :action) }
  expect action == 5 and chip.reads == 1 and chip.writes == 4
}
