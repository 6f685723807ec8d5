// A chip that keeps a copy of itself after each write, so that a test can look at them all later.
import ../../registers { Register, Registers }
import ../../simulator { SimulatedChip }

pub data RecordedChip<n> { chip: SimulatedChip<n>, history: List<SimulatedChip<n>> = [] }

pub RecordedChip<n> is Registers {
  fn row_count(self) -> Size { @chip.rows.size }

  fn key_words(self) -> Size { n }

  fn read(edit self, row: Size, register: Register) -> u32 {
    with Registers = edit @chip { Registers.read(row, register) }
  }

  fn write(edit self, row: Size, register: Register, contents: u32) {
    with Registers = edit @chip { Registers.write(row, register, contents) }
    @history.push(@chip)
  }
}
