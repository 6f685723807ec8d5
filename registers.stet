// The chip as the driver sees it. Provide this port to drive real hardware.

pub module

// The registers of one row. An enabled row matches a key if, in each word, the key equals `value`
// at every bit that's set in `care`. A row is enabled while the lowest bit of `enable` is set.
pub type Register = value(Size) | care(Size) | action | enable

pub port Registers {
  row_count() readonly -> Size

  // The width of a key in 32-bit words. Each row has this many `value` and `care` registers.
  key_words() readonly -> Size

  read(row: Size, register: Register) -> u32

  // Writes take effect one at a time and in order, and packets may be looked up between any two.
  write(row: Size, register: Register, contents: u32)
}
