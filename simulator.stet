// A simulated switch chip. It knows nothing of priorities, and takes the first row that matches.

pub module

import ./registers { Register, Registers }

// The contents of one row's registers.
pub data Row<n> { value: [u32; n], care: [u32; n], action: u32, enable: u32 }

// `reads` and `writes` count the register accesses so far.
pub type SimulatedChip<n> {
  pub readonly rows: List<Row<n>>,
  pub readonly reads: Int = 0,
  pub readonly writes: Int = 0,
}

// Makes a chip whose rows are all disabled.
pub fn SimulatedChip.new(row_count: Size) -> SimulatedChip<n> {
  blank = Row<n> { value: [0; n], care: [0; n], action: 0, enable: 0 }
  SimulatedChip { rows: List.filled(row_count, blank) }
}

// Returns the action of the first enabled row that matches a packet's key, if any does.
pub fn SimulatedChip.lookup(self, key: [u32; n]) -> u32? {
  @rows.first_where(row => row.is_enabled() and row.matches(key))?.action
}

// Flips bits of a register without the driver's knowledge, as a stray particle would.
pub fn SimulatedChip.corrupt(edit self, row: Size, register: Register, flipped_bits: u32) {
  edit contents = @rows[row].contents(register)
  contents ^= flipped_bits
}

pub SimulatedChip<n> is Registers {
  fn row_count(self) -> Size { @rows.size }

  fn key_words(self) -> Size { n }

  fn read(edit self, row: Size, register: Register) -> u32 {
    @reads += 1
    @rows[row].contents(register)
  }

  fn write(edit self, row: Size, register: Register, contents: u32) {
    @writes += 1
    edit target = @rows[row].contents(register)
    target = contents
  }
}

pub fn Row.is_enabled(self) -> Bool { (@enable & 1) == 1 }

// Whether the row's bits match a key, enabled or not.
pub fn Row.matches(self, key: [u32; n]) -> Bool {
  for word in 0..n {
    if ((key[word] ^ @value[word]) & @care[word]) != 0 { return false }
  }

  true
}

fn Row.contents(self, register: Register) -> edit u32 {
  match register {
    :value(word) => @value[word]
    :care(word) => @care[word]
    :action => @action
    :enable => @enable
  }
}
