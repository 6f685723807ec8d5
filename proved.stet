// The table's claims are about a mirror of the chip. These show that the mirror isn't a fiction:
// it sees every write, and does just what the simulated chip does. The package's users can't import
// this file.
import ./mirror { Mirror, exists }
import ./registers { Register, Registers }
import ./simulator { SimulatedChip }
import ./tcam { Rule, Table }

// No write gets past the mirror, so a call that's added to Table belongs here too. The claim can't
// be in tcam.stet, where it would rule out a provider that passes its writes on to another.
pub fn mirror_sees_every_write<n>(rule: Rule<n>) {
  claim never uses Registers.write except [Mirror.write]

  var table = Table<n>.open()
  id = table.insert(rule)
  table.replace(id, rule)
  table.scrub(1)
  _ = table.remove(id)
  _ = table.remove_many([table.insert(rule)])
  listing = table.list()
  _ = Table<n>.resume(listing.entries, listing.next_id)
}

pub fn mirror_follows_a_read<n>(
  edit chip: SimulatedChip<n>,
  edit mirror: Mirror<n>,
  row: Size,
  register: Register,
) {
  proved require mirror.is_true
    and mirror.rows == chip.rows
    and row < chip.rows.size
    and exists<n>(register)
  claim mirror.is_true and mirror.rows == chip.rows

  _ = with Registers = edit chip { mirror.read(row, register) }
}

pub fn mirror_follows_a_write<n>(
  edit chip: SimulatedChip<n>,
  edit mirror: Mirror<n>,
  row: Size,
  register: Register,
  contents: u32,
) {
  proved require mirror.is_true
    and mirror.rows == chip.rows
    and row < chip.rows.size
    and exists<n>(register)
  claim mirror.is_true and mirror.rows == chip.rows
  claim mirror.answers == old mirror.answers + [chip.lookup(mirror.packet)]

  with Registers = edit chip { mirror.write(row, register, contents) }
}
