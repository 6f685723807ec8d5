// The switch that the benchmarks and the larger tests drive, and what its changes cost.
import tcam { Listing, Rule, Table }
import ../registers { Registers }
import ../simulator { SimulatedChip }

// A chip and the driver that has it.
pub unique type Switch<n> { pub chip: SimulatedChip<n>, pub table: Table<n> }

pub data Cost { reads: Int, writes: Int, moves: Int, time: Duration }

// The counts at the start of some work.
pub type Mark { reads: Int, writes: Int, moves: Int, time: MonotonicTime }

fn Mark.of<n>(chip: SimulatedChip<n>, moves: Int) -> Mark {
  Mark { reads: chip.reads, writes: chip.writes, moves, time: Clock.monotonic() }
}

pub fn Switch.mark(self) -> Mark { Mark.of(@chip, @table.moves) }

pub fn Switch.cost_since(self, start: Mark) -> Cost {
  now = @mark()
  Cost {
    reads: now.reads - start.reads,
    writes: now.writes - start.writes,
    moves: now.moves - start.moves,
    time: now.time - start.time,
  }
}

pub fn Switch.open(take chip: SimulatedChip<n>) -> Switch<n> {
  table = with Registers = edit chip { Table<n>.open() }
  Switch { chip, table: take table }
}

// Opens a new chip, and inserts the rules in order.
pub fn Switch.load(row_count: Size, rules: [Rule<n>]) -> Switch<n> {
  var switch = Switch.open(SimulatedChip<n>.new(row_count))
  switch.insert_all(rules)
  switch
}

pub fn Switch.insert_all(edit self, rules: [Rule<n>]) {
  with Registers = edit @chip {
    for rule in rules { _ = @table.insert(rule) }
  }
}

pub fn Switch.resume(take chip: SimulatedChip<n>, listing: Listing<n>) -> (Switch<n>, Cost) {
  start = Mark.of(chip, moves: 0)
  table = with Registers = edit chip { Table<n>.resume(listing.entries, listing.next_id) }
  switch = Switch { chip, table: take table }
  cost = switch.cost_since(start)
  (take switch, cost)
}
