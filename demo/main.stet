// An engineer changes the routes of a five-row switch, while a background task scrubs it. After
// each register write, the demo sends three packets through the chip and prints their answers.
import tasks
import tcam { Full, Pattern, Rule, RuleId, Table, UnknownRule }
import ../registers { Register, Registers }
import ../simulator { SimulatedChip }

// 10.1.2.3, 10.1.9.9 and 10.7.0.1.
const packets: [u32; 3] = [0x0a01_0203, 0x0a01_0909, 0x0a07_0001]

// Passes each access on to the chip. A provider for real hardware has the same four methods.
type TracedChip { chip: SimulatedChip<1> }

TracedChip is Registers {
  fn row_count(self) -> Size { @chip.rows.size }

  fn key_words(self) -> Size { 1 }

  fn read(edit self, row: Size, register: Register) -> u32 {
    with Registers = edit @chip { Registers.read(row, register) }
  }

  fn write(edit self, row: Size, register: Register, contents: u32) {
    with Registers = edit @chip { Registers.write(row, register, contents) }
    @print_answers("  row {row} {name_of(register).pad_end(6)} = {contents.hex(8)}")
  }
}

fn name_of(register: Register) -> Str {
  match register {
    :value(_) => "value"
    :care(_) => "care"
    :action => "action"
    :enable => "enable"
  }
}

fn TracedChip.print_answers(self, event: Str) {
  answers = packets.map(key => @chip.lookup([key]).map(action => "port {action}") else "dropped")
  Console.print(event.pad_end(28) + answers.map(answer => answer.pad_start(10)).join(""))
}

unique type Switch { traced: TracedChip, table: Table<1> }

// Tasks share the switch through this port, which runs one of these methods at a time.
shared port Driver = Switch { add, reroute, scrub, damage }

fn Switch.add(edit self, rule: Rule<1>) -> RuleId fails Full {
  with Registers = edit @traced { @table.insert(rule) }
}

fn Switch.reroute(edit self, id: RuleId, rule: Rule<1>) fails UnknownRule {
  with Registers = edit @traced { @table.replace(id, rule) }
}

fn Switch.scrub(edit self) {
  repaired = with Registers = edit @traced { @table.scrub(2) }
  for row in repaired { Console.print("The scrubber has repaired row {row}") }
}

fn Switch.damage(edit self, id: RuleId) {
  row = @table.row_of(id) else panic("the demo removes no rule")
  @traced.chip.corrupt(row, :value(0), 0x0008_0000)
  @traced.chip.corrupt(row, :action, 4)
  @traced.print_answers("Row {row} is corrupted")
}

// The longest prefix wins.
fn route(prefix: u32, length: Size, out_port: u32) -> Rule<1> {
  Rule {
    pattern: Pattern<1>.anything().with_field(0, length, prefix),
    priority: length,
    action: out_port,
  }
}

fn change_routes() {
  Console.print("Add 10.1.2.0/24 to port 3")
  _ = Driver.add(route(0x0a_01_02, 24, out_port: 3))
  Console.print("Add 10.0.0.0/8 to port 1")
  widest = Driver.add(route(0x0a, 8, out_port: 1))
  Console.print("Add 10.1.0.0/16 to port 2, which has to go between them")
  middle = Driver.add(route(0x0a_01, 16, out_port: 2))
  Console.print("Send 10.0.0.0/8 to port 5")
  Driver.reroute(widest, route(0x0a, 8, out_port: 5))

  Driver.damage(middle)
  _ = tasks.sleep(100ms)
}

fn scrub_forever() {
  while tasks.sleep(10ms) is :woke { Driver.scrub() }
}

fn main() {
  var traced = TracedChip { chip: SimulatedChip.new(5) }
  table = with Registers = edit traced { Table<1>.open() }

  Console.print("".pad_end(28) + "  10.1.2.3  10.1.9.9  10.7.0.1")
  with Driver = Switch { traced, table: take table } {
    tasks.cancel_when(() => change_routes(), () => scrub_forever())
  }
}
