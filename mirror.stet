// The driver's only way to a register. It lets claims say what the chip holds after each write, and
// what packets get from it. None of that is stored or worked out as the driver runs.
//
// A claim is proved for every value of a Mirror, and the code can't look inside one. So it holds if
// the mirror is taken to start with whatever the real chip holds, corrupt or not, and any packet.

import ./pattern { Rule }
import ./registers { Register, Registers }
import ./simulator { Row }

// `is_true` while every read has agreed with `rows`, as it does unless the chip is corrupted in the
// middle of a call. `answers` has what `packet` got after each write.
pub type Mirror<n> {
  pub readonly rows: ProofOnly<List<Row<n>>>,
  pub readonly is_true: ProofOnly<Bool>,
  pub readonly packet: ProofOnly<[u32; n]>,
  pub readonly answers: ProofOnly<List<u32?>>,
}

pub fn Mirror.blank(row_count: Size) -> Mirror<n> {
  claim result.rows.size == row_count

  blank = Row<n> { value: [0; n], care: [0; n], action: 0, enable: 0 }
  Mirror {
    rows: proof_only(range_list(0, row_count).map(_ => blank)),
    is_true: proof_only(true),
    packet: proof_only(blank.value),
    answers: proof_only([]),
  }
}

pub inline fn Mirror.read(edit self, row: Size, register: Register) -> u32 {
  proved require row < @rows.size and exists<n>(register)
  claim Registers.read(row, register) returned result
  claim @is_true == (old @is_true and result == contents_of(@rows[row], register))

  contents = Registers.read(row, register)
  @is_true = proof_only(@is_true and contents == contents_of(@rows[row], register))
  contents
}

pub inline fn Mirror.write(edit self, row: Size, register: Register, contents: u32) {
  proved require row < @rows.size and exists<n>(register)
  claim Registers.write(row, register, contents) called and Registers.write.calls.size == 1
  claim @rows == (old @rows).with_item_at(row, written((old @rows)[row], register, contents))
  claim @answers == old @answers + [@answer()]

  Registers.write(row, register, contents)
  @rows = proof_only(@rows.with_item_at(row, written(@rows[row], register, contents)))
  @answers = proof_only(@answers + [@answer()])
}

pub spec fn exists<n>(register: Register) -> Bool {
  match register {
    :value(word) | :care(word) => word < n
    :action | :enable => true
  }
}

pub spec fn contents_of<n>(row: Row<n>, register: Register) -> u32 {
  require exists<n>(register)

  match register {
    :value(word) => row.value[word]
    :care(word) => row.care[word]
    :action => row.action
    :enable => row.enable
  }
}

pub spec fn written<n>(row: Row<n>, register: Register, contents: u32) -> Row<n> {
  require exists<n>(register)

  var after = row
  match register {
    :value(word) => after.value[word] = contents
    :care(word) => after.care[word] = contents
    :action => after.action = contents
    :enable => after.enable = contents
  }

  after
}

pub spec fn is_on<n>(row: Row<n>) -> Bool { row.enable & 1 == 1 }

// The action that a row would give a packet, if no earlier row gave one.
pub spec fn hit<n>(row: Row<n>, key: [u32; n]) -> u32? {
  opaque

  claim is_on(row) or result is none

  is_match = every word in 0..n { (key[word] ^ row.value[word]) & row.care[word] == 0 }
  if is_on(row) and is_match { row.action } else { none }
}

pub spec fn first_hit(hits: [u32?]) -> u32? {
  opaque
  hits[try hits.find_where(hit => hit is not none)]
}

pub spec fn Mirror.hits(self) -> [u32?] { @rows.map(row => hit(row, @packet)) }

// What the packet gets from the chip now.
pub spec fn Mirror.answer(self) -> u32? { first_hit(@hits()) }

// Whether the packet has got one of two answers after each write since `before`.
pub spec fn Mirror.gave_only(self, before: Mirror<n>, one: u32?, other: u32?) -> Bool {
  before.answers.is_prefix_of(@answers) and every write in before.answers.size..@answers.size {
    @answers[write] == one or @answers[write] == other
  }
}

pub proof fn writes_add_up<n>(
  before: Mirror<n>,
  between: Mirror<n>,
  after: Mirror<n>,
  one: u32?,
  other: u32?,
) {
  require between.gave_only(before, one, other), after.gave_only(between, one, other)
  claim after.gave_only(before, one, other)
}

// Whether a row is enabled, and has the whole of a rule.
pub spec fn shows<n>(row: Row<n>, rule: Rule<n>) -> Bool {
  is_on(row) and row.action == rule.action and every word in 0..n {
    row.care[word] == rule.pattern.care[word]
      and row.value[word] & rule.pattern.care[word] == rule.pattern.value[word]
  }
}

// Whether its first rows have these rules, and are disabled where there's none.
pub spec fn Mirror.begins_with(self, found: [Rule<n>?]) -> Bool {
  found.size <= @rows.size and every row, contents in found {
    if contents is some(rule) { shows(@rows[row], rule) } else { not is_on(@rows[row]) }
  }
}

// Whether no other row has changed since `before`.
pub spec fn Mirror.changed_only(self, before: Mirror<n>, row: Int) -> Bool {
  @goes_on_from(before)
    and 0 <= row < @rows.size
    and @rows == before.rows.with_item_at(row, @rows[row])
}

// Whether nothing has been written since `before`.
pub spec fn Mirror.is_untouched(self, before: Mirror<n>) -> Bool {
  @goes_on_from(before) and @rows == before.rows and @answers == before.answers
}

// Whether a rule has been put in one row and another has been disabled since `before`. The packet
// saw the new row empty, then both rows, and then just the new one.
pub spec fn Mirror.has_moved(self, before: Mirror<n>, rule: Rule<n>, from: Size, to: Size) -> Bool {
  @goes_on_from(before)
    and from < @rows.size
    and to < @rows.size
    and @rows == before.rows.with_item_at(to, @rows[to]).with_item_at(from, @rows[from])
    and if @is_true {
      shows(@rows[to], rule)
        and not is_on(@rows[from])
        and before.answers.is_prefix_of(@answers)
        and every write in before.answers.size..@answers.size {
          @answers[write] == first_hit(before.hits().with_item_at(to, none))
            or @answers[write] == first_hit(before.hits().with_item_at(to, @hits()[to]))
            or @answers[write] == @answer()
        }
    }
}

// Whether it could be a later state of `before`.
pub spec fn Mirror.goes_on_from(self, before: Mirror<n>) -> Bool {
  (before.is_true or not @is_true) and @packet == before.packet and @rows.size == before.rows.size
}
