// Guesses which row a rule would have if the table were full and sorted by priority. Rules that sit
// near those rows seldom have to move for each other. A bad guess only costs moves.

const max_chunk_size = 512

// `chunks` has the priority of every rule in ascending order, cut into lists that are never empty
// and are short enough to insert into. `rises` and `falls` count the new rules whose priority was
// above or below the previous one's.
pub type Homes {
  chunks: List<List<Int>> = [],
  size: Size = 0,
  latest: Int? = none,
  rises: Int = 0,
  falls: Int = 0,
}

pub fn Homes.new() -> Homes { Homes {} }

pub fn Homes.add(edit self, priority: Int) {
  if @chunks.is_empty() { @chunks.push([]) }
  index = @chunks[..@chunks.size - 1].partition_point(chunk => chunk[chunk.size - 1] < priority)
  edit chunk = @chunks[index]
  chunk.insert(chunk.partition_point(other => other < priority), priority)
  if chunk.size > max_chunk_size {
    upper_half = chunk.split_off(max_chunk_size / 2)
    @chunks.insert(index + 1, upper_half)
  }

  @size += 1
}

// Takes a priority that was added.
pub fn Homes.remove(edit self, priority: Int) {
  index = @chunks.partition_point(chunk => chunk[chunk.size - 1] < priority)
  edit chunk = @chunks[index]
  _ = chunk.remove(chunk.partition_point(other => other < priority))
  if chunk.is_empty() { _ = @chunks.remove(index) }
  @size -= 1
}

// Records the priority of a rule that's about to be placed. An empty table starts a new record.
pub fn Homes.note_arrival(edit self, priority: Int) {
  if @size == 0 {
    (@rises, @falls) = (0, 0)
  } else if @latest is some(previous) {
    @rises += Int(priority > previous)
    @falls += Int(priority < previous)
  }

  @latest = priority
}

// If rules have been arriving in order, as from a sorted file, the rest will need all the free rows
// to be on one side. Otherwise their priorities will probably be spread as the present ones are.
pub fn Homes.row_for(self, priority: Int, row_count: Size) -> Int {
  higher = @size - @count_while(other => other <= priority)
  lower = @count_while(other => other < priority)
  rank = (@size + higher - lower) / 2

  // One rule in 16 may be out of order, and one more, such as a catch-all that came first.
  is_in_order = min(@rises, @falls) <= 1 + max(@rises, @falls) / 16
  if not is_in_order { return (2 * rank + 1) * row_count / (2 * @size + 2) }
  if @falls >= @rises { rank } else { row_count - 1 - (@size - rank) }
}

// Counts the priorities, from the lowest up, until one fails the test.
fn Homes.count_while(self, passes: fn(Int) -> Bool) -> Int {
  index = @chunks.partition_point(chunk => passes(chunk[chunk.size - 1]))
  partial = if @chunks.get(index) is some(chunk) { chunk.partition_point(passes) } else { 0 }
  @chunks[..index].sum(chunk => chunk.size) + partial
}
