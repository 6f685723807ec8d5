// A map from priorities to rows, made of straight lines that are fitted to a sample of rules.

// The rows that the rules of one priority take, which may be just one.
pub data Band { first: Int, last: Int }

pub fn Band.at(row: Int) -> Band { Band { first: row, last: row } }

pub inline fn Band.middle(self) -> Int { (@first + @last) / 2 }

data Point { priority: Int, band: Band }

// The highest priority comes first.
pub type Curve { points: List<Point> }

// Takes priorities from the highest down, and a row for each. The curve only bends where a straight
// line would miss one by more than `tolerance` rows, so that it doesn't follow a sample's noise.
pub fn Curve.fit(priorities: [Int], rows: [Int], tolerance: Int) -> Curve {
  require priorities.size == rows.size

  var all = List<Point>()
  for index, priority in priorities {
    if edit all.last() is some(point) and point.priority == priority {
      point.band.last = rows[index]
    } else {
      all.push(Point { priority, band: Band.at(rows[index]) })
    }
  }

  if all.size <= 2 { return Curve { points: all } }

  // A line from `start` is tried to the nearest of `ends`, and cut in two if it's too far off.
  var points: List<Point> = [all[0]], start = 0, ends: List<Int> = [all.size - 1]
  while ends.last() is some(end) {
    // If one line won't do, the priorities aren't evenly spread, and have to be followed closely.
    allowed = if end - start == all.size - 1 { tolerance } else { tolerance / 32 }
    if worst_miss(all[start..=end], allowed) is some(offset) {
      ends.push(start + offset)
    } else {
      points.push(all[end])
      start = end
      _ = ends.pop()
    }
  }

  Curve { points }
}

// Finds the point that's farthest from the line between the first and the last, if it's too far.
fn worst_miss(points: [Point], tolerance: Int) -> Size? {
  var worst: Size? = none, largest = tolerance
  for index in 1..points.size - 1 {
    Point { priority, band } = points[index]
    row = row_between(points[0], points[points.size - 1], priority)
    miss = max(row - band.first, band.last - row)
    if miss > largest { (worst, largest) = (index, miss) }
  }

  worst
}

pub inline fn Curve.band_for(self, priority: Int) -> Band {
  index = @points.partition_point(point => point.priority > priority)
  if @points.get(index) is some(point) and point.priority == priority { return point.band }

  row = if @points.is_empty() {
    0
  } else if index == 0 {
    @points[0].band.first - 1
  } else if index == @points.size {
    @points[index - 1].band.last + 1
  } else {
    row_between(@points[index - 1], @points[index], priority)
  }

  Band.at(row)
}

fn row_between(higher: Point, lower: Point, priority: Int) -> Int {
  require higher.priority > priority > lower.priority

  share = distance(higher.priority, priority) / distance(higher.priority, lower.priority)
  offset = share * F64(lower.band.first - higher.band.last) + 0.5
  higher.band.last + (offset.to_int() else panic("a share of some rows is a number"))
}

fn distance(higher: Int, lower: Int) -> F64 { F64(u64(i128(higher) - i128(lower))) }
