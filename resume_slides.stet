// Plans the slides of a resume, which knows the priorities of all the rules that are to come.
// spacing.stet says what a slide is, and carries it out.
part of layout

// The whole table slides if there's a rule to come for one in this many of its rules.
const many_to_come_share = 64

// It waits until chains have cost a move for one in this many.
const respacing_share = 8

// A chain that has to get past an obstacle moves that, and a rule beyond it.
const moves_past_obstacle = 2

// Takes the priorities of the new rules, from the highest down. If there are none, the resume only
// replaces rules, and does that in the ordinary way.
pub fn Layout.start_resuming(edit self, take priorities: List<Int>) {
  claim @entries.held == old @entries.held

  if not priorities.is_empty() { @mode = :resuming(priorities) }
}

// The priorities of the new rules that come after an entry.
fn Layout.to_come_after(self, entry: Entry<n>) -> [Int] {
  :resuming(priorities) = @mode else panic("only a resume knows what's to come")
  priorities[priorities.partition_point(priority => priority >= entry.rule.priority)..]
}

// The rules of a resume arrive sorted, but may belong anywhere, so an opening would be no use to
// them.
fn Layout.plan_resume_slide(edit self, entry: Entry<n>, bounds: Bounds) -> Slide? {
  if @congestion.obstacle is some(obstacle) and @move_obstacle(obstacle, entry) is some(slide) {
    return slide
  }

  if @to_come_after(entry).size * many_to_come_share < @entries.size {
    return (try @window_to_space(entry, bounds)).spaced_evenly()
  }

  if @congestion.debt * respacing_share < @entries.size or not @congestion.start_review() {
    return none
  }

  @space_for(copy @to_come_after(entry))
}

// Makes room on an entry's side of an obstacle for all the rules to come that belong there. It
// returns none if that takes more moves than getting each past the obstacle would.
fn Layout.move_obstacle(self, obstacle: Obstacle, entry: Entry<n>) -> Slide? {
  direction: Direction = if obstacle.priority >= entry.rule.priority { :up } else { :down }
  to_come = @to_come_after(entry)
  free_below = @entries.free.count_from(obstacle.row)
  free_above = @entries.row_count - @entries.size - free_below
  lacking = match direction {
    :down => to_come.partition_point(priority => priority > obstacle.priority) - free_above
    :up => to_come.size - free_below
  }

  if lacking < least_free_rows { return none }

  beyond = Span { direction, first: obstacle.row, last: @edge(direction) - direction.step }
  end = try @entries.free.skip_within(beyond, lacking)
  if (end - obstacle.row).abs() - lacking > moves_past_obstacle * lacking { return none }
  Slide {
    spans: [Span { direction: direction.opposite(), first: end, last: obstacle.row }],
    aim: :even_spacing,
  }
}

// Spaces out the whole table as it will be once rules with these priorities have come. That makes
// room for them all at once, and keeps the table sorted.
fn Layout.space_for(edit self, to_come: [Int]) -> Slide {
  used = @entries.first_used(
    Span { direction: :down, first: 0, last: @entries.row_count },
    @entries.size,
  )
  var all =
    used.map(row => (@entries.priority(row), true)) + to_come.map(priority => (priority, false))
  all.sort_by_int(((priority, _)) => ~priority)
  rows = List.filled_by(all.size, index => index * @entries.row_count / all.size)
  var targets = List<Int>()
  for index, (_, is_there) in all {
    if is_there { targets.push(rows[index]) }
  }

  @homes = Homes.expecting(to_come.size, all.map(((priority, _)) => priority), rows)
  slide_to(targets, from: used)
}
