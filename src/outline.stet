// Tells whether an element's outline has collapsed, so that there's nothing left of it to draw.
import ./geometry { Direction }
import ./mesh { Position, Shape, sides }

// The spec functions here share no code with the functions that they judge.
pub spec fn has_collapsed(shape: Shape, outline: [Position]) -> Bool {
  match shape {
    :face => geometry.lie_on_one_line(outline) or only_retraces(outline)
    :line => every position in outline { position == outline[0] }
    :dots => false
  }
}

// The outline comes back to a corner, and walks every stretch of every line as often backward as
// forward, wherever its corners are along the way.
pub spec fn only_retraces(outline: [Position]) -> Bool {
  not outline.all_distinct(position => position)
    and every way: (Position, Direction) { net_departures(sides(outline), way.0, way.1) == 0 }
}

// Of the sides in that direction, how many more start at the position than end there.
pub spec fn net_departures(
  walked: [(Position, Position)],
  at: Position,
  direction: Direction,
) -> Int {
  walked.sum(((from, to)) => if direction.runs_along(from, to) {
    Int(from == at) - Int(to == at)
  } else {
    0
  })
}

pub fn is_collapsed(shape: Shape, outline: [Position]) -> Bool {
  claim result == has_collapsed(shape, outline)

  match shape {
    :face => geometry.are_collinear(outline) or retraces_itself(outline)
    :line => outline.all(position => position == outline[0])
    :dots => false
  }
}

// As when a quad's opposite corners meet, or a letter's strokes lose their width. A test for zero
// signed area would be shorter, but would also remove a twisted quad, which is visible.
fn retraces_itself(outline: [Position]) -> Bool {
  claim result == only_retraces(outline)

  if not has_repeat(outline) { return false }

  var departures = Map<(Position, Direction), Int>()
  for index, from in outline {
    invariant every way: (Position, Direction) {
      (departures.get(way) else 0) == net_departures(sides(outline)[..index], way.0, way.1)
    }

    to = outline[(index + 1) % outline.size]
    prove sides(outline)[index] == (from, to)
    if from == to { continue }
    direction = geometry.direction(from, to)
    departures.get_or_insert((from, direction), 0) += 1
    departures.get_or_insert((copy to, direction), 0) -= 1
  }

  prove every way: (Position, Direction) {
    (departures.get(way) else 0) == net_departures(sides(outline), way.0, way.1)
  }

  departures.all((_, net) => net == 0)
}

fn has_repeat(outline: [Position]) -> Bool {
  claim result == not outline.all_distinct(position => position)

  Set.of(outline).size < outline.size
}
