// Finds the edges that trimming newly opened. An open edge of the output is new unless an open edge
// of its own face's piece was snapped onto it.
part proofs/cracks

import ./edges {
  EdgeTable, OpenEdge, are_open_edges, is_edge_of, is_open, lists_each_once, names_its_face,
}
import ./grid { Step }
import ./mesh { Element, Mesh, Position }
import ./numbering { Numbering, is_numbering, number_positions }
import ./pieces { are_pieces, find_pieces, in_one_piece }
import ./twins { LineNumbers }

// It's an open edge of the piece that has the face on that line.
spec fn is_border(
  model: Mesh,
  redrawn: LineNumbers,
  line_number: Int,
  a: Position,
  b: Position,
) -> Bool {
  opaque
  is_open(model, redrawn, a, b) and any at, face in model.elements {
    face.line_number == line_number and any other_at, other in model.elements {
      in_one_piece(model, redrawn, at, other_at) and is_edge_of(model, redrawn, other, a, b)
    }
  }
}

spec fn is_closed(model: Mesh, redrawn: LineNumbers, line_number: Int) -> Bool {
  every a: Position {
    every b: Position { not is_border(model, redrawn, line_number, a, b) }
  }
}

// No open edge of its own face's piece was snapped onto this one.
spec fn is_new(original: Mesh, redrawn: LineNumbers, step: Step?, edge: OpenEdge) -> Bool {
  opaque
  every from: Position {
    every to: Position {
      not (is_border(original, redrawn, edge.line_number, from, to)
        and grid.is_snapped(from, edge.from, step)
        and grid.is_snapped(to, edge.to, step))
    }
  }
}

pub fn newly_opened(original: Mesh, trimmed: Mesh, step: Step?) -> List<OpenEdge> {
  proved require original.is_sound() and trimmed.is_sound()

  // A trimmed face is traced back to the input by its line number.
  require every at in 1..original.elements.size {
    original.elements[at - 1].line_number < original.elements[at].line_number
  }

  // Twins are found in the input, since faces that only snapping makes alike close each other.
  spec redrawn = twins.redrawn_faces(original, trimmed, number_positions(original))
  claim every line_number: Int {
    redrawn.has(line_number)
      == twins.is_redrawn(original, twins.kept_first(original, trimmed), line_number)
  }

  // No newly opened edge is missed.
  claim every open: OpenEdge {
    if is_open(trimmed, redrawn, open.from, open.to)
        and names_its_face(trimmed, redrawn, open)
        and is_new(original, redrawn, step, open) {
      any edge in result { edge.joins(open.from, open.to) }
    }
  }

  // Whatever else is in the model, a piece that was closed has all of its open edges listed.
  claim every open: OpenEdge {
    if is_open(trimmed, redrawn, open.from, open.to)
        and names_its_face(trimmed, redrawn, open)
        and is_closed(original, redrawn, open.line_number) {
      any edge in result { edge.joins(open.from, open.to) }
    }
  }

  // There's no false alarm, and each edge comes with the input line of its one face.
  claim every edge in result {
    is_open(trimmed, redrawn, edge.from, edge.to)
      and is_new(original, redrawn, step, edge)
      and names_its_face(trimmed, redrawn, edge)
  }

  claim lists_each_once(result)

  proof lines_only_rise(original.elements)
  numbering = number_positions(original)
  input = survey_input(original, numbering, twins.redrawn_faces(original, trimmed, numbering), step)
  open_now = EdgeTable(trimmed, input.redrawn, number_positions(trimmed)).open_edges()
  prove every open: OpenEdge {
    if is_open(trimmed, redrawn, open.from, open.to) and names_its_face(trimmed, redrawn, open) {
      any edge in open_now {
        edge.joins(open.from, open.to) and edge.line_number == open.line_number
      }
    }
  } by {
    listed_with_its_line(trimmed, redrawn, open_now, open)
  }

  open_now.filter(edge => {
    piece = piece_of(original.elements, input.pieces, edge.line_number)
    not input.had_border(piece, edge)
  })
}

// A piece, and where the ends of one of its open edges were snapped to.
type Landing = (Size, Position, Position)

// What a trimmed frame's open edges are judged by. `pieces` has a number for each element.
data InputSurvey { redrawn: LineNumbers, pieces: List<Size>, borders: Set<Landing> }

fn InputSurvey.had_border(self, piece: Size, edge: OpenEdge) -> Bool {
  @borders.has((piece, edge.from, edge.to)) or @borders.has((piece, edge.to, edge.from))
}

fn survey_input(
  original: Mesh,
  numbering: Numbering<Position>,
  take redrawn: LineNumbers,
  step: Step?,
) -> InputSurvey {
  proved require original.is_sound() and has_own_lines(original.elements)
  proved require is_numbering(original, numbering.distinct, numbering.ids)
  claim identical(result.redrawn, old redrawn)
  claim every edge: OpenEdge {
    if piece_on(original.elements, result.pieces, edge.line_number) is some(piece) {
      is_new(original, result.redrawn, step, edge) == not result.had_border(piece, edge)
    }
  }

  edge_table = EdgeTable(original, redrawn, numbering)
  pieces = find_pieces(edge_table)
  old_edges = edge_table.open_edges()
  var borders = Set<Landing>()
  for done, edge in old_edges {
    invariant are_snapped_edges(original.elements, pieces, old_edges[..done], borders, step)

    piece = piece_of(original.elements, pieces, edge.line_number)
    borders.add((piece, grid.snap(edge.from, step), grid.snap(edge.to, step)))
  }

  prove every edge: OpenEdge {
    if piece_on(original.elements, pieces, edge.line_number) is some(piece) {
      is_new(original, redrawn, step, edge)
        == (not borders.has((piece, edge.from, edge.to))
          and not borders.has((piece, edge.to, edge.from)))
    }
  } by {
    new_unless_in_set(original, redrawn, pieces, step, old_edges, borders, edge)
  }

  InputSurvey { redrawn, pieces, borders }
}

fn piece_of(elements: [Element], pieces: [Size], line_number: Int) -> Size {
  claim if has_own_lines(elements) { piece_on(elements, pieces, line_number) == result }

  index = elements.partition_point(element => element.line_number < line_number)
  if elements[index].line_number != line_number { panic("every face comes from the input") }
  pieces[index]
}
