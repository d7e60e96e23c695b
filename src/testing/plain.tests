// A plain model of trimming and of open edges, which counts in hundredths. It shares no code with
// the program.
import graph

// A position, in hundredths.
pub type Place = (Int, Int, Int)

// The settings other than the material.
pub type Setting = usemap | o | g | s | mg | lod | bevel | c_interp | d_interp

pub type RecordKind = point | texture | normal

// A corner's index for each kind of record, counting from 1.
pub data Indexes { point: Int? = none, texture: Int? = none, normal: Int? = none }

pub fn Indexes.of(self, kind: RecordKind) -> Int? {
  match kind {
    :point => @point
    :texture => @texture
    :normal => @normal
  }
}

pub data PlainCorner { place: Place, extras: Text, texture: Int?, normal: Int?, indexes: Indexes }

pub fn PlainCorner.unnumbered(self) -> PlainCorner { PlainCorner { ..self, indexes: Indexes {} } }

// `settings` has the value of each one that's in force. Those and materials are numbers here.
pub data PlainElement {
  keyword: Text,
  material: Int?,
  settings: Map<Setting, Int>,
  corners: List<PlainCorner>,
}

// The elements, by their line numbers.
pub type PlainFrame = Map<Int, PlainElement>

fn nearest(value: Int, step: Int) -> Int {
  multiples = List.filled_by(3, index => (value / step + index - 1) * step)
  multiples.min_by(each => ((each - value).abs(), -each.abs())) else panic("there are three")
}

pub fn moved(place: Place, step: Int) -> Place {
  (nearest(place.0, step), nearest(place.1, step), nearest(place.2, step))
}

pub fn squared_length(a: Place, b: Place) -> Int {
  (a.0 - b.0).pow(2) + (a.1 - b.1).pow(2) + (a.2 - b.2).pow(2)
}

// This is Heron's formula.
fn has_area(p: Place, q: Place, r: Place) -> Bool {
  (a, b, c) = (squared_length(p, q), squared_length(q, r), squared_length(r, p))
  4 * a * b != (a + b - c).pow(2)
}

fn PlainElement.sides(self) -> List<(PlainCorner, PlainCorner)> {
  List.filled_by(@corners.size, index => (@corners[index], @corners[(index + 1) % @corners.size]))
}

fn PlainElement.has_edge(self, a: Place, b: Place) -> Bool {
  walks = @sides().map(((from, to)) => (from.place, to.place))
  @keyword == "f" and walks.count(walk => walk == (a, b)) != walks.count(walk => walk == (b, a))
}

// Just past `a` on the way to `b`, more sides run one way than the other.
fn PlainElement.has_border_toward(self, a: Place, b: Place) -> Bool {
  along =
    @sides().filter(((from, to)) => not has_area(a, b, from.place) and not has_area(a, b, to.place))
  along.sum(((from, to)) => Int(is_past(to.place, a, b)) - Int(is_past(from.place, a, b))) != 0
}

// The angle at `a` is acute.
fn is_past(place: Place, a: Place, b: Place) -> Bool {
  squared_length(place, b) < squared_length(place, a) + squared_length(a, b)
}

fn PlainElement.snapped(self, step: Int) -> PlainElement {
  corners = @corners.map(corner => PlainCorner { ..corner, place: moved(corner.place, step) })
  PlainElement { ..self, corners }
}

fn PlainElement.has_collapsed(self) -> Bool {
  if @keyword != "f" {
    return @keyword == "l" and Set.of(@corners.map(corner => corner.place)).size == 1
  }

  not @sides().any(((a, b)) => @corners.any(c => has_area(a.place, b.place, c.place)))
    or not @corners.any(a => @corners.any(b => @has_border_toward(a.place, b.place)))
}

// It's drawn at twice its size, so that it's still in whole hundredths.
fn PlainElement.halfway_to(self, other: PlainElement) -> PlainElement {
  corners = List.filled_by(@corners.size, at => {
    (a, b) = (@corners[at].place, other.corners[at].place)
    PlainCorner { ..@corners[at], place: (a.0 + b.0, a.1 + b.1, a.2 + b.2) }
  })

  PlainElement { ..self, corners }
}

fn PlainElement.repeats_at(self, at: Int) -> Bool {
  (corner, next) = @sides()[at]
  corner.unnumbered() == next.unnumbered() and (@keyword == "f" or at < @corners.size - 1)
}

// One corner, or one element, as each frame has it.
type CornerTrack = List<PlainCorner>
type ElementTrack = List<PlainElement>

fn needed_corners(track: ElementTrack) -> List<CornerTrack> {
  List
    .filled_by(track[0].corners.size, at => at)
    .filter(at => not track.all(element => element.repeats_at(at)))
    .map(at => track.map(element => element.corners[at]))
}

fn values_in(track: CornerTrack, kind: RecordKind) -> Text {
  track
    .map(corner => match kind {
      :point => "{corner.place} {corner.extras}"
      :texture => "{corner.texture else -1}"
      :normal => "{corner.normal else -1}"
    })
    .join(", ")
}

// Returns the values of each new record of one kind, in order.
fn plain_records(corners: [CornerTrack], kind: RecordKind) -> List<Text> {
  sorted = corners
    .filter(track => track[0].indexes.of(kind) is not none)
    .sorted_by(track => track.filter_map(corner => corner.indexes.of(kind)))
  Set.of(sorted.map(track => values_in(track, kind))).keys()
}

fn new_index(records: Map<RecordKind, List<Text>>, track: CornerTrack, kind: RecordKind) -> Int? {
  records[kind].find(values_in(track, kind)).map(at => at + 1)
}

// Returns the frames as if what all of them draw under one of those materials had never had texture
// coordinates.
pub fn untextured(frames: [PlainFrame], no_uv: [Int]) -> List<PlainFrame> {
  frames.map(frame => Map.of_pairs(List.filled_by(frame.size, at => {
    var element = frame.values()[at]
    if frames.all(each => no_uv.any(name => each.values()[at].material == name)) {
      for edit corner in element.corners { (corner.texture, corner.indexes.texture) = (none, none) }
    }

    (frame.keys()[at], element)
  })))
}

pub fn plain_trim(frames: [PlainFrame], step: Int) -> List<PlainFrame> {
  var survivors = List<(Int, List<CornerTrack>)>()
  for at in 0..frames[0].size {
    track = frames.map(frame => frame.values()[at].snapped(step))
    blends = track.flat_map(a => track.map(b => a.halfway_to(b)))
    if not (track + blends).all(element => element.has_collapsed()) {
      survivors.push((at, needed_corners(track)))
    }
  }

  all = survivors.flat_map(survivor => survivor.1)
  records = Map.of(RecordKind.all, kind => (kind, plain_records(all, kind)))
  List.filled_by(frames.size, number => Map.of_pairs(survivors.map(((at, tracks)) => {
    corners = tracks.map(track => {
      indexes = Indexes {
        point: new_index(records, track, :point),
        texture: new_index(records, track, :texture),
        normal: new_index(records, track, :normal),
      }

      PlainCorner { ..track[number], indexes }
    })

    (frames[number].keys()[at], PlainElement { ..frames[number].values()[at], corners })
  })))
}

pub fn undirected(a: Place, b: Place) -> (Place, Place) {
  if a < b { (a, b) } else { (b, a) }
}

fn PlainElement.is_twin_of(self, other: PlainElement) -> Bool {
  ours = @corners.map(corner => corner.place)
  theirs = other.corners.map(corner => corner.place)
  turns = List.filled_by(ours.size, start => ours[start..] + ours[..start])
  turns.has(theirs) or turns.has(theirs.reversed())
}

// An open edge, and the line number of its first face.
pub type Border = ((Place, Place), Int)

// Returns each edge that just one face has, or just faces that were twins in the input.
fn borders(elements: PlainFrame, input: PlainFrame) -> List<Border> {
  all = elements.values()
    .flat_map(each => each.sides().map(((a, b)) => undirected(a.place, b.place)))
  Set.of(all).keys().filter_map(((a, b)) => {
    lines = elements.keys().filter(line => elements[line].has_edge(a, b))
    first = try lines.first()
    if lines.all(line => input[line].is_twin_of(input[first])) { ((a, b), first) } else { none }
  })
}

// Returns the line numbers of the faces that shared edges join to this one.
fn piece_of(line_number: Int, input: PlainFrame) -> Set<Int> {
  graph.reachable([line_number], line => input.keys().filter(other => {
    input[line].sides().any(((a, b)) => {
      input[line].has_edge(a.place, b.place) and input[other].has_edge(a.place, b.place)
    })
  }))
}

pub fn newly_opened(input: PlainFrame, survivors: PlainFrame, step: Int) -> List<Border> {
  old_borders = borders(input, input)
  borders(survivors, input).filter(((edge, line)) => {
    piece = piece_of(line, input)
    not old_borders.any((((a, b), old_line)) => {
      piece.has(old_line) and undirected(moved(a, step), moved(b, step)) == edge
    })
  })
}
