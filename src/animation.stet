// Tells whether models are the frames of one animation, which all draw the same elements.
import ./mesh { Corner, Element, Mesh }

// Texture and normal indexes may differ, since exporters number those afresh for each frame.
pub spec fn are_alike(a: Element, b: Element) -> Bool {
  a.shape == b.shape and a.corners.size == b.corners.size and every at, corner in a.corners {
    corner.point == b.corners[at].point
      and (corner.texture is none) == (b.corners[at].texture is none)
      and (corner.normal is none) == (b.corners[at].normal is none)
  }
}

spec fn begin_alike(a: Mesh, b: Mesh, count: Int) -> Bool {
  count <= a.elements.size
    and count <= b.elements.size
    and every at in 0..count { are_alike(a.elements[at], b.elements[at]) }
}

pub spec fn matches(first: Mesh, frame: Mesh) -> Bool {
  frame.elements.size == first.elements.size and begin_alike(first, frame, first.elements.size)
}

// One model is an animation of one frame.
pub spec fn is_valid(frames: [Mesh]) -> Bool {
  frames.size > 0 and every frame in frames { frame.is_sound() and matches(frames[0], frame) }
}

// The counts are of elements.
pub type Mismatch = statement(line_number: Int) | count(found: Size, expected: Size)

pub fn Mismatch.message(self) -> LogLine {
  match self {
    :statement(line_number) => "line {line_number}: this statement doesn't match frame 1's"
    :count(found, expected) =>
      "the number of f, l and p statements is {found}, but in frame 1 it's {expected}"
  }
}

pub fn first_mismatch(first: Mesh, frame: Mesh) -> Mismatch? {
  claim (result is none) == matches(first, frame)

  claim if result is some(:statement(line_number)) {
    any at, element in frame.elements {
      element.line_number == line_number
        and at < first.elements.size
        and begin_alike(first, frame, at)
        and not are_alike(first.elements[at], element)
    }
  }

  claim if result is some(:count(found, expected)) {
    found == frame.elements.size
      and expected == first.elements.size
      and begin_alike(first, frame, min(found, expected))
  }

  for at, element in frame.elements.first_items(first.elements.size) {
    if not is_alike(first.elements[at], element) { return :statement(element.line_number) }
  }

  if frame.elements.size == first.elements.size { return none }
  :count(frame.elements.size, first.elements.size)
}

fn is_alike(a: Element, b: Element) -> Bool {
  claim result == are_alike(a, b)

  a.shape == b.shape and a.corners.map(layout) == b.corners.map(layout)
}

// What a corner has to keep from frame to frame.
fn layout(corner: Corner) -> (Size, Bool, Bool) {
  (corner.point, corner.texture is none, corner.normal is none)
}
