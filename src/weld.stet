// Merges records that are equal in every frame, drops unused ones, and corrects the indexes.
// Points, texture coordinates and normals are each renumbered separately.
part proofs/weld

import ./animation
import ./compact { Column, Compacted, compact, has_no_waste, is_same_record }
import ./mesh { Corner, Element, Mesh, Numbers, Point }

pub fn weld(take frames: List<Mesh>) -> List<Mesh> {
  proved require animation.is_valid(frames)
  claim result.size == (old frames).size and animation.is_valid(result)
  claim every at, frame in old frames { is_renumbering(frame, result[at]) }
  claim can_blend(result)
  claim has_no_duplicate(result)
  claim every frame in result { has_no_unused_record(frame) }

  plan = renumbering(frames)
  for at, edit frame in frames { plan.apply(at, edit frame) }

  proof frames_agree(plan, old frames, frames)
  proof frames_are_renumbered(plan, old frames, frames)
  frames
}

// Only the indexes change, and each leads to the same values as before.
pub spec fn is_renumbering(before: Mesh, after: Mesh) -> Bool {
  after.directives == before.directives
    and after.elements.size == before.elements.size
    and (every at, element in before.elements {
      after.elements[at] == Element { ..element, corners: after.elements[at].corners }
        and after.vertices(after.elements[at]) == before.vertices(element)
    })
    and every point in after.points { before.points.has(point) }
}

// Any two frames have as many records of each kind, and the same indexes in the same statements.
pub spec fn can_blend(frames: [Mesh]) -> Bool {
  every a in frames {
    every b in frames {
      a.points.size == b.points.size
        and a.textures.size == b.textures.size
        and a.normals.size == b.normals.size
        and a.elements.size == b.elements.size
        and every at, element in a.elements {
          element.shape == b.elements[at].shape and element.corners == b.elements[at].corners
        }
    }
  }
}

// Any two records of one kind differ in some frame.
pub spec fn has_no_duplicate(frames: [Mesh]) -> Bool {
  every model in frames {
    every later: Int {
      every earlier in 0..later {
        (later >= model.points.size or any frame in frames { points_differ(frame, earlier, later) })
          and (later >= model.textures.size
            or any frame in frames { frame.textures.get(earlier) != frame.textures.get(later) })
          and (later >= model.normals.size
            or any frame in frames { frame.normals.get(earlier) != frame.normals.get(later) })
      }
    }
  }
}

// Positions are compared by value, so this doesn't depend on how a number is stored.
spec fn points_differ(model: Mesh, first: Int, second: Int) -> Bool {
  a = model.points.get(first) else return false
  b = model.points.get(second) else return false
  not a.position.coincides_with(b.position) or a.extras != b.extras
}

pub spec fn has_no_unused_record(model: Mesh) -> Bool {
  (every at in 0..model.points.size { names_point(model.elements, at) })
    and (every at in 0..model.textures.size { names_texture(model.elements, at) })
    and (every at in 0..model.normals.size { names_normal(model.elements, at) })
}

spec fn names_point(elements: [Element], at: Int) -> Bool {
  any element in elements {
    any corner in element.corners { corner.point == at }
  }
}

spec fn names_texture(elements: [Element], at: Int) -> Bool {
  any element in elements {
    any corner in element.corners { corner.texture == at }
  }
}

spec fn names_normal(elements: [Element], at: Int) -> Bool {
  any element in elements {
    any corner in element.corners { corner.normal == at }
  }
}

// Each frame's new records, and the new corners that all the frames share.
data Renumbering {
  points: Compacted<Point>,
  textures: Compacted<Numbers>,
  normals: Compacted<Numbers>,
  layout: Layout,
  corners: List<Corner>,
}

fn renumbering(frames: [Mesh]) -> Renumbering {
  proved require animation.is_valid(frames)
  claim result.is_tight(frames.size)
  claim every at, frame in frames { result.keeps_values(at, frame) }

  layout = lay_out(frames[0].elements)
  prove every frame in frames { layout.fits(frame.elements) }
  points = compact(frames.map(frame => Column {
    records: frame.points,
    indexes: layout.slots.map(slot => some(slot.corner_in(frame).point)),
  }))

  textures = compact(frames.map(frame => Column {
    records: frame.textures,
    indexes: layout.slots.map(slot => slot.corner_in(frame).texture),
  }))

  normals = compact(frames.map(frame => Column {
    records: frame.normals,
    indexes: layout.slots.map(slot => slot.corner_in(frame).normal),
  }))

  corners = List.filled_by(layout.slots.size, at => Corner {
    point: points.new_indexes[at] else panic("every corner has a point"),
    texture: textures.new_indexes[at],
    normal: normals.new_indexes[at],
  })

  Renumbering { points, textures, normals, layout, corners }
}

fn Renumbering.apply(self, at: Size, edit frame: Mesh) {
  claim @turns(at, old frame, frame)

  frame.points = @points.records[at]
  frame.textures = @textures.records[at]
  frame.normals = @normals.records[at]
  for number, edit element in frame.elements {
    for index, edit corner in element.corners { corner = @corners[@layout.starts[number] + index] }
  }
}

// Where a corner is, which is the same in every frame.
data Slot { element: Size, corner: Size }

fn Slot.corner_in(self, frame: Mesh) -> Corner { frame.elements[@element].corners[@corner] }

// All the corners in one list, and where each element's begin in it.
data Layout { slots: List<Slot>, starts: List<Size> }

fn lay_out(elements: [Element]) -> Layout {
  claim result.fits(elements)

  var slots = List<Slot>(), starts = List<Size>()
  for at, element in elements {
    // The elements so far are laid out.
    invariant Layout { slots, starts }.fits(elements[..at])

    starts.push(slots.size)
    for corner in 0..element.corners.size { slots.push(Slot { element: at, corner }) }
  }

  Layout { slots, starts }
}
