// Invariants and lemmas for the claims in weld.stet.
part of weld

// Each corner has a slot, and each slot is a corner's.
spec fn Layout.fits(self, elements: [Element]) -> Bool {
  @starts.size == elements.size
    and (every at, element in elements {
      every index, _ in element.corners {
        @starts[at] + index < @slots.size
          and @slots[@starts[at] + index].element == at
          and @slots[@starts[at] + index].corner == index
      }
    })
    and every flat, slot in @slots {
      slot.element < elements.size
        and slot.corner < elements[slot.element].corners.size
        and @starts[slot.element] + slot.corner == flat
    }
}

spec fn have_new_corners(
  before: [Element],
  after: [Element],
  starts: [Size],
  corners: [Corner],
) -> Bool {
  after.size == before.size and every at, element in before {
    after[at] == Element { ..element, corners: after[at].corners }
      and after[at].corners.size == element.corners.size
      and every index, corner in after[at].corners {
        at < starts.size
          and starts[at] + index < corners.size
          and corner == corners[starts[at] + index]
      }
  }
}

// It has the same values for that frame's corners as the frame does.
spec fn Renumbering.keeps_values(self, at: Int, frame: Mesh) -> Bool {
  0 <= at < @points.records.size
    and at < @textures.records.size
    and at < @normals.records.size
    and @layout.fits(frame.elements)
    and @corners.size == @layout.slots.size
    and every flat, slot in @layout.slots {
      from = frame.elements[slot.element].corners[slot.corner]
      to = @corners[flat]
      is_same_record(frame.points, from.point, @points.records[at], to.point)
        and is_same_record(frame.textures, from.texture, @textures.records[at], to.texture)
        and is_same_record(frame.normals, from.normal, @normals.records[at], to.normal)
    }
}

spec fn Renumbering.is_tight(self, frame_count: Int) -> Bool {
  has_no_waste(@points)
    and has_no_waste(@textures)
    and has_no_waste(@normals)
    and @points.records.size == frame_count
    and @textures.records.size == frame_count
    and @normals.records.size == frame_count
    and (every flat, index in @points.new_indexes {
      flat < @corners.size and index == @corners[flat].point
    })
    and (every flat, index in @textures.new_indexes {
      flat < @corners.size and index == @corners[flat].texture
    })
    and every flat, index in @normals.new_indexes {
      flat < @corners.size and index == @corners[flat].normal
    }
}

spec fn Renumbering.turns(self, at: Int, before: Mesh, after: Mesh) -> Bool {
  0 <= at < @points.records.size
    and at < @textures.records.size
    and at < @normals.records.size
    and after.points == @points.records[at]
    and after.textures == @textures.records[at]
    and after.normals == @normals.records[at]
    and after.directives == before.directives
    and have_new_corners(before.elements, after.elements, @layout.starts, @corners)
}

proof fn frame_is_renumbered(plan: Renumbering, at: Int, before: Mesh, after: Mesh) {
  require plan.is_tight(plan.points.records.size),
    plan.keeps_values(at, before),
    plan.turns(at, before, after)
  claim after.is_sound()
  claim has_no_unused_record(after)
  claim is_renumbering(before, after)

  prove every flat, corner in plan.corners {
    slot = plan.layout.slots[flat]
    after.elements[slot.element].corners[slot.corner] == corner
  }
}

proof fn frames_are_renumbered(plan: Renumbering, before: [Mesh], after: [Mesh]) {
  require animation.is_valid(before), after.size == before.size, plan.is_tight(before.size)
  require every at, frame in before {
    plan.keeps_values(at, frame) and plan.turns(at, frame, after[at])
  }

  require can_blend(after)
  claim animation.is_valid(after)
  claim every at, frame in after {
    is_renumbering(before[at], frame) and has_no_unused_record(frame)
  }

  prove every at, frame in after {
    frame.is_sound() and is_renumbering(before[at], frame) and has_no_unused_record(frame)
  } by {
    frame_is_renumbered(plan, at, before[at], frame)
  }
}

proof fn frames_agree(plan: Renumbering, before: [Mesh], after: [Mesh]) {
  require animation.is_valid(before), after.size == before.size, plan.is_tight(before.size)
  require every at, frame in after { plan.turns(at, before[at], frame) }
  claim can_blend(after)
  claim has_no_duplicate(after)

  prove every at in 0..after.size {
    after[at].points == plan.points.records[at]
      and after[at].textures == plan.textures.records[at]
      and after[at].normals == plan.normals.records[at]
  }

  prove every frame in after {
    every first, a in frame.points {
      every second, b in frame.points { points_differ(frame, first, second) == (a != b) }
    }
  } by {
    a.position.equals_by_value(b.position)
  }
}
