// The stages of trimming, in order.
import ./collapse
import ./grid { Step }
import ./mesh { Mesh }
import ./weld { has_no_duplicate, has_no_unused_record, weld }

pub fn trim(original: Mesh, step: Step?) -> Mesh {
  proved require original.is_sound()
  claim result.is_sound()
  claim has_no_duplicate([result]) and has_no_unused_record(result)

  // It draws what can still be seen once the points are snapped, and nothing else.
  spec snapped = grid.snap_points(original, step)
  claim grid.is_snapped_model(original, snapped, step)
  claim collapse.draws_what_is_visible(snapped, result)
  claim collapse.keeps_every_vertex(snapped, result) by {
    collapse.survivors_are_whole(snapped, result)
  }

  claim every element in result.elements { collapse.is_drawable(result, element) }

  // No point is off the grid, or far from all of the original's.
  claim every point in result.points {
    any source in original.points { grid.is_snapped(source.position, point.position, step) }
  }

  weld([collapse.remove_collapsed(grid.snap_points(original, step))])[0]
}
