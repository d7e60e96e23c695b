// The stages of trimming, in order.
import ./collapse
import ./grid { Step }
import ./mesh { Mesh }
import ./weld { has_no_duplicate, has_no_unused_record, weld }

pub fn trim(original: Mesh, step: Step?) -> Mesh {
  proved require original.is_sound()
  claim result.is_sound()
  claim has_no_duplicate(result) and has_no_unused_record(result)

  weld(collapse.remove_collapsed(grid.snap_points(original, step)))
}
