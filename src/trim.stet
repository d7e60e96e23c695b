// The stages of trimming, in order.
import ./collapse
import ./grid { Step }
import ./mesh { Mesh }
import ./weld { weld }

pub fn trim(original: Mesh, step: Step?) -> Mesh {
  proved require original.is_sound()
  claim result.is_sound()

  weld(collapse.remove_collapsed(grid.snap_points(original, step)))
}
