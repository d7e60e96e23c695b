// The stages of trimming, in order.
import ./grid { Step }
import ./mesh { Mesh }
import ./weld { weld }

pub fn trim(original: Mesh, step: Step?) -> Mesh {
  proved require original.is_sound()

  weld(grid.snap_points(original, step))
}
