// The stages of trimming, in order. They work on all of an animation's frames at once.
import ./animation
import ./collapse
import ./grid { Step }
import ./materials
import ./mesh { Mesh }
import ./weld { can_blend, has_no_duplicate, has_no_unused_record, weld }

pub fn trim(frames: [Mesh], step: Step?, plain: [materials.Name] = []) -> List<Mesh> {
  proved require animation.is_valid(frames)
  claim result.size == frames.size and can_blend(result)
  claim every frame in result { frame.is_sound() and has_no_unused_record(frame) }
  claim has_no_duplicate(result)

  // Once the points are snapped, each frame draws what's still visible in any, or halfway between
  // any two, and nothing else.
  spec snapped = grid.snap_frames(frames, step)
  spec stripped = materials.drop_textures(snapped, plain)
  claim snapped.size == frames.size and stripped.size == frames.size and every at, frame in frames {
    grid.is_snapped_model(frame, snapped[at], step)
      and materials.is_stripped(snapped, snapped[at], stripped[at], plain)
      and collapse.draws_what_is_visible(stripped, stripped[at], result[at])
  }

  // Naming a material costs no other its texture coordinates, and doesn't change what survives.
  claim every at, frame in snapped { materials.spares_other_materials(frame, stripped[at], plain) }
  claim every at: Int {
    collapse.is_visible(stripped, at) == collapse.is_visible(snapped, at)
  }

  claim every at, frame in stripped {
    collapse.keeps_every_vertex(stripped, frame, result[at])
      and collapse.loses_nothing_visible(frame, result[at])
  } by {
    collapse.survivors_are_whole(stripped, frame, result[at])
  }

  claim collapse.are_drawable_somewhere(result) by {
    collapse.survivors_are_drawable(stripped, result)
  }

  // No point is off the grid, or far from all of its own frame's.
  claim every at, frame in frames {
    every point in result[at].points {
      any source in frame.points { grid.is_snapped(source.position, point.position, step) }
    }
  }

  weld(collapse.remove_collapsed(materials.drop_textures(grid.snap_frames(frames, step), plain)))
}
