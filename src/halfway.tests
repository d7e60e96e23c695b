import ./collapse { remove_collapsed }
import ./reader
import ./testing/shorthand { v_lines }

fn outline_of(points: Str) -> List<Position> {
  reader.read(v_lines(points)).points.map(point => point.position)
}

test "halfway is exact" {
  expect blend(outline_of("0 -1 0.25,1e-30 3 7"), outline_of("0.1 1 -3,0 5 7"))
    == outline_of("0.05 0 -1.375,5e-31 4 7")
}

test "nothing needs blending if the corners slide along parallel lines, or keep their spacing" {
  sliding = List.filled_by(100, n => outline_of("0 0 {n},{n} {2 * n} {n},0.5 1 {n}"))
  turning = List.filled_by(100, n => outline_of("0 0 {n},{n} 0.5 {n},{-2 * n} -1 {n}"))
  expect worth_blending(sliding).is_empty() and worth_blending(turning).is_empty()
}

test "an outline that has only moved isn't blended again" {
  moving = List.filled_by(100, n => outline_of("0 0 {n}.5,1 0 {n}.5,0 0 {n}.5,0 1 {n}.5"))
  expect worth_blending(moving) == [0]
}

test "the frames whose blend shows a triangle are tried first" {
  stretching = List.filled_by(98, n => outline_of("0 0 0,{n} 0 0,0 0 0"))
  late = [outline_of("0 0 0,0 1 0,0 0 0"), outline_of("0 0 0,1 0 0,1 0 0")]
  expect worth_blending(stretching + late)[..3] == [1, 98, 99]
}

// Each frame is its points, as `v_lines` takes them.
fn face_survives(face: Str, frames: [Str]) -> Bool {
  models = frames.map(points => reader.read(v_lines(points) + face))
  not remove_collapsed(models)[0].elements.is_empty()
}

test "the thinnest blend keeps its face" {
  expect face_survives("f 1 2 3", ["0 0 0,0 0 0,1e30 0 0", "0 0 0,0 1e-30 0,0 0 0"])
}

test "a quad that folds along each diagonal in turn stays, unless it's flat halfway" {
  folded = "0 0 0,1 1 0,0 0 0,2 0 0"
  expect face_survives("f 1 2 3 4", [folded, "0 3 0,0 0 0,0 -3 0,0 0 0"])
  expect not face_survives("f 1 2 3 4", [folded, "0 0 0,-2 0 0,-2 2 0,-2 0 0"])
}

test "a face of many corners goes if it's folded the same way in every frame" {
  frames = ["0 0 0,1 0 0,1 1 0,2 0 1", "0 0 0,0 1 0,0 1 1,3 2 0"]
  expect not face_survives(each("f 1 2 3 2 4 2", "f 3 2 2 4 2 1 2 3"), frames)
  expect face_survives("f 1 2 3 2 4", ["0 0 0,1 0 0,1 1 0,1 0 0", "0 0 0,0 1 0,0 1 1,0 0 0"])
}
