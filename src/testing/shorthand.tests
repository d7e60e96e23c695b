// A short way to write OBJ text in a test.

// Takes points with commas between them, as in "0 0 0,1 0 0".
pub fn v_lines(points: Str) -> Text { points.split(',').map(point => "v {point}\n").join("") }
