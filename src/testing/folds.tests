// Generates frames whose faces have all collapsed, to try the halfway rule on.
import ./exporter { Coordinate, Few, Line, Whole, face_through }

// Faces that are drawn freely seldom collapse in every frame, so these are ways for five points to
// do so. A digit is that many steps along a line, and x is one step across it.
pub table Fold | stops: Str {
  dot          | "00000"
  early        | "01111"
  late         | "00111"
  even         | "01210"
  uneven       | "02102"
  forked       | "010x0"
  forked_later | "10x01"
}

pub table Heading | x: Int | y: Int | z: Int {
  right           | 1      | 0      | 0
  left            | -1     | 0      | 0
  far_right       | 2      | 0      | 0
  back            | 0      | 1      | 0
  up              | 0      | 0      | 1
  slanted         | 1      | -1     | 2
}

// It counts in halves. With no fold or heading, it has the one that its animation usually does.
pub data Pose { start: Whole, fold: Fold?, along: Heading?, across: Heading }

fn in_halves(count: Int) -> Coordinate {
  Coordinate {
    whole: Whole(count.floor_div(2)),
    fraction: if count % 2 == 0 { none } else { :half },
  }
}

pub fn Pose.lines(self, usual_fold: Fold, usual_heading: Heading) -> List<Line> {
  points = (@fold else usual_fold).stops.bytes.map(stop => {
    way = if stop == 'x' { @across } else { @along else usual_heading }
    steps = stop.to_digit(10) else 1
    z = in_halves(steps * way.z)
    Line.point(
      in_halves(@start + steps * way.x),
      in_halves(steps * way.y),
      Few(z.whole),
      z.fraction,
      none,
    )
  })

  faces = ["012", "123", "420", "0123", "1234", "01234"].map(digits => {
    face_through(digits.bytes.map(digit => Int(digit - '0')))
  })

  points + faces
}
