// Generates animations, whose later frames each differ from the first in some of its lines.
import ./exporter { Coordinate, Extras, Few, Line, Pick, PickedCorner }

// How a line differs in a later frame. An extra record shifts the numbers of those below it.
type Change =
  | moved(Coordinate, Coordinate)
  | recolored(Extras?)
  | repicked([Pick; 2])
  | extra_texture(Few)
  | extra_normal(Few)
  | extra_material(Few)

fn Change.applied_to(self, line: Line) -> List<Line> {
  match (self, line) {
    (:moved(x, y), :point(_, _, z, fraction, extras)) => [:point(x, y, z, fraction, extras)]
    (:recolored(extras), :point(x, y, z, fraction, _)) => [:point(x, y, z, fraction, extras)]
    (:repicked(picks), :face([a, b, c], fourth, fifth)) => [
      :face([a, b.repicked(picks), c], fourth, fifth?.repicked(picks)),
    ]
    (:repicked(picks), :line([a, b], third)) => [:line([a.repicked(picks), b], third)]
    (:repicked(picks), :dots(first, second)) => [:dots(first.repicked(picks), second)]
    (:extra_texture(u), _) => [:texture(u, false), line]
    (:extra_normal(x), _) => [:normal(x, false), line]
    (:extra_material(name), _) => [:material(name), line]
    else => [line]
  }
}

fn PickedCorner.repicked(self, picks: [Pick; 2]) -> PickedCorner {
  PickedCorner { ..self, texture: @texture.map(_ => picks[0]), normal: @normal.map(_ => picks[1]) }
}

pub data Show { lines: [Line; 24], changes: [[Change?; 24]; 2], has_third_frame: Bool }

pub fn Show.frames(self) -> List<List<Line>> {
  later = @changes.first_items(1 + Int(@has_third_frame)).map(changes => {
    List
      .filled_by(@lines.size, at => changes[at]?.applied_to(@lines[at]) else [@lines[at]])
      .flatten()
  })

  [copy @lines[..]] + later
}

// A show that begins under a named material, since few would come to one by chance.
pub data PaintedShow { rest: Show, first_name: Few, second_name: Few? }

pub fn PaintedShow.no_uv(self) -> List<Few> {
  [some(@first_name), @second_name].filter_map(name => name)
}

pub fn PaintedShow.show(self) -> Show {
  var show = @rest
  show.lines[0] = :material(@first_name)
  show
}
