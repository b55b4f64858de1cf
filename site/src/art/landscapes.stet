// A made-up landscape for each subject, as it looks from above. The subject is in the middle, and
// is one unit wide.
import ../rules/subjects { Subject }

pub table Ground | red: Int | green: Int | blue: Int {
  grass          | 139      | 154        | 82
  crop           | 88       | 138        | 62
  young_crop     | 122      | 168        | 78
  dry_crop       | 226      | 194        | 92
  forest         | 38       | 88         | 52
  treetop        | 58       | 112        | 58
  soil           | 190      | 140        | 94
  sand           | 218      | 188        | 140
  mud            | 128      | 96         | 68
  water          | 52       | 116        | 164
  asphalt        | 72       | 74         | 82
  white          | 240      | 238        | 230
  rust           | 186      | 66         | 46
}

type Shape =
  | everywhere
  | box(x: F64, y: F64, width: F64, height: F64)
  | disc(x: F64, y: F64, radius: F64)
  | strip(y: F64, width: F64)

// Later layers lie on top of earlier ones.
pub type Landscape { layers: List<(Ground, Shape)> }

// Everything is turned a little, so that its edges don't line up with the pixels.
const tilt = 0.3

pub fn Landscape.ground_at(self, across: F64, down: F64) -> Ground {
  x = across * tilt.cos() - down * tilt.sin()
  y = across * tilt.sin() + down * tilt.cos()
  @layers.last_where(layer => layer.1.covers(x, y))?.0 else panic("a landscape has a hole in it")
}

fn Shape.covers(self, x: F64, y: F64) -> Bool {
  match self {
    :everywhere => true
    :box(left, top, width, height) => left <= x < left + width and top <= y < top + height
    :disc(middle_x, middle_y, radius) =>
      (x - middle_x) * (x - middle_x) + (y - middle_y) * (y - middle_y) < radius * radius
    :strip(middle, width) => (y - middle).abs() < width / 2.0
  }
}

pub fn landscape_of(subject: Subject) -> Landscape {
  layers: List<(Ground, Shape)> = match subject {
    :cow =>
      bush(:grass, 0.5) + [(:white, :box(-0.5, -0.25, 1.0, 0.5)), (:mud, :disc(0.65, 0.0, 0.2))]
    :car => bush(:soil, 0.5) + [
      (:asphalt, :strip(0.0, 2.6)), (:white, :box(-1.0, -0.5, 2.0, 1.0)),
      (:water, :box(0.2, -0.4, 0.35, 0.8)),
    ]
    :track => bush(:grass, 0.55) + [(:sand, :strip(0.0, 1.0)), (:soil, :strip(0.0, 0.2))]
    :house => bush(:soil, 0.45) + [
      (:sand, :strip(1.0, 0.4)), (:white, :box(-0.6, -0.5, 1.2, 1.0)),
      (:rust, :box(1.1, -0.7, 0.9, 1.0)),
    ]
    :road => bush(:grass, 0.4)
      + [(:soil, :strip(0.0, 1.5)), (:asphalt, :strip(0.0, 1.0)), (:white, :strip(0.0, 0.08))]
    :water_hole =>
      bush(:sand, 0.28) + [(:mud, :disc(0.0, 0.05, 0.75)), (:water, :disc(0.0, 0.0, 0.5))]
    :plot => farmland() + [(:dry_crop, :box(-0.5, -0.5, 1.0, 1.0))]
    :clearing =>
      bush(:forest, 0.6) + [(:mud, :strip(0.3, 0.14)), (:sand, :box(-0.5, -0.5, 1.0, 1.0))]
    :flooded_field => farmland() + [
      (:water, :strip(1.1, 0.35)), (:water, :box(-0.5, -0.5, 1.0, 1.0)),
      (:water, :box(0.1, 0.4, 0.2, 0.7)),
    ]
    :pasture => bush(:sand, 0.15) + [(:grass, :disc(0.1, 0.1, 0.75)), (:crop, :disc(0.0, 0.0, 0.5))]
  }

  Landscape { layers }
}

const tree_spots = [(-1.8, -1.7), (0.3, -2.0), (1.9, -1.5), (-2.1, 1.5), (-0.5, 2.0), (1.6, 1.9)]

fn bush(ground: Ground, tree_radius: F64) -> List<(Ground, Shape)> {
  var layers: List<(Ground, Shape)> = [(ground, :everywhere)]
  for (x, y) in tree_spots { layers.push((:treetop, :disc(x, y, tree_radius))) }
  layers
}

fn farmland() -> List<(Ground, Shape)> {
  crops = [Ground.crop, :young_crop, :treetop, :grass, :crop]
  var layers: List<(Ground, Shape)> = [(:mud, :everywhere)]
  for row in -3..=3 {
    for column in -3..=3 {
      crop = crops[(2 * row + column).floor_mod(crops.size)]
      layers.push((crop, :box(1.1 * F64(column) - 0.5, 1.1 * F64(row) - 0.5, 1.0, 1.0)))
    }
  }

  layers
}
