// Where things are on the chart, which is 800 by 610.
import random { Rng }
import ../rules/atlas { Country, Town }

pub type Point = (Int, Int)

pub table place_of(town: Town) -> Point {
  :skarhaven  => (290, 200)
  :dunmarrow  => (125, 135)
  :kirkallow  => (260, 118)
  :zelnograd  => (505, 200)
  :brovnitsa  => (680, 122)
  :orlavets   => (535, 118)
  :gullwick   => (565, 345)
  :thrumley   => (692, 358)
  :abbotsmere => (700, 448)
  :belancre   => (250, 345)
  :fontaube   => (120, 362)
  :montaubry  => (115, 455)
  :marisola   => (410, 418)
  :casteluna  => (345, 522)
  :san_ivaro  => (515, 530)
}

pub table title_place(country: Country) -> Point {
  :norvane  => (122, 68)
  :estravia => (535, 66)
  :quillon  => (630, 305)
  :lorrisse => (62, 312)
  :tamora   => (385, 483)
}

table headlands(country: Country) -> List<Point> {
  :norvane  => [(30, 95), (95, 32), (285, 35), (350, 100), (295, 200), (150, 222), (48, 185)]
  :estravia => [(432, 85), (500, 28), (700, 34), (778, 105), (735, 198), (600, 182), (500, 200)]
  :quillon  => [(562, 340), (630, 258), (770, 268), (782, 410), (735, 512), (650, 492), (600, 415)]
  :lorrisse => [(25, 288), (185, 268), (255, 340), (208, 425), (175, 512), (62, 522), (20, 410)]
  :tamora   => [(285, 465), (410, 420), (560, 465), (602, 540), (500, 590), (295, 588), (240, 540)]
}

// Each country's outline as an SVG path, which is worked out when the page is built.
pub const coasts: List<Text> = Country.all.map(coast_path)

fn coast_path(country: Country) -> Text {
  var rng = random.new(Int(country)), points = headlands(country).map(((x, y)) => (F64(x), F64(y)))
  for _ in 0..5 { points = roughened(edit rng, points) }
  "M{points.map(((x, y)) => "{x.to_fixed(1)} {y.to_fixed(1)}").join(" ")}z"
}

// Adds a point near the middle of each edge, pushed a little to one side.
fn roughened(edit rng: Rng, points: [(F64, F64)]) -> List<(F64, F64)> {
  var finer = List<(F64, F64)>()
  for i, (x, y) in points {
    (next_x, next_y) = points[(i + 1) % points.size]
    (dx, dy) = (next_x - x, next_y - y)
    push = (rng.float() - 0.5) * min(0.6, 20.0 / dx.hypot(dy))
    finer += [(x, y), (x + dx / 2.0 - dy * push, y + dy / 2.0 + dx * push)]
  }

  finer
}

// A voyage bends toward the middle of the sea, and a road is straight.
pub fn leg_path(from: Town, to: Town) -> Text {
  (x, y) = place_of(from)
  (end_x, end_y) = place_of(to)
  bend = if from.country == to.country { "L" } else { "Q405 305 " }
  "M{x} {y}{bend}{end_x} {end_y}"
}
