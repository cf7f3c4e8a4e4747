// The shape of a fingertip, and the direction that its ridges run at each point.
//
// Every print begins as the same whorl. Each little word has a patch of it, and turns the ridges
// there one way or the other. So two prints run together wherever their words' bends agree.
import ./little_words { WordIndex, word_count }
import ./print { Bend, Bends }

// The origin is the middle of the fingertip, and y runs down, as it does in SVG.
pub data Point { x: F64, y: F64 }

pub fn Point.moved(self, angle: F64, distance: F64) -> Point {
  Point { x: @x + distance * angle.cos(), y: @y + distance * angle.sin() }
}

pub fn Point.squared_distance(self, other: Point) -> F64 {
  (@x - other.x) * (@x - other.x) + (@y - other.y) * (@y - other.y)
}

pub fn Point.angle_from(self, other: Point) -> F64 { (@y - other.y).atan2(@x - other.x) }

pub const half_width = 92.0
pub const half_height = 122.0
pub const half_turn: F64 = F64(180).to_radians()

// The outline is a slightly squared oval that narrows toward the tip.
pub fn is_on_fingertip(point: Point) -> Bool {
  width = half_width * (1.0 + 0.07 * point.y / half_height)
  (x, y) = ((point.x / width).abs(), (point.y / half_height).abs())
  x * x * x.sqrt() + y * y * y.sqrt() < 1.0
}

// The middle of each word's patch. They spiral outward like a sunflower's seeds, which gives them
// about the same room each.
pub const patch_centers: List<Point> = List.filled_by(word_count, index => {
  radius = 0.88 * ((F64(index) + 0.5) / F64(word_count)).sqrt()
  angle = F64(index) * F64(137.508).to_radians()
  Point { x: half_width * radius * angle.cos(), y: half_height * radius * angle.sin() }
})

pub fn patch_at(point: Point) -> WordIndex {
  var nearest: WordIndex = 0
  for index in 1..word_count {
    if point.squared_distance(patch_centers[index])
        < point.squared_distance(patch_centers[nearest]) {
      nearest = index
    }
  }

  nearest
}

// Ridges curl round a core, and part three ways at a delta. A whorl has two of each.
const cores = [Point { x: 0.0, y: -16.0 }, Point { x: 0.0, y: 2.0 }]
const deltas = [Point { x: -68.0, y: 72.0 }, Point { x: 68.0, y: 72.0 }]

// The turn, in radians, that the largest bend gives.
const max_turn = 1.3

// A word's turn fades to nothing at this distance. Every point is nearer than that to some word.
const reach = 52.0

// A ridge has no forward or backward, so directions that are half a turn apart are the same.
pub fn direction_at(point: Point, bends: Bends) -> F64 {
  whorl =
    (cores.sum(core => point.angle_from(core)) - deltas.sum(delta => point.angle_from(delta))) / 2.0
  whorl + max_turn * bend_at(point, bends) / 100.0
}

// The average of the words' bends, in which the nearest patches count the most.
fn bend_at(point: Point, bends: Bends) -> F64 {
  var total = 0.0, weights = 0.0
  for index, center in patch_centers {
    closeness = 1.0 - point.squared_distance(center) / (reach * reach)
    if closeness <= 0.0 { continue }
    weight = closeness.powi(8)
    total += weight * F64(bends[index])
    weights += weight
  }

  total / weights
}

// A favorite word presses harder, and leaves a thicker line.
pub fn ink_width(bend: Bend) -> F64 { 2.35 + F64(bend) / 80.0 }
