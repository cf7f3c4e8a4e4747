// Traces a print's ridges. Each one follows the fingertip's directions until it runs into another,
// and new ones start in the gaps, which gives the even spacing and the loose ends of real skin.
import ./fingertip { Point, direction_at, half_turn, is_on_fingertip }
import ./print { Bends }

const spacing = 5.6
const step = 2.4

// A ridge ends when it comes this near to another, and none starts nearer than `starting_gap`.
const ending_gap: F64 = 0.64 * spacing
const starting_gap: F64 = 0.9 * spacing

// The ridges in one word's patch, as an SVG path and the width of its line.
pub data Patch { path: Text, width: F64 }

// There's a patch for each little word, in the list's order.
pub fn draw(bends: Bends) -> List<Patch> {
  var patches = bends.map(bend => Patch { path: "", width: fingertip.ink_width(bend) })
  for ridge in trace_ridges(bends) { add_ridge(edit patches, ridge) }
  patches
}

// Each stretch of a ridge goes in the path of the patch that it crosses.
fn add_ridge(edit patches: List<Patch>, ridge: [Point]) {
  var current: Int? = none
  for at in 1..ridge.size {
    patch = fingertip.patch_at(ridge[at])
    if current != patch { patches[patch].path.add("M{coordinates(ridge[at - 1])}") }
    patches[patch].path.add("L{coordinates(ridge[at])}")
    current = patch
  }
}

fn coordinates(point: Point) -> Text { "{point.x.to_fixed(1)} {point.y.to_fixed(1)}" }

fn trace_ridges(bends: Bends) -> List<List<Point>> {
  var skin = Skin {}, ridges = List<List<Point>>(), seeds = Deque<Point>()

  // Ridges spread sideways from the first, so the other centers only seed a part that's cut off.
  for center in fingertip.patch_centers.reversed() {
    seeds.push_back(center)
    while seeds.pop_front() is some(seed) {
      if not is_on_fingertip(seed) or skin.is_crowded(seed, starting_gap) { continue }
      ridge = skin.grow(seed, bends)
      for beside in seeds_beside(ridge) { seeds.push_back(beside) }
      ridges.push(ridge)
    }
  }

  ridges
}

fn seeds_beside(ridge: [Point]) -> List<Point> {
  var seeds = List<Point>()
  for at in 1..ridge.size {
    across = ridge[at].angle_from(ridge[at - 1]) + half_turn / 2.0
    seeds.extend([ridge[at].moved(across, spacing), ridge[at].moved(across, -spacing)])
  }

  seeds
}

// The points that are inked so far, in square cells, so that a point's neighbors are quick to find.
const cells_across = 48

type Skin { cells: List<List<Point>> = List.filled(cells_across * cells_across, List<Point>()) }

fn cell_of(point: Point) -> Int { grid_line(point.y) * cells_across + grid_line(point.x) }

// No point is in an outermost cell, so each has neighbors on every side.
fn grid_line(coordinate: F64) -> Int {
  (coordinate / spacing + F64(cells_across / 2)).to_int_clamped(1, cells_across - 2)
}

fn Skin.ink(edit self, point: Point) { @cells[cell_of(point)].push(point) }

fn Skin.is_crowded(self, point: Point, gap: F64) -> Bool {
  middle = cell_of(point)
  for row in -1..=1 {
    for column in -1..=1 {
      cell = @cells[middle + row * cells_across + column]
      if cell.any(other => other.squared_distance(point) < gap * gap) { return true }
    }
  }

  false
}

// Grows a ridge both ways from its seed, and inks it.
fn Skin.grow(edit self, seed: Point, bends: Bends) -> List<Point> {
  heading = direction_at(seed, bends)
  ahead = @follow(seed, heading, bends)
  behind = @follow(seed, heading + half_turn, bends)
  ridge = behind.reversed() + [seed] + ahead
  for point in ridge { @ink(point) }
  ridge
}

// A point isn't inked until its ridge is this many steps past it, or the ridge would run into its
// own tail.
const wet_steps = 2

fn Skin.follow(edit self, seed: Point, first_heading: F64, bends: Bends) -> List<Point> {
  var points = List<Point>(), point = seed, heading = first_heading
  loop {
    turn = smallest_turn(heading, direction_at(point.moved(heading, step / 2.0), bends))
    heading += turn
    point = point.moved(heading, step)
    if turn.abs() > 1.0 or not is_on_fingertip(point) or @is_crowded(point, ending_gap) { break }
    points.push(point)
    if points.size > wet_steps { @ink(points[points.size - 1 - wet_steps]) }
  }

  points
}

// The turn from a heading to a direction, taking whichever way along the direction is nearer.
fn smallest_turn(heading: F64, direction: F64) -> F64 {
  (direction - heading + half_turn / 2.0).floor_mod(half_turn) - half_turn / 2.0
}
