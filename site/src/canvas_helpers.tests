// Reads sand back from a canvas's pixels. Places are in a picture's own units, 600 to a side.
import test_tabs { BrowserTab, TestColor, wait }
import ./grain { Grain }
import ./layout { Pose }
import ./outline { Point, outline_of }
import ./pinch { Pinch }
import ./recipe { Mineral }

// `unit` is in the page's pixels. `blur` is how far an edge may be smeared, in the picture's units.
type Canvas { tab: BrowserTab, target: Text, unit: F64, blur: F64 }

fn Canvas.new(tab: BrowserTab, target: Str) -> Canvas {
  pixels = tab.attribute(target, "width")?.to_float() else panic("{target} isn't a canvas")
  Canvas { tab, target, unit: tab.bounding_box(target).width / 600.0, blur: 1.5 * 600.0 / pixels }
}

fn Canvas.mineral_at(self, point: Point) -> Mineral? {
  mineral_of(@tab.color_at(@target, @unit * point.x, @unit * point.y))
}

// Whatever holds the sand is blue-green, even in shadow, and no grain is.
fn mineral_of(color: TestColor) -> Mineral? {
  if color.a < 255 or 100 * color.r < 62 * color.g { return none }
  if color.r >= color.b + 45 { return :coral }

  // A lit facet of rock has about 130 of red, and a shaded one of shell about 185.
  if color.r < 157 { :rock } else { :shell }
}

// The field is 12 mm across, and takes up 92% of the picture. This doesn't call layout.in_field, so
// that it checks it.
pub fn in_loupe(pinch: Pinch) -> List<Pose> {
  scale = 0.92 * 600.0 / 12_000.0
  List.filled_by(pinch.grains.size, i => Pose {
    x: 300.0 + scale * F64(pinch.spots[i].x),
    y: 300.0 + scale * F64(pinch.spots[i].y),
    width: scale * F64(pinch.grains[i].width),
  })
}

// Expects a picture of a loupe to show this pinch, the whole of it and nothing else.
pub fn expect_loupe_of(tab: BrowserTab, picture: Str, pinch: Pinch) {
  poses = in_loupe(pinch)
  expect_grains(tab, picture, pinch.grains, poses)
  expect_outlines(Canvas(tab, picture), pinch.grains, poses)

  grid = List.filled_by(900, i => Point { x: 20.0 * F64(i % 30), y: 20.0 * F64(i / 30) })
  in_field = grid.filter(point => (point.x - 300.0).hypot(point.y - 300.0) < 276.0)
  expect_no_other_grains(tab, picture, poses, in_field)
}

// What's painted at the middle of each of these places.
pub fn minerals_at(tab: BrowserTab, picture: Str, poses: [Pose]) -> List<Mineral?> {
  canvas = Canvas(tab, picture)
  poses.map(pose => canvas.mineral_at(Point { x: pose.x, y: pose.y }))
}

// Expects every grain to be in its place, in its ingredient's color.
pub fn expect_grains(tab: BrowserTab, picture: Str, grains: [Grain], poses: [Pose]) {
  painted = minerals_at(tab, picture, poses)
  for i, grain in grains { expect painted[i] == grain.mineral }
}

// Expects no sand at any of these points that's clear of the grains.
pub fn expect_no_other_grains(tab: BrowserTab, picture: Str, poses: [Pose], points: [Point]) {
  canvas = Canvas(tab, picture)
  bare = points.filter(point => not poses.any(pose => is_near(pose, point, canvas.blur)))
  expect bare.size >= 20
  for point in bare { expect canvas.mineral_at(point) is none }
}

// Looks just inside and just outside three points of each grain's outline, which shows its width
// and its roundness.
fn expect_outlines(canvas: Canvas, grains: [Grain], poses: [Pose]) {
  var probes = 0
  for i, pose in poses {
    middle = Point { x: pose.x, y: pose.y }
    edge = outline_of(grains[i]).edge.map(point => {
      Point { x: pose.x + point.x * pose.width / 2.0, y: pose.y + point.y * pose.width / 2.0 }
    })

    for third in 0..3 {
      on_edge = edge[(i + third * edge.size / 3) % edge.size]
      step = 1.5 * canvas.blur / (on_edge.x - pose.x).hypot(on_edge.y - pose.y)
      for (reach, is_sand) in [(1.0 - step, true), (1.0 + step, false)] {
        point = middle.toward(on_edge, reach)
        is_crowded = poses.any(other => other != pose and is_near(other, point, canvas.blur))
        if is_crowded or distance_to(edge, point) < canvas.blur { continue }
        expect (canvas.mineral_at(point) is not none) == is_sand
        probes += 1
      }
    }
  }

  // A point that's too near an edge to call is skipped, but most aren't.
  expect probes > 3 * grains.size
}

fn is_near(pose: Pose, point: Point, margin: F64) -> Bool {
  (point.x - pose.x).hypot(point.y - pose.y) < pose.width / 2.0 + margin
}

fn distance_to(edge: [Point], point: Point) -> F64 {
  var nearest = F64.infinity()
  for i, start in edge {
    end = edge[(i + 1) % edge.size]
    (dx, dy) = (end.x - start.x, end.y - start.y)
    along = ((point.x - start.x) * dx + (point.y - start.y) * dy) / max(dx * dx + dy * dy, 1e-9)
    foot = start.toward(end, along.clamp(0.0, 1.0))
    nearest = min(nearest, (point.x - foot.x).hypot(point.y - foot.y))
  }

  nearest
}

// Water and the loupe's floor are blue-green, and coral and shell are the only things that aren't.
pub fn is_warm(color: TestColor) -> Bool { color.a == 255 and color.r > color.b + 25 }

// The colors at a grid of points in the lower half of a loupe, below where the fish swims.
pub fn colors_in(tab: BrowserTab, picture: Str) -> List<TestColor> {
  side = tab.bounding_box(picture).width
  List.filled_by(40, i => {
    tab.color_at(picture, side * (0.22 + 0.06 * F64(i % 10)), side * (0.56 + 0.07 * F64(i / 10)))
  })
}

pub fn shows_sand(tab: BrowserTab, picture: Str) -> Bool {
  wait(1s)
  colors_in(tab, picture).any(is_warm)
}
