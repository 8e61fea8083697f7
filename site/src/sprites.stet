// Each grain of a pinch is painted once, on a sheet, and then stamped wherever it has got to.
import browser
import ./grain { Grain, field_radius }
import ./grain_art { Pen }
import ./layout { Pose }

const sheet_width = 1280.0

// A cell is this much wider than its grain, to hold the shadow.
const margin = 1.2

type Cell { x: F64, y: F64, side: F64 }

pub type Sprites { sheet: HTMLCanvasElement, cells: List<Cell> }

// `field_pixels` is how wide the loupe's field would be on the sheet. Painting is most of the cost
// of turning a dial, so a sheet should be no finer than its canvas needs.
pub fn Sprites.new(grains: [Grain], field_pixels: Int) -> Sprites {
  cells = shelved(grains, F64(field_pixels) / F64(2 * field_radius))
  sheet = document.create_element("canvas")
  sheet.width = sheet_width
  sheet.height = cells.map(cell => cell.y + cell.side).max() else 1.0

  // Thousands of tiny fills are quicker on the processor than on a graphics card.
  if sheet.get_context("2d", will_read_frequently: true) is some(pen) {
    for i, cell in cells {
      radius = cell.side / margin / 2.0
      pen.set_transform(radius, 0, 0, radius, cell.x + cell.side / 2.0, cell.y + cell.side / 2.0)
      grain_art.paint(pen, grains[i])
    }
  }

  Sprites { sheet, cells }
}

fn shelved(grains: [Grain], pixels_per_micrometer: F64) -> List<Cell> {
  var cells = List<Cell>(), x = 0.0, y = 0.0, bottom = 0.0
  for grain in grains {
    side = (F64(grain.width) * pixels_per_micrometer * margin).ceil()
    if x + side > sheet_width { (x, y) = (0.0, bottom + 2.0) }
    cells.push(Cell { x, y, side })
    x += side + 2.0
    bottom = max(bottom, y + side)
  }

  cells
}

pub fn Sprites.stamp(self, pen: Pen, index: Int, pose: Pose) {
  cell = @cells[index]
  side = pose.width * margin
  (left, top) = (pose.x - side / 2.0, pose.y - side / 2.0)
  pen.draw_image(@sheet, cell.x, cell.y, cell.side, cell.side, left, top, side, side)
}
