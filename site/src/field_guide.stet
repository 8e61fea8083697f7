// Introduces the three ingredients, with specimens of each from jagged to smooth.
import browser
import ./grain { Grain }
import ./layout { Pose }
import ./recipe { Mineral }
import ./sprites { Sprites }
import ./wipes

table story(mineral: Mineral) -> Str {
  :coral => "Rosy and pitted. Parrotfish bite it off the reef, and grind it to sand in their throats."
  :shell => "Pale and ribbed. It catches the light, so there may be less of it than there seems."
  :rock  => "Dark and speckled. It's the island's old lava, and is easy to overlook."
}

pub view FieldGuide() {
  <ul class="field-guide" aria-label="What the sand is made of">
    for mineral in Mineral.all {
      <li>
        <canvas
          key={wipes.count}
          width="288"
          height="96"
          role="img"
          aria-label="{mineral.label}, from jagged to smooth"
          on.mount={paint_specimens(element, mineral)}
        ></canvas>
        <p><strong>"{mineral.label}. "</strong>{story(mineral)}</p>
      </li>
    }
  </ul>
}

fn paint_specimens(canvas: HTMLCanvasElement, mineral: Mineral) {
  pen = canvas.get_context("2d") else return
  specimens = List.filled_by(3, i => {
    Grain { width: 1200, roundness: 10 + 40 * i, mineral, look: u32(3 * Int(mineral) + i) }
  })

  sprites = Sprites(specimens, 900)
  for i in 0..3 {
    sprites.stamp(pen, i, Pose { x: 56.0 + 88.0 * F64(i), y: 46.0, width: 76.0 })
  }
}
