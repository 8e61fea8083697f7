// The end of a walk: each beach beside its mix, and how the walk went.
import browser
import fields
import extra/data_table
import ./best_walk
import ./card { Card }
import ./game
import ./layout { loupe }
import ./next_beach { CoarseSwitch, Forecast }
import ./pinch { Pinch }
import ./practice_bench { BestTry, PracticeButton }
import ./recipe { Property }
import ./scenery
import ./scrolling
import ./sprites { Sprites }
import ./walk { Visit, beach_count }
import ./wipes

pub data Entry {
  position: Int,
  name: Text,
  size: Int,
  variety: Int,
  roundness: Int,
  ingredients: Int,
  total: Int,
}

pub Entry is fields.Fields

fn entry_for(position: Int, visit: Visit) -> Entry {
  score = visit.score()
  Entry {
    position,
    name: visit.name,
    size: score.of(:size),
    variety: score.of(:variety),
    roundness: score.of(:roundness),
    ingredients: score.of(:ingredients),
    total: score.total(),
  }
}

pub view Logbook() {
  live visits = game.walk.visits
  live entries = List.filled_by(@visits.size, i => entry_for(i, @visits[i]))
  live columns = [
    data_table.column("name", "Beach", sortable: false, cell_class: "entry-name"),
    data_table.column(
      "pinches",
      "Its sand, and yours",
      cell_class: "entry-pinches",
      has_data: false,
    ),
    data_table.column("size", "Size", sortable: false),
    data_table.column("variety", "Variety", sortable: false),
    data_table.column("roundness", "Roundness", sortable: false),
    data_table.column("ingredients", "Ingredients", sortable: false),
    data_table.column("total", "Score", sortable: false, cell_class: "entry-total"),
  ]
  live table = data_table.table(@entries, entry => entry.name, @columns)

  task start_at_top { scrolling.to_top() }

  <data_table.Table table={@table} label="Logbook" class="logbook">
    view cell(entry, field) {
      if field == "pinches" and @visits.get(entry.position) is some(visit) {
        <div class="pair">
          <Thumbnail pinch={visit.sample} label={visit.name}/>
          <Thumbnail pinch={visit.mix} label="Your mix for {visit.name}"/>
        </div>
      } else if field == "name" and @visits.get(entry.position) is some(visit) {
        <div class="beach-entry">
          <span>{visit.name}</span>
          <PracticeButton visit={visit} class="small" aria-label="Practice at {visit.name}"/>
          <BestTry beach={visit.name}/>
        </div>
      } else {
        "{@table.cell_text(entry, field)}"
      }
    }
  </data_table.Table>
}

view Thumbnail(pinch: Pinch, label: Str) {
  <canvas
    key={wipes.count}
    width="300"
    height="300"
    role="img"
    aria-label={label}
    on.mount={paint_thumbnail(element, pinch)}
  ></canvas>
}

fn paint_thumbnail(canvas: HTMLCanvasElement, pinch: Pinch) {
  pen = canvas.get_context("2d") else return
  pen.scale(F64(canvas.width) / layout.side, F64(canvas.height) / layout.side)
  pen.image_smoothing_quality = :high
  scenery.paint_loupe(pen, loupe)
  sprites = Sprites(pinch.grains, canvas.width)
  for i, pose in layout.in_field(pinch, loupe) { sprites.stamp(pen, i, pose) }
}

table rank(total: Int) -> Str {
  450..=500 => "Honorary parrotfish"
  375..=449 => "Seasoned beachcomber"
  300..=374 => "Keen paddler"
  else      => "Day tripper"
}

pub view Summary() {
  live total = game.walk.total()

  <Card
    label="Your walk"
    total={@total}
    heading={rank(@total)}
    out_of="out of {100 * beach_count}. Your best walk is {best_walk.counting(@total)}."
  >
    <ul class="marks" aria-label="Your average points">
      for property in Property.all {
        average = game.walk.average(property)
        <li>
          <h3>"{property.label}, on average" <span class="points">"{average}"</span></h3>
          <div class="meter"><div style.width="{average}%"></div></div>
        </li>
      }
    </ul>
    <Forecast/>
    <CoarseSwitch/>
    <div class="actions"><button class="primary" on.click={game.move_on()}>"Walk on"</button></div>
  </Card>
}
