// The panel beside the samples once they've been sieved.
import ./card { MixCard }
import ./dead_spots
import ./game
import ./grain { rounded }
import ./next_beach { CoarseSwitch, Forecast }
import ./practice_bench { BestTry, PracticeButton }
import ./recipe { Blend, Mineral, Notch, Property, Recipe, top_notch }
import ./score { Points }
import ./texture { Texture, measure }
import ./walk { beach_count }

pub view Scorecard() {
  live score = game.walk.score()
  live is_last = game.walk.beach_number() == beach_count

  <MixCard total={@score.total()}>
    <ul class="marks">
      for property in Property.all { <Mark property={property} points={@score.of(property)}/> }
    </ul>
    if not @is_last { <Forecast/> }
    <BestTry beach={game.walk.beach_name()}/>
    if not @is_last { <CoarseSwitch/> }
    <div class="actions">
      if game.walk.visits.last() is some(visit) { <PracticeButton visit={visit}/> }
      <button
        class="primary"
        on.click={
          if @is_last { dead_spots.leave_after(event) }
          game.move_on()
        }
      >
        if @is_last { "Open the logbook" } else { "Next beach" }
      </button>
    </div>
  </MixCard>
}

view Mark(property: Property, points: Points) {
  <li class="mark-{property.name}">
    <h3>{property.label} <span class="points">"{points}"</span></h3>
    <Reading
      who="Beach"
      property={property}
      recipe={game.walk.beach}
      texture={measure(game.walk.sample.grains)}
    />
    <Reading
      who="Yours"
      property={property}
      recipe={game.walk.dials}
      texture={measure(game.walk.mix.grains)}
    />
  </li>
}

// Shows what was measured in a sample, and where the dial has to be to make it.
view Reading(who: Str, property: Property, recipe: Recipe, texture: Texture) {
  <div class="reading">
    <span>{who}</span>
    match property {
      :size => <Gauge notch={recipe.size}/>
      :variety => <Gauge notch={recipe.variety}/>
      :roundness => <Gauge notch={recipe.roundness}/>
      :ingredients => <BlendBar blend={recipe.blend}/>
    }
    <span class="measure">{describe(texture, property)}</span>
  </div>
}

view Gauge(notch: Notch) {
  <div class="gauge" role="img" aria-label="Notch {notch} of {top_notch}">
    <i style.left="{100 * notch / top_notch}%"></i>
  </div>
}

view BlendBar(blend: Blend) {
  <div class="blend-bar" role="img" aria-label="Coral, shell and rock">
    for mineral in Mineral.all {
      <i class="of-{mineral.name}" style.width="{100 * blend.share(mineral) / top_notch}%"></i>
    }
  </div>
}

fn describe(texture: Texture, property: Property) -> Text {
  match property {
    :size => "{(F64(rounded(texture.width, 10)) / 100.0).to_fixed(2)} mm"
    :variety => "±{texture.spread}%"
    :roundness => "{texture.roundness}% worn"
    :ingredients =>
      Mineral.all.map(mineral => "{mineral.name} {texture.share(mineral)}%").join(", ")
  }
}
