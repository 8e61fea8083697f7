// The panel beside the samples once they've been sieved.
import browser
import ./dead_spots
import ./game
import ./grain { rounded }
import ./practice_bench { BestTry, PracticeButton }
import ./recipe { Blend, Mineral, Notch, Property, Recipe, top_notch }
import ./score { Points }
import ./texture { Texture, measure }
import ./walk { beach_count }

table verdict(total: Points) -> Str {
  100     => "The very same sand"
  90..=99 => "A parrotfish couldn't tell"
  75..=89 => "From just along the shore"
  60..=74 => "The same island, at least"
  else    => "From another ocean"
}

pub view Scorecard() {
  live score = game.walk.score()
  live is_last = game.walk.beach_number() == beach_count

  <Card total={@score.total()}>
    <ul class="marks">
      for property in Property.all { <Mark property={property} points={@score.of(property)}/> }
    </ul>
    if not @is_last { <Forecast/> }
    <BestTry beach={game.walk.beach_name()}/>
    if not @is_last { <CoarseSwitch/> }
    <div class="actions">
      if game.walk.visits.last() is some(visit) { <PracticeButton visit={visit}/> }
      <button
        class="primary"
        on.click={
          if @is_last { dead_spots.leave_after(event) }
          game.move_on()
        }
      >
        if @is_last { "Open the logbook" } else { "Next beach" }
      </button>
    </div>
  </Card>
}

// What a beach's card and a try's have in common.
pub view Card(total: Points, children: view()) {
  <section
    id="score"
    class="panel scorecard"
    aria-label="Score"
    tabindex="-1"
    on.mount={offer_focus(element)}
  >
    <div id="verdict" class="verdict">
      <strong class="total">"{total}"</strong>
      <div>
        <h2>{verdict(total)}</h2><p>"out of 100, with every grain counted once"</p>
      </div>
    </div>
    children()
  </section>
}

// In a narrow window a card is below the sand, and `autofocus` would scroll the sand off the
// screen.
pub fn offer_focus(card: HTMLElement) {
  if document.query_selector(":focus") is none { card.focus(prevent_scroll: true) }
}

pub view Forecast() {
  live score = game.walk.score()
  live reason = if @score.total() == 100 {
    "since you missed nothing at {game.walk.beach_name()}"
  } else {
    "which you matched worst at {game.walk.beach_name()}"
  }

  <p class="forecast">
    "{game.walk.beach_name(ahead: 1)} will differ most in "
    <strong>{@score.weakest().label.lower_ascii()}</strong>
    ", {@reason}."
  </p>
}

pub view CoarseSwitch() {
  <label class="switch">
    <input
      type="checkbox"
      role="switch"
      checked={game.keeps_coarse}
      on.change={game.set_keeps_coarse(checked)}
    />
    "Keep to coarser sand"
  </label>
}

view Mark(property: Property, points: Points) {
  <li class="mark-{property.name}">
    <h3>{property.label} <span class="points">"{points}"</span></h3>
    <Reading
      who="Beach"
      property={property}
      recipe={game.walk.beach}
      texture={measure(game.walk.sample.grains)}
    />
    <Reading
      who="Yours"
      property={property}
      recipe={game.walk.dials}
      texture={measure(game.walk.mix.grains)}
    />
  </li>
}

// Shows what was measured in a sample, and where the dial has to be to make it.
view Reading(who: Str, property: Property, recipe: Recipe, texture: Texture) {
  <div class="reading">
    <span>{who}</span>
    match property {
      :size => <Gauge notch={recipe.size}/>
      :variety => <Gauge notch={recipe.variety}/>
      :roundness => <Gauge notch={recipe.roundness}/>
      :ingredients => <BlendBar blend={recipe.blend}/>
    }
    <span class="measure">{describe(texture, property)}</span>
  </div>
}

view Gauge(notch: Notch) {
  <div class="gauge" role="img" aria-label="Notch {notch} of {top_notch}">
    <i style.left="{100 * notch / top_notch}%"></i>
  </div>
}

view BlendBar(blend: Blend) {
  <div class="blend-bar" role="img" aria-label="Coral, shell and rock">
    for mineral in Mineral.all {
      <i class="of-{mineral.name}" style.width="{100 * blend.share(mineral) / top_notch}%"></i>
    }
  </div>
}

fn describe(texture: Texture, property: Property) -> Text {
  match property {
    :size => "{(F64(rounded(texture.width, 10)) / 100.0).to_fixed(2)} mm"
    :variety => "±{texture.spread}%"
    :roundness => "{texture.roundness}% worn"
    :ingredients =>
      Mineral.all.map(mineral => "{mineral.name} {texture.share(mineral)}%").join(", ")
  }
}
