// The beach's sample and the player's, side by side.
import ./game { Side }
import ./picture { Picture }

pub view Samples() {
  <div class="samples">
    <Sample side={:beach} title={game.walk.beach_name()}>
      if game.walk.stage == :arriving {
        <button class="primary afloat" autofocus on.click={game.look()}>
          "Let the wave draw back"
        </button>
      }
      if game.walk.stage == :looking { <Looking/> }
    </Sample>
    <Sample side={:mix} title="Your mix"></Sample>
  </div>
}

view Sample(side: Side, title: Str, children: view()) {
  live scene = game.scene_of(side)
  live state = if @scene.is_covered {
    "under the wave"
  } else {
    "{@scene.pinch.grains.size} grains under the loupe"
  }

  <figure class="sample {side.name}">
    <figcaption><h2>{title}</h2></figcaption>
    <div class="frame">
      <Picture side={side} label="{title}: {@state}"/>
      children()
    </div>
  </figure>
}

// This is well away from the Sieve button, which a click that comes just too late could land on.
view Looking() {
  live seconds_left = max(F64(game.look_seconds) - game.seconds_looked, 0.0)

  <div class="actions looking">
    if not game.is_unhurried {
      <div class="countdown" role="timer">
        <div class="meter">
          <div style.width="{100.0 * @seconds_left / F64(game.look_seconds)}%"></div>
        </div>
        "{@seconds_left.ceil().to_fixed(0)} s"
      </div>
    }
    <button autofocus on.click={game.look_away()}>"Seen enough"</button>
  </div>
}
