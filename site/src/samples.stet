// The beach's sample and the player's, side by side.
import ./game { Side }
import ./picture { Picture }

pub view Samples() {
  <div class="samples">
    <Sample side={:beach} title={game.walk.beach_name()}>
      if game.walk.stage == :arriving {
        <button class="primary afloat" autofocus on.click={game.look()}>
          "Let the wave draw back"
        </button>
      }
    </Sample>
    <Sample side={:mix} title="Your mix"></Sample>
  </div>
}

view Sample(side: Side, title: Str, children: view()) {
  live scene = game.scene_of(side)
  live state = if @scene.is_covered {
    "under the wave"
  } else {
    "{@scene.pinch.grains.size} grains under the loupe"
  }

  <figure class="sample {side.name}">
    <figcaption><h2>{title}</h2></figcaption>
    <div class="frame">
      <Picture side={side} label="{title}: {@state}"/>
      children()
    </div>
  </figure>
}
