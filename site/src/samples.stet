// The beach's sample and the player's, side by side.
import ./game
import ./grain { Grain, percent }
import ./looks
import ./on_show { Side }
import ./picture { Picture }
import ./scrolling
import ./sieve { Sieve, sort_into_columns }

pub view Samples() {
  <div class="samples">
    <Sample side={:beach} title={on_show.beach_name}>
      if on_show.stage == :arriving {
        <button class="primary afloat" autofocus on.click={looks.start()}>
          "Let the wave draw back"
        </button>
      }
      if on_show.stage == :looking { <Looking/> }
    </Sample>
    <Sample side={:mix} title="Your mix"></Sample>
  </div>
}

view Sample(side: Side, title: Str, children: view()) {
  live scene = on_show.scene_of(side)
  live state = if @scene.is_covered {
    "under the wave"
  } else {
    "{@scene.pinch.grains.size} grains {if @scene.piles is none { "under the loupe" } else { "in columns" }}"
  }

  <figure class="sample {side.name}">
    <figcaption><h2>{title}</h2></figcaption>
    <div id="frame-{side.name}" class="frame">
      <Picture side={side} label="{title}: {@state}"/>
      if @scene.piles is some(piles) {
        <ColumnLabels grains={@scene.pinch.grains} sieve={piles.sieve} side={side}/>
      }
      children()
    </div>
  </figure>
}

view ColumnLabels(grains: [Grain], sieve: Sieve, side: Side) {
  <p class="tally">
    <strong>"{grains.size} grains"</strong>
    if side == :mix { <span class="key">"the beach's levels"</span> }
  </p>
  <ol class="tubes" aria-label="Columns">
    for column in sort_into_columns(grains, sieve) key column.label {
      count = column.members.size
      share = percent(count, grains.size)
      <li class.bare={count == 0}>
        <span>{column.label}</span>
        <strong>"{count}"</strong>
        <small>
          if count > 0 and share == 0 { "<1%" } else { "{share}%" }
        </small>
      </li>
    }
  </ol>
}

// This is well away from the Sieve button, which a click that comes just too late could land on.
view Looking() {
  // The page may be scrolled to the dials, and the timer won't wait while it's scrolled back.
  task keep_in_view {
    await next_draw()
    loop {
      scrolling.to_beach()
      await Window.wait_for(["resize"])
    }
  }

  <div class="actions looking">
    if not looks.is_unhurried {
      <div class="countdown" role="timer">
        <div class="meter">
          <div style.width="{100.0 * looks.seconds_left / looks.seconds_allowed}%"></div>
        </div>
        "{looks.seconds_left.ceil().to_fixed(0)} s"
      </div>
    }
    <button autofocus on.click={game.look_away()}>"Seen enough"</button>
  </div>
}
