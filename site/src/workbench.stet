// The panel beside the samples, from arriving at a beach until it's sieved.
import ./dials { Dials }
import ./game
import ./looks
import ./on_show
import ./switch { Switch }

pub view Workbench() {
  live is_mixing = on_show.stage == :mixing

  <section class="panel" aria-label="Workbench">
    <div class="prompt" role="status">
      match on_show.stage {
        :arriving => {
          <h2>"First, a glimpse"</h2>
          <p>
            "A pinch of this beach lies under the wave. Take in its texture, then mix one that feels the same."
          </p>
        }
        :looking => {
          <h2>"Take in the whole pinch"</h2>
          <p>"How big are most of the grains? How alike, and how worn? What are they made of?"</p>
        }
        else => {
          <h2>"Now mix it from memory"</h2>
          <p>
            "Each turn of a dial pours new grains, so go by the feel of the whole and not by any one."
          </p>
        }
      }
    </div>
    <Dials on.turn={game.set_dials(value)}/>
    if on_show.stage == :arriving {
      <Switch
        label="Look without a timer"
        is_on={looks.is_unhurried}
        on.flip={looks.set_unhurried(value)}
      />
    } else {
      <div class="actions">
        <button disabled={not @is_mixing or game.walk.looks_left == 0} on.click={looks.start()}>
          if game.walk.looks_left > 0 { "One more look" } else { "No looks left" }
        </button>
        <button class="primary" disabled={not @is_mixing} on.click={game.sieve()}>
          "Sieve both"
        </button>
      </div>
    }
  </section>
}
