// The controls that choose how the sieved samples are shown.
import widgets/tabs
import ./dead_spots
import ./piles { Weighing }
import ./scrolling
import ./switch { Switch }
import ./tray { Grouping }

pub view Sorting() {
  // The page may still be scrolled down to the Sieve button.
  task show_the_sieves { scrolling.to_beach() }

  <div class="toolbar">
    <tabs.Tabs
      id="groupings"
      aria-label="Show the samples"
      items={Grouping.all}
      selected={tray.display.grouping}
      on.select={tray.group_by(value)}
    >
      view label(grouping) { {grouping.label} }
    </tabs.Tabs>
    <Switch
      label="Give every grain equal room"
      is_on={tray.display.weighing == :count}
      is_disabled={tray.display.grouping == :loupes}
      on.flip={tray.weigh_by(if value { :count } else { :bulk })}
    />
  </div>
  <tabs.Panel id="groupings">
    <p class="caption">{caption(tray.display.grouping, tray.display.weighing)}</p>
  </tabs.Panel>
}

table caption(grouping: Grouping, weighing: Weighing) -> Str {
  :loupes | _      => "These are the two pinches that were scored, just as you saw them."
  _       | :bulk  => "These columns are piled as the eye weighs them, where one big grain outweighs many small."
  _       | :count => "These columns are piled as the score weighs them, by each one's share of the grains."
}

// This takes the score's place until the last grain has landed.
pub view Sifting() {
  <section class="panel prompt" aria-label="Sieving">
    <div role="status">
      <h2>"Through the sieves"</h2>
      <p>
        "The mesh gets coarser as it goes, and each grain drops through the first hole that it fits."
      </p>
    </div>
    <button
      on.click={
        dead_spots.leave_after(event)
        tray.skip_to_score()
      }
    >
      "Skip to the score"
    </button>
  </section>
}
