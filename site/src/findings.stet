// Tells the player what the sieves say about the beach's big and bright grains.
import ./lures { Finding, Lure, examine, is_variety_out }
import ./on_show
import ./texture { Texture, measure }
import ./tray

fn heading(finding: Finding) -> Text {
  grains = match finding.suspects {
    :widest_tenth => "big grains"
    :made_of(:coral) => "bright coral grains"
    :made_of(_) => "bright chips"
  }

  match finding.outcome {
    :absent if finding.suspects == :widest_tenth => "No giants to mislead you"
    :absent => "No bright grains stood out"
    :followed => "The {grains} may have fooled you"
    :resisted => "You saw past the {grains}"
    :opposed => "The {grains} weren't to blame"
  }
}

fn evidence(finding: Finding) -> Text {
  match finding.suspects {
    :widest_tenth => "The beach's {finding.count} biggest were {finding.share}% of its grains, and {finding.impression}% of the sand in view."
    :made_of(mineral) if finding.count == 0 => "The beach had no {mineral.name}."
    :made_of(mineral) => "{mineral.label} was {finding.share}% of the beach's grains, and gave {finding.impression}% of its light."
  }
}

fn leaning(finding: Finding) -> Text {
  match finding.suspects {
    :widest_tenth if finding.lean == 0 => "Your average grain was just as wide."
    :widest_tenth =>
      "Your mix was {finding.lean.abs()}% {if finding.lean > 0 { "coarser" } else { "finer" }}."
    :made_of(mineral) => "Your mix was {finding.share + finding.lean}% {mineral.name}."
  }
}

fn note(finding: Finding, seen: Texture, made: Texture) -> Text {
  sentences = "{evidence(finding)} {leaning(finding)}"
  if finding.suspects != :widest_tenth or not is_variety_out(seen, made) { return sentences }

  "{sentences} Its variety was ±{made.spread}%, against the beach's ±{seen.spread}%."
}

pub view Findings() {
  live beach = on_show.sample.grains
  live mix = on_show.mix.grains

  <div class="findings">
    for lure in Lure.all {
      finding = examine(@beach, @mix, lure)
      <article class="lure-{lure.name}" class.followed={finding.outcome == :followed}>
        <h3>{heading(finding)}</h3>
        <button
          class="small"
          aria-label="Show the {lure.name} grains"
          aria-pressed={tray.display.spotlight == finding.suspects}
          on.click={tray.toggle_spotlight(finding.suspects)}
        >
          "Show"
        </button>
        <p>{note(finding, measure(@beach), measure(@mix))}</p>
      </article>
    }
  </div>
}
