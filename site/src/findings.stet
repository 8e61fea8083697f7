// Tells the player what the sieves say about the beach's big and bright grains.
import ./game
import ./lures { Finding, Lure, Outcome, examine, is_variety_out }
import ./texture { Texture, measure }

table heading(lure: Lure, outcome: Outcome) -> Str {
  :big    | :absent   => "No giants to mislead you"
  :big    | :followed => "The big grains may have fooled you"
  :big    | :resisted => "You saw past the big grains"
  :big    | :opposed  => "The big grains weren't to blame"
  :bright | :absent   => "No glitter to mislead you"
  :bright | :followed => "The bright chips may have fooled you"
  :bright | :resisted => "You saw past the bright chips"
  :bright | :opposed  => "The bright chips weren't to blame"
}

fn evidence(lure: Lure, finding: Finding) -> Text {
  match lure {
    :big => "The beach's {finding.count} biggest were {finding.share}% of its grains, and {finding.impression}% of the sand in view."
    :bright if finding.count == 0 => "The beach had no shell."
    :bright => "Shell was {finding.share}% of the beach's grains, and gave {finding.impression}% of its light."
  }
}

fn leaning(lure: Lure, finding: Finding) -> Text {
  match lure {
    :big if finding.lean == 0 => "Your average grain was just as wide."
    :big =>
      "Your mix was {finding.lean.abs()}% {if finding.lean > 0 { "coarser" } else { "finer" }}."
    :bright => "Your mix was {finding.share + finding.lean}% shell."
  }
}

fn note(lure: Lure, finding: Finding, seen: Texture, made: Texture) -> Text {
  sentences = "{evidence(lure, finding)} {leaning(lure, finding)}"
  if lure != :big or not is_variety_out(seen, made) { return sentences }

  "{sentences} Its variety was ±{made.spread}%, against the beach's ±{seen.spread}%."
}

pub view Findings() {
  live beach = game.walk.sample.grains
  live mix = game.walk.mix.grains

  <div class="findings">
    for lure in Lure.all {
      finding = examine(@beach, @mix, lure)
      <article class="lure-{lure.name}" class.followed={finding.outcome == :followed}>
        <h3>{heading(lure, finding.outcome)}</h3>
        <button
          class="small"
          aria-label="Show the {lure.name} grains"
          aria-pressed={game.spotlight == lure}
          on.click={game.toggle_spotlight(lure)}
        >
          "Show"
        </button>
        <p>{note(lure, finding, measure(@beach), measure(@mix))}</p>
      </article>
    }
  </div>
}
