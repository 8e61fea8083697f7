// The panel beside the samples once a try has been checked.
import ./card { MixCard }
import ./practice { Practice }
import ./practicing
import ./recipe { Property }

pub view TryCard(practice: Practice) {
  live score = practice.score()
  live tries = practice.tries.map(total => "{total}").join(", ")

  <MixCard total={@score.total()}>
    <p class="run">"Counted {practice.visit.score().total()}. Tries: {@tries}"</p>
    <ul class="marks">
      for property in Property.all {
        <li>
          <h3>
            {property.label}
            <span class="change">{change(practice.gain(property))}</span>
            <span class="points">"{@score.of(property)}"</span>
          </h3>
        </li>
      }
    </ul>
    if practice.hint() is some(hint) { <p class="advice">{hint.words()}</p> }
    <div class="actions">
      <button class="primary" on.click={practicing.adjust()}>"Adjust"</button>
    </div>
  </MixCard>
}

fn change(gain: Int) -> Text {
  if gain == 0 { return "no change" }
  if gain > 0 { "+{gain}" } else { "−{-gain}" }
}
