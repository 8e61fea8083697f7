// The way into practice and out of it, and the panel beside the samples while a try is mixed.
import browser
import ./dials { Dials }
import ./practicing
import ./recipe { Recipe }
import ./walk { Visit }

pub view PracticeButton(visit: Visit, ...button) {
  <button
    on.mount={await practicing.resume_if_left(visit.name, element)}
    on.click={practicing.open(visit)}
    ...
  >
    "Practice"
  </button>
}

pub view BestTry(beach: Str) {
  if practicing.bests.at(beach) is some(total) { <p class="practiced">"Practiced to {total}"</p> }
}

pub view PracticeHeader(beach: Str) {
  <header>
    <hgroup>
      <h1>"Practice at {beach}"</h1>
      <p>"This doesn't count toward your walk"</p>
    </hgroup>
    <button on.click={practicing.go_back()}>"Back"</button>
  </header>
}

pub view PracticeBench(dials: Recipe) {
  // The page may still be scrolled down to the button that led here.
  task start_at_top { Window.scroll("html", 0, 0) }

  <section class="panel" aria-label="Workbench">
    <Dials dials={dials} on.turn={practicing.set_dials(value)}/>
    <div class="actions">
      <button class="primary" on.click={practicing.check()}>"Check this try"</button>
    </div>
  </section>
}
