import ./game
import ./samples { Samples }
import ./scorecard { Scorecard }
import ./walk { beach_count }
import ./workbench { Workbench }

view Page() {
  <main class="dark stage-{game.walk.stage.name}">
    <header>
      <hgroup>
        <h1>"Match the Beach Sand"</h1>
        <p>"Coral chewed by parrotfish, chips of shell and dark rock. No two grains are alike."</p>
      </hgroup>
      <Trail/>
    </header>
    <div class="bench">
      <Samples/>
      if game.walk.stage == :sieved { <Scorecard/> } else { <Workbench/> }
    </div>
  </main>
}

// A stepping stone for each beach of the walk, which shows its score once it has one.
view Trail() {
  <ol class="trail" aria-label="Beach {game.walk.beach_number()} of {beach_count}">
    for number in 1..=beach_count {
      <li class.here={number == game.walk.beach_number()}>
        if game.walk.visits.get(number - 1) is some(visit) {
          <strong>"{visit.score().total()}"</strong>
        }
      </li>
    }
  </ol>
}
